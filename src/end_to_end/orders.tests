// How orders are named, listed and shipped.
import server/scenarios
import ../main { calm, played }

test "an order is named by its device, and refused checkouts aren't counted" with scenarios {
  story = """
    regions east
    warehouse east
    open phone as ann in east
    phone: add 2 milk
    open laptop as ann in east
    phone: remove 1 milk
    laptop: checkout
    laptop: checkout
    laptop: add 1 tea
    laptop: checkout
    phone: add 1 jam
    phone: checkout
    """
  expect played(story).text.lines().filter(line => line.contains(": checkout")) == [
    "laptop: checkout -> refused, as the screen was out of date; shows 1 milk",
    "laptop: checkout -> bought 1 milk as laptop/1; shows nothing",
    "laptop: checkout -> bought 1 tea as laptop/2; shows nothing",
    "phone: checkout -> bought 1 jam as phone/1; shows nothing",
  ]
}

test "the last ship sends each unit once, and refunds the rest" with scenarios {
  story = """
    regions east west
    warehouse east
    open phone as ann in east
    phone: add 3 milk
    sync
    open laptop as ann in west
    cut east west
    phone: add 1 bread
    phone: checkout
    laptop: remove 1 milk
    laptop: add 1 tea
    laptop: checkout
    """
  expect played(story, "--quiet {calm}").text == """
    Carts:
      ann: nothing
    Checkouts:
      #1 ann on phone: 1 bread, 3 milk
      #2 ann on laptop: 2 milk, 1 tea
    Bought more than once:
      2 milk, of the 3 added on phone: #1 bought 3, #2 bought 2
    Settled:
      #1 phone/1: shipped 1 bread, 3 milk; refunded nothing
      #2 laptop/1: shipped 1 tea; refunded 2 milk
    """
}

test "ship settles what its region has heard of, unless that's down" with scenarios {
  story = """
    regions east west
    warehouse west
    open phone as ann in east
    phone: add 3 milk
    sync
    open laptop as ann in west
    cut east west
    phone: checkout
    laptop: remove 1 milk
    laptop: checkout
    ship
    crash west
    ship
    restart west
    ship
    heal
    sync
    ship
    sync
    phone: orders
    """
  expect played(story).text == """
    phone: look -> shows nothing
    phone: add 3 milk -> shows 3 milk
    regions that can reach each other have caught up
    laptop: look -> shows 3 milk
    the link between east and west is cut
    phone: checkout -> bought 3 milk as phone/1; shows nothing
    laptop: remove 1 milk -> shows 2 milk
    laptop: checkout -> bought 2 milk as laptop/1; shows nothing
    ship -> settled 1
      laptop/1: shipped 2 milk; refunded nothing
    west is down
    ship -> can't, as west is down
    west is up
    ship -> settled 0
    every link is healed
    regions that can reach each other have caught up
    ship -> settled 1
      phone/1: shipped 1 milk; refunded 2 milk
    regions that can reach each other have caught up
    phone: orders -> lists 2; shows nothing
      phone/1: shipped 1 milk; refunded 2 milk
      laptop/1: shipped 2 milk; refunded nothing
    the story is over, so every outage ends and every device looks
    phone: look -> shows nothing
    laptop: look -> shows nothing
    ship -> settled 0

    Carts:
      ann: nothing
    Checkouts:
      #1 ann on phone: 3 milk
      #2 ann on laptop: 2 milk
    Bought more than once:
      2 milk, of the 3 added on phone: #1 bought 3, #2 bought 2
    Settled:
      #1 phone/1: shipped 1 milk; refunded 2 milk
      #2 laptop/1: shipped 2 milk; refunded nothing
    """
}

test "the order that was sent first ships, even with &" with scenarios {
  story = """
    regions east west
    warehouse east
    open phone as ann in east
    phone: add 2 milk
    sync
    open laptop as ann in west
    cut east west
    phone: checkout &
    laptop: checkout
    """
  expect played(story, "--quiet {calm}").text == """
    Carts:
      ann: nothing
    Checkouts:
      #1 ann on phone: 2 milk
      #2 ann on laptop: 2 milk
    Bought more than once:
      2 milk, of the 2 added on phone: #1 bought 2, #2 bought 2
    Settled:
      #1 phone/1: shipped 2 milk; refunded nothing
      #2 laptop/1: shipped nothing; refunded 2 milk
    """
}

test "with no orders, the report says that none were settled" with scenarios {
  expect played("regions east\nwarehouse east", "--quiet").text.ends_with("\nSettled: none")
}

test "a device keeps the orders that it has listed, in a region that hasn't heard of them"
    with scenarios {
  story = """
    regions east west
    warehouse east
    cut east west
    open phone as ann in east
    phone: add 2 milk
    phone: checkout
    ship
    open laptop as ann in east
    laptop: orders
    phone: move to west
    laptop: move to west
    phone: orders
    laptop: orders
    """
  expect played(story).text.contains("""
    laptop: move to west -> shows nothing
    phone: orders -> lists 1; shows nothing
      phone/1: ordered 2 milk
    laptop: orders -> lists 1; shows nothing
      phone/1: shipped 2 milk; refunded nothing
    """)
}

test "a guest's orders follow a sign-in that only the device has heard of" with scenarios {
  story = """
    regions east west
    warehouse east
    cut east west
    open kiosk as guest g in west
    kiosk: add 2 tea
    kiosk: checkout
    open tab as guest g in east
    tab: sign in as ann
    tab: move to west
    tab: orders
    heal
    sync
    kiosk: orders
    """
  expect played(story).text.contains("""
    tab: orders -> lists 1; shows nothing
      kiosk/1: ordered 2 tea
    every link is healed
    regions that can reach each other have caught up
    kiosk: orders -> lists 0; shows nothing
    the story is over
    """)
}

test "a guest's orders go to the shopper who gets the guest cart" with scenarios {
  story = """
    regions east
    warehouse east
    open tab as guest g in east
    tab: add 2 tea
    tab: checkout
    tab: orders
    tab: sign in as ann
    open phone as ann in east
    open pad as bob in east
    pad: orders
    pad: cancel tab/1
    phone: orders
    tab: sign in as bob
    tab: cancel tab/1
    tab: orders
    phone: cancel tab/1
    """
  expect played(story).text == """
    tab: look -> shows nothing
    tab: add 2 tea -> shows 2 tea
    tab: checkout -> bought 2 tea as tab/1; shows nothing
    tab: orders -> lists 1; shows nothing
      tab/1: ordered 2 tea
    tab: sign in as ann -> shows nothing
    phone: look -> shows nothing
    pad: look -> shows nothing
    pad: orders -> lists 0; shows nothing
    pad: cancel tab/1 -> can't, as it knows no such order
    phone: orders -> lists 1; shows nothing
      tab/1: ordered 2 tea
    tab: sign in as bob -> the guest cart was already ann's; shows nothing
    tab: cancel tab/1 -> can't, as it knows no such order
    tab: orders -> lists 0; shows nothing
    phone: cancel tab/1 -> asked to cancel; shows nothing
    the story is over, so every outage ends and every device looks
    tab: look -> shows nothing
    phone: look -> shows nothing
    pad: look -> shows nothing
    ship -> settled 1
      tab/1: shipped nothing; refunded 2 tea

    Carts:
      guest g: folded into ann's cart
      ann: nothing
      bob: nothing
    Checkouts:
      #1 guest g on tab: 2 tea
    Bought more than once: none
    Settled:
      #1 tab/1: shipped nothing; refunded 2 tea
    """
}
