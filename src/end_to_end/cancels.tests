// When a cancel holds, and who may make one.
import server/scenarios
import ../main { played }

test "a cancelled order is refunded whole, and a later one ships its units" with scenarios {
  story = """
    regions east west
    warehouse east
    open phone as ann in east
    phone: add 2 milk
    sync
    open laptop as ann in west
    cut east west
    phone: checkout
    laptop: checkout
    heal
    sync
    laptop: cancel phone/1
    laptop: orders
    laptop: cancel phone/1
    laptop: cancel phone/1
    sync
    phone: orders
    ship
    phone: cancel laptop/1
    """
  expect played(story).text == """
    phone: look -> shows nothing
    phone: add 2 milk -> shows 2 milk
    regions that can reach each other have caught up
    laptop: look -> shows 2 milk
    the link between east and west is cut
    phone: checkout -> bought 2 milk as phone/1; shows nothing
    laptop: checkout -> bought 2 milk as laptop/1; shows nothing
    every link is healed
    regions that can reach each other have caught up
    laptop: cancel phone/1 -> can't, as it knows no such order
    laptop: orders -> lists 2; shows nothing
      phone/1: ordered 2 milk
      laptop/1: ordered 2 milk
    laptop: cancel phone/1 -> asked to cancel; shows nothing
    laptop: cancel phone/1 -> asked to cancel; shows nothing
    regions that can reach each other have caught up
    phone: orders -> lists 2; shows nothing
      phone/1: cancelling 2 milk
      laptop/1: ordered 2 milk
    ship -> settled 2
      phone/1: shipped nothing; refunded 2 milk
      laptop/1: shipped 2 milk; refunded nothing
    phone: cancel laptop/1 -> already settled; shows nothing
    the story is over, so every outage ends and every device looks
    laptop: look -> shows nothing
    phone: look -> shows nothing
    ship -> settled 0

    Carts:
      ann: nothing
    Checkouts:
      #1 ann on phone: 2 milk
      #2 ann on laptop: 2 milk
    Bought more than once:
      2 milk, of the 2 added on phone: #1 bought 2, #2 bought 2
    Settled:
      #1 phone/1: shipped nothing; refunded 2 milk
      #2 laptop/1: shipped 2 milk; refunded nothing
    """
}

test "a cancel that hadn't reached the warehouse is too late" with scenarios {
  story = """
    regions east west
    warehouse east
    open phone as ann in east
    phone: add 2 milk
    phone: checkout
    sync
    open laptop as ann in west
    cut east west
    ship
    phone: cancel phone/1
    phone: move to west
    phone: orders
    phone: cancel phone/1
    laptop: orders
    laptop: cancel phone/1
    laptop: orders
    phone: orders
    """
  expect played(story).text == """
    phone: look -> shows nothing
    phone: add 2 milk -> shows 2 milk
    phone: checkout -> bought 2 milk as phone/1; shows nothing
    regions that can reach each other have caught up
    laptop: look -> shows nothing
    the link between east and west is cut
    ship -> settled 1
      phone/1: shipped 2 milk; refunded nothing
    phone: cancel phone/1 -> already settled; shows nothing
    phone: move to west -> shows nothing
    phone: orders -> lists 1; shows nothing
      phone/1: shipped 2 milk; refunded nothing
    phone: cancel phone/1 -> already settled; shows nothing
    laptop: orders -> lists 1; shows nothing
      phone/1: ordered 2 milk
    laptop: cancel phone/1 -> asked to cancel; shows nothing
    laptop: orders -> lists 1; shows nothing
      phone/1: cancelling 2 milk
    phone: orders -> lists 1; shows nothing
      phone/1: shipped 2 milk; refunded nothing; cancelled too late
    the story is over, so every outage ends and every device looks
    laptop: look -> shows nothing
    phone: look -> shows nothing
    ship -> settled 0

    Carts:
      ann: nothing
    Checkouts:
      #1 ann on phone: 2 milk
    Bought more than once: none
    Settled:
      #1 phone/1: shipped 2 milk; refunded nothing; cancelled too late
    """
}

test "a region keeps a cancel until its order arrives" with scenarios {
  story = """
    regions east west
    warehouse east
    cut east west
    open phone as ann in west
    phone: add 2 milk
    phone: checkout
    phone: move to east
    phone: cancel phone/1
    crash east
    restart east
    ship
    phone: orders
    open laptop as ann in east
    laptop: orders
    """
  expect played(story).text == """
    the link between east and west is cut
    phone: look -> shows nothing
    phone: add 2 milk -> shows 2 milk
    phone: checkout -> bought 2 milk as phone/1; shows nothing
    phone: move to east -> shows nothing
    phone: cancel phone/1 -> asked to cancel; shows nothing
    east is down
    east is up
    ship -> settled 0
    phone: orders -> lists 1; shows nothing
      phone/1: cancelling 2 milk
    laptop: look -> shows nothing
    laptop: orders -> lists 0; shows nothing
    the story is over, so every outage ends and every device looks
    laptop: look -> shows nothing
    phone: look -> shows nothing
    ship -> settled 1
      phone/1: shipped nothing; refunded 2 milk

    Carts:
      ann: nothing
    Checkouts:
      #1 ann on phone: 2 milk
    Bought more than once: none
    Settled:
      #1 phone/1: shipped nothing; refunded 2 milk
    """
}

test "orders and cancels wait their turn" with scenarios {
  story = """
    regions east
    warehouse east
    open phone as ann in east
    phone: add 2 milk
    open laptop as ann in east
    phone: remove 1 milk
    laptop: checkout &
    laptop: cancel laptop/1 &
    laptop: checkout &
    laptop: add 1 tea &
    laptop: checkout &
    laptop: cancel laptop/1 &
    laptop: orders
    """
  expect played(story).text == """
    phone: look -> shows nothing
    phone: add 2 milk -> shows 2 milk
    laptop: look -> shows 2 milk
    phone: remove 1 milk -> shows 1 milk
    laptop: checkout -> refused, as the screen was out of date; shows 1 milk
    laptop: cancel laptop/1 -> can't, as it knows no such order
    laptop: checkout -> bought 1 milk as laptop/1; shows nothing
    laptop: add 1 tea -> shows 1 tea
    laptop: checkout -> bought 1 tea as laptop/2; shows nothing
    laptop: cancel laptop/1 -> asked to cancel; shows nothing
    laptop: orders -> lists 2; shows nothing
      laptop/1: cancelling 1 milk
      laptop/2: ordered 1 tea
    the story is over, so every outage ends and every device looks
    phone: look -> shows nothing
    laptop: look -> shows nothing
    ship -> settled 2
      laptop/1: shipped nothing; refunded 1 milk
      laptop/2: shipped 1 tea; refunded nothing

    Carts:
      ann: nothing
    Checkouts:
      #1 ann on laptop: 1 milk
      #2 ann on laptop: 1 tea
    Bought more than once: none
    Settled:
      #1 laptop/1: shipped nothing; refunded 1 milk
      #2 laptop/2: shipped 1 tea; refunded nothing
    """
}

test "a shopper can't cancel an order that their region knows is another's" with scenarios {
  story = """
    regions east west
    warehouse east
    open pc as guest g in east
    pc: add 2 milk
    pc: checkout
    sync
    cut east west
    pc: sign in as ann
    open tab as guest g in west
    tab: sign in as bob
    tab: orders
    heal
    sync
    tab: cancel pc/1
    tab: cancel pc/1
    sync
    pc: orders
    """
  expect played(story).text == """
    pc: look -> shows nothing
    pc: add 2 milk -> shows 2 milk
    pc: checkout -> bought 2 milk as pc/1; shows nothing
    regions that can reach each other have caught up
    the link between east and west is cut
    pc: sign in as ann -> shows nothing
    tab: look -> shows nothing
    tab: sign in as bob -> shows nothing
    tab: orders -> lists 1; shows nothing
      pc/1: ordered 2 milk
    every link is healed
    regions that can reach each other have caught up
    tab: cancel pc/1 -> the order is ann's; shows nothing
    tab: cancel pc/1 -> can't, as it knows no such order
    regions that can reach each other have caught up
    pc: orders -> lists 1; shows nothing
      pc/1: ordered 2 milk
    the story is over, so every outage ends and every device looks
    pc: look -> shows nothing
    tab: look -> shows nothing
    ship -> settled 1
      pc/1: shipped 2 milk; refunded nothing

    Carts:
      guest g: folded into ann's cart
      ann: nothing
      bob: nothing
    Checkouts:
      #1 guest g on pc: 2 milk
    Bought more than once: none
    Settled:
      #1 pc/1: shipped 2 milk; refunded nothing
    """
}

test "a device that has heard that it lost the guest cart knows none of that cart's orders"
    with scenarios {
  story = """
    regions east west
    warehouse east
    open pc as guest g in east
    pc: add 2 milk
    pc: checkout
    sync
    cut east west
    open laptop as guest g in east
    laptop: sign in as ann
    open tab as guest g in west
    tab: sign in as bob
    tab: orders
    heal
    sync
    tab: look
    tab: cancel pc/1
    pc: cancel pc/1
    laptop: orders
    """
  printed = played(story)
  expect printed.text == """
    pc: look -> shows nothing
    pc: add 2 milk -> shows 2 milk
    pc: checkout -> bought 2 milk as pc/1; shows nothing
    regions that can reach each other have caught up
    the link between east and west is cut
    laptop: look -> shows nothing
    laptop: sign in as ann -> shows nothing
    tab: look -> shows nothing
    tab: sign in as bob -> shows nothing
    tab: orders -> lists 1; shows nothing
      pc/1: ordered 2 milk
    every link is healed
    regions that can reach each other have caught up
    tab: look -> shows nothing
    tab: cancel pc/1 -> can't, as it knows no such order
    pc: cancel pc/1 -> asked to cancel; shows nothing
    laptop: orders -> lists 1; shows nothing
      pc/1: cancelling 2 milk
    the story is over, so every outage ends and every device looks
    tab: look -> shows nothing
    laptop: look -> shows nothing
    pc: look -> shows nothing
    ship -> settled 1
      pc/1: shipped nothing; refunded 2 milk

    Carts:
      guest g: folded into ann's cart
      ann: nothing
      bob: nothing
    Checkouts:
      #1 guest g on pc: 2 milk
    Bought more than once: none
    Settled:
      #1 pc/1: shipped nothing; refunded 2 milk
    """
  expect printed.network == "92 sent, 0 lost, 0 repeated, 0 crashes"
}

test "a device that's still on the guest cart cancels its order, whoever has that now"
    with scenarios {
  story = """
    regions east
    warehouse east
    open pc as guest g in east
    pc: add 2 milk
    pc: checkout
    open tab as guest g in east
    tab: sign in as ann
    pc: cancel pc/1
    """
  expect played(story, "--quiet").text.ends_with("#1 pc/1: shipped nothing; refunded 2 milk")
}
