// What a shopper sees of a guest cart that another shopper turns out to have signed in from first.
import server/scenarios
import ../main { played }

test "what a shopper bought stays gone after they lose the guest cart" with scenarios {
  story = """
    regions east west north
    cut north east
    cut north west
    open tab as guest g in north
    tab: sign in as ann
    open pc as guest g in east
    pc: add 2 milk
    pc: sign in as bob
    sync
    cut east west
    pc: checkout
    heal north east
    sync
    open phone as bob in east
    phone: move to west
    phone: checkout
    """
  expect played(story).text == """
    the link between north and east is cut
    the link between north and west is cut
    tab: look -> shows nothing
    tab: sign in as ann -> shows nothing
    pc: look -> shows nothing
    pc: add 2 milk -> shows 2 milk
    pc: sign in as bob -> shows 2 milk
    regions that can reach each other have caught up
    the link between east and west is cut
    pc: checkout -> bought 2 milk; shows nothing
    the link between north and east is healed
    regions that can reach each other have caught up
    phone: look -> shows nothing
    phone: move to west -> shows nothing
    phone: checkout -> can't, as the screen shows nothing
    the story is over, so every outage ends and every device looks
    pc: look -> shows nothing
    phone: look -> shows nothing
    tab: look -> shows nothing

    Carts:
      guest g: folded into ann's cart
      ann: nothing
      bob: nothing
    Checkouts:
      #1 bob on pc: 2 milk
    Bought more than once: none
    """
}

test "what a shopper removed stays gone after they lose the guest cart, and the rest is the winner's"
    with scenarios {
  story = """
    regions east west north
    warehouse east
    cut north east
    cut north west
    open tab as guest g in north
    tab: sign in as ann
    open pc as guest g in east
    pc: add 2 milk
    pc: add 1 tea
    pc: sign in as bob
    sync
    cut east west
    pc: remove 2 milk
    heal north east
    sync
    open phone as bob in east
    phone: move to west
    phone: checkout
    """
  expect played(story).text == """
    the link between north and east is cut
    the link between north and west is cut
    tab: look -> shows nothing
    tab: sign in as ann -> shows nothing
    pc: look -> shows nothing
    pc: add 2 milk -> shows 2 milk
    pc: add 1 tea -> shows 2 milk, 1 tea
    pc: sign in as bob -> shows 2 milk, 1 tea
    regions that can reach each other have caught up
    the link between east and west is cut
    pc: remove 2 milk -> shows 1 tea
    the link between north and east is healed
    regions that can reach each other have caught up
    phone: look -> shows nothing
    phone: move to west -> shows nothing
    phone: checkout -> can't, as the screen shows nothing
    the story is over, so every outage ends and every device looks
    tab: look -> shows 1 tea
    phone: look -> shows nothing
    pc: look -> shows nothing
    ship -> settled 0

    Carts:
      guest g: folded into ann's cart
      ann: 1 tea
      bob: nothing
    Checkouts: none
    Bought more than once: none
    Settled: none
    """
}

test "only an even earlier sign-in brings back what's left of a lost guest cart" with scenarios {
  story = """
    regions east west north south
    open pc as guest g in east
    pc: add 3 milk
    sync
    open kiosk as guest g in south
    open tab as guest g in north
    cut south east
    cut south west
    cut south north
    cut north east
    cut north west
    cut east west
    kiosk: sign in as bob
    tab: sign in as ann
    open pad as guest g in west
    pad: sign in as bob
    heal north east
    sync
    pc: sign in as ann
    pc: remove 2 milk
    heal north west
    sync
    open phone as bob in east
    phone: move to south
    """
  told = played(story).text.lines().filter(line => line.starts_with("phone: "))
  expect told[..2] == ["phone: look -> shows nothing", "phone: move to south -> shows 1 milk"]
}

test "what one shopper removed from a guest cart stays gone when another wins it" with scenarios {
  story = """
    regions east west north
    open pc as guest g in east
    pc: add 3 milk
    sync
    cut east west
    cut east north
    cut west north
    open kiosk as guest g in north
    kiosk: sign in as bob
    pc: sign in as ann
    pc: remove 2 milk
    open pad as guest g in west
    pad: sign in as bob
    heal east west
    sync
    open phone as bob in east
    phone: move to north
    """
  printed = played(story)
  expect printed.text == """
    pc: look -> shows nothing
    pc: add 3 milk -> shows 3 milk
    regions that can reach each other have caught up
    the link between east and west is cut
    the link between east and north is cut
    the link between west and north is cut
    kiosk: look -> shows 3 milk
    kiosk: sign in as bob -> shows 3 milk
    pc: sign in as ann -> shows 3 milk
    pc: remove 2 milk -> shows 1 milk
    pad: look -> shows 3 milk
    pad: sign in as bob -> shows 3 milk
    the link between east and west is healed
    regions that can reach each other have caught up
    phone: look -> shows nothing
    phone: move to north -> shows 1 milk
    the story is over, so every outage ends and every device looks
    pad: look -> shows 1 milk
    kiosk: look -> shows 1 milk
    pc: look -> shows nothing
    phone: look -> shows 1 milk

    Carts:
      guest g: folded into bob's cart
      bob: 1 milk
      ann: nothing
    Checkouts: none
    Bought more than once: none
    """
  expect printed.network == "190 sent, 0 lost, 0 repeated, 0 crashes"
}
