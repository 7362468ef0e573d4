// Units that were bought or removed stay gone, even in a region that's behind.
import server/scenarios
import ../main { played }

test "what was removed on one device isn't sold to another that moves" with scenarios {
  story = """
    regions east west
    open laptop as ann in east
    open phone as ann in east
    phone: add 1 milk
    phone: add 1 milk
    sync
    cut east west
    phone: remove 1 milk
    laptop: look
    laptop: move to west
    laptop: checkout
    """
  expect played(story, "--quiet").text == """
    Carts:
      ann: nothing
    Checkouts:
      #1 ann on laptop: 1 milk
    Bought more than once: none
    """
}

test "what was bought from a folded guest cart stays gone on a device that opens it"
    with scenarios {
  story = """
    regions east west
    open pc as guest g in east
    pc: add 2 milk
    sync
    cut east west
    pc: checkout
    pc: sign in as ann
    open tab as guest g in east
    tab: move to west
    tab: sign in as ann
    tab: checkout
    """
  expect played(story).text == """
    pc: look -> shows nothing
    pc: add 2 milk -> shows 2 milk
    regions that can reach each other have caught up
    the link between east and west is cut
    pc: checkout -> bought 2 milk; shows nothing
    pc: sign in as ann -> shows nothing
    tab: look -> shows nothing
    tab: move to west -> shows nothing
    tab: sign in as ann -> shows nothing
    tab: checkout -> can't, as the screen shows nothing
    the story is over, so every outage ends and every device looks
    pc: look -> shows nothing
    tab: look -> shows nothing

    Carts:
      guest g: folded into ann's cart
      ann: nothing
    Checkouts:
      #1 guest g on pc: 2 milk
    Bought more than once: none
    """
}

test "what was removed from a folded guest cart stays gone, and the rest of its addition is there"
    with scenarios {
  story = """
    regions east west
    warehouse east
    open pc as guest g in east
    pc: add 3 milk
    sync
    cut east west
    pc: remove 2 milk
    pc: sign in as ann
    open tab as guest g in east
    tab: move to west
    tab: sign in as ann
    tab: checkout
    """
  expect played(story).text == """
    pc: look -> shows nothing
    pc: add 3 milk -> shows 3 milk
    regions that can reach each other have caught up
    the link between east and west is cut
    pc: remove 2 milk -> shows 1 milk
    pc: sign in as ann -> shows 1 milk
    tab: look -> shows nothing
    tab: move to west -> shows nothing
    tab: sign in as ann -> shows 1 milk
    tab: checkout -> bought 1 milk as tab/1; shows nothing
    the story is over, so every outage ends and every device looks
    tab: look -> shows nothing
    pc: look -> shows nothing
    ship -> settled 1
      tab/1: shipped 1 milk; refunded nothing

    Carts:
      guest g: folded into ann's cart
      ann: nothing
    Checkouts:
      #1 ann on tab: 1 milk
    Bought more than once: none
    Settled:
      #1 tab/1: shipped 1 milk; refunded nothing
    """
}

test "what was bought from a guest cart stays gone on a device that left it for another shopper's"
    with scenarios {
  story = """
    regions east west
    open tab as guest g in east
    open pc as guest g in east
    pc: add 2 milk
    pc: sign in as ann
    sync
    cut east west
    pc: checkout
    tab: sign in as bob
    tab: move to west
    tab: sign in as ann
    tab: checkout
    """
  expect played(story, "--quiet").text == """
    Carts:
      guest g: folded into ann's cart
      ann: nothing
      bob: nothing
    Checkouts:
      #1 ann on pc: 2 milk
    Bought more than once: none
    """
}

test "what a shopper took stays gone even if that region hasn't heard of their sign-in"
    with scenarios {
  story = """
    regions east west
    open pc as guest g in west
    pc: add 2 milk
    cut east west
    pc: sign in as bob
    pc: move to east
    pc: {each("checkout", "remove 2 milk")}
    open phone as bob in east
    phone: move to west
    """
  expect played(story).text.contains("phone: move to west -> shows nothing")
}

test "what a shopper removed in a region that's behind stays gone on their other device"
    with scenarios {
  story = """
    regions east west
    open pc as guest g in west
    pc: add 3 milk
    cut east west
    pc: sign in as bob
    pc: move to east
    pc: remove 2 milk
    open phone as bob in east
    phone: move to west
    """
  printed = played(story)
  expect printed.text == """
    pc: look -> shows nothing
    pc: add 3 milk -> shows 3 milk
    the link between east and west is cut
    pc: sign in as bob -> shows 3 milk
    pc: move to east -> shows 3 milk
    pc: remove 2 milk -> shows 1 milk
    phone: look -> shows nothing
    phone: move to west -> shows 1 milk
    the story is over, so every outage ends and every device looks
    pc: look -> shows 1 milk
    phone: look -> shows 1 milk

    Carts:
      guest g: folded into bob's cart
      bob: 1 milk
    Checkouts: none
    Bought more than once: none
    """
  expect printed.network == "49 sent, 0 lost, 0 repeated, 0 crashes"
}

test "signing in at a region that's behind can sell the shopper's bought units again, with a flag"
    with scenarios {
  story = """
    regions east west
    open pc as ann in east
    pc: add 2 milk
    sync
    cut east west
    pc: checkout
    open tab as guest g in east
    tab: move to west
    tab: sign in as ann
    tab: checkout
    """
  printed = played(story)
  expect printed.text == """
    pc: look -> shows nothing
    pc: add 2 milk -> shows 2 milk
    regions that can reach each other have caught up
    the link between east and west is cut
    pc: checkout -> bought 2 milk; shows nothing
    tab: look -> shows nothing
    tab: move to west -> shows nothing
    tab: sign in as ann -> shows 2 milk
    tab: checkout -> bought 2 milk; shows nothing
    the story is over, so every outage ends and every device looks
    pc: look -> shows nothing
    tab: look -> shows nothing

    Carts:
      ann: nothing
      guest g: folded into ann's cart
    Checkouts:
      #1 ann on pc: 2 milk
      #2 ann on tab: 2 milk
    Bought more than once:
      2 milk, of the 2 added on pc: #1 bought 2, #2 bought 2
    """
  expect printed.network == "62 sent, 0 lost, 0 repeated, 0 crashes"
}
