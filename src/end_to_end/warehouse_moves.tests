// Moving the warehouse to another region.
import server/scenarios
import ../main { played }

test "once the warehouse has moved, it ships while its old region is down" with scenarios {
  story = """
    regions east west
    warehouse east
    open phone as ann in west
    phone: add 2 milk
    phone: checkout
    sync
    ship
    sync
    move warehouse to west
    crash east
    phone: add 1 tea
    phone: checkout
    ship
    phone: orders
    """
  expect played(story).text == """
    phone: look -> shows nothing
    phone: add 2 milk -> shows 2 milk
    phone: checkout -> bought 2 milk as phone/1; shows nothing
    regions that can reach each other have caught up
    ship -> settled 1
      phone/1: shipped 2 milk; refunded nothing
    regions that can reach each other have caught up
    move warehouse to west -> moved from east
    east is down
    phone: add 1 tea -> shows 1 tea
    phone: checkout -> bought 1 tea as phone/2; shows nothing
    ship -> settled 1
      phone/2: shipped 1 tea; refunded nothing
    phone: orders -> lists 2; shows nothing
      phone/1: shipped 2 milk; refunded nothing
      phone/2: shipped 1 tea; refunded nothing
    the story is over, so every outage ends and every device looks
    phone: look -> shows nothing
    ship -> settled 0

    Carts:
      ann: nothing
    Checkouts:
      #1 ann on phone: 2 milk
      #2 ann on phone: 1 tea
    Bought more than once: none
    Settled:
      #1 phone/1: shipped 2 milk; refunded nothing
      #2 phone/2: shipped 1 tea; refunded nothing
    """
}

test "a moved warehouse settles only what its new region has heard of" with scenarios {
  story = """
    regions east west
    warehouse east
    open phone as ann in east
    open laptop as bob in west
    sync
    move warehouse to west
    cut east west
    phone: add 2 milk
    phone: checkout
    laptop: add 1 tea
    laptop: checkout
    ship
    phone: orders
    """
  expect played(story).text == """
    phone: look -> shows nothing
    laptop: look -> shows nothing
    regions that can reach each other have caught up
    move warehouse to west -> moved from east
    the link between east and west is cut
    phone: add 2 milk -> shows 2 milk
    phone: checkout -> bought 2 milk as phone/1; shows nothing
    laptop: add 1 tea -> shows 1 tea
    laptop: checkout -> bought 1 tea as laptop/1; shows nothing
    ship -> settled 1
      laptop/1: shipped 1 tea; refunded nothing
    phone: orders -> lists 1; shows nothing
      phone/1: ordered 2 milk
    the story is over, so every outage ends and every device looks
    phone: look -> shows nothing
    laptop: look -> shows nothing
    ship -> settled 1
      phone/1: shipped 2 milk; refunded nothing

    Carts:
      ann: nothing
      bob: nothing
    Checkouts:
      #1 ann on phone: 2 milk
      #2 bob on laptop: 1 tea
    Bought more than once: none
    Settled:
      #1 phone/1: shipped 2 milk; refunded nothing
      #2 laptop/1: shipped 1 tea; refunded nothing
    """
}

test "a move to the present region, or to one that's down, changes nothing" with scenarios {
  story = """
    regions east west
    warehouse east
    open phone as ann in east
    phone: add 3 eggs
    phone: checkout
    sync
    move warehouse to east
    crash west
    move warehouse to west
    ship
    restart west
    sync
    crash east
    move warehouse to east
    ship
    """
  expect played(story).text == """
    phone: look -> shows nothing
    phone: add 3 eggs -> shows 3 eggs
    phone: checkout -> bought 3 eggs as phone/1; shows nothing
    regions that can reach each other have caught up
    move warehouse to east -> already there
    west is down
    move warehouse to west -> can't, as west is down
    ship -> settled 1
      phone/1: shipped 3 eggs; refunded nothing
    west is up
    regions that can reach each other have caught up
    east is down
    move warehouse to east -> already there
    ship -> can't, as east is down
    the story is over, so every outage ends and every device looks
    phone: look -> shows nothing
    ship -> settled 0

    Carts:
      ann: nothing
    Checkouts:
      #1 ann on phone: 3 eggs
    Bought more than once: none
    Settled:
      #1 phone/1: shipped 3 eggs; refunded nothing
    """
}

test "no crash puts the warehouse back" with scenarios {
  story = """
    regions east west
    warehouse east
    open phone as ann in east
    phone: add 1 jam
    phone: checkout
    sync
    move warehouse to west
    crash east
    crash west
    restart east
    ship
    restart west
    move warehouse to west
    crash east
    ship
    """
  expect played(story).text == """
    phone: look -> shows nothing
    phone: add 1 jam -> shows 1 jam
    phone: checkout -> bought 1 jam as phone/1; shows nothing
    regions that can reach each other have caught up
    move warehouse to west -> moved from east
    east is down
    west is down
    east is up
    ship -> can't, as west is down
    west is up
    move warehouse to west -> already there
    east is down
    ship -> settled 1
      phone/1: shipped 1 jam; refunded nothing
    the story is over, so every outage ends and every device looks
    phone: look -> shows nothing
    ship -> settled 0

    Carts:
      ann: nothing
    Checkouts:
      #1 ann on phone: 1 jam
    Bought more than once: none
    Settled:
      #1 phone/1: shipped 1 jam; refunded nothing
    """
}

test "the warehouse can move again and again, and back to where it was" with scenarios {
  story = """
    regions east west north
    warehouse east
    open phone as ann in east
    phone: add 2 milk
    phone: checkout
    phone: add 1 tea
    phone: checkout
    sync
    move warehouse to west
    phone: cancel phone/1
    sync
    move warehouse to north
    ship
    sync
    move warehouse to east
    crash west
    crash north
    phone: cancel phone/2
    phone: add 4 eggs
    phone: checkout
    ship
    """
  expect played(story).text == """
    phone: look -> shows nothing
    phone: add 2 milk -> shows 2 milk
    phone: checkout -> bought 2 milk as phone/1; shows nothing
    phone: add 1 tea -> shows 1 tea
    phone: checkout -> bought 1 tea as phone/2; shows nothing
    regions that can reach each other have caught up
    move warehouse to west -> moved from east
    phone: cancel phone/1 -> asked to cancel; shows nothing
    regions that can reach each other have caught up
    move warehouse to north -> moved from west
    ship -> settled 2
      phone/1: shipped nothing; refunded 2 milk
      phone/2: shipped 1 tea; refunded nothing
    regions that can reach each other have caught up
    move warehouse to east -> moved from north
    west is down
    north is down
    phone: cancel phone/2 -> already settled; shows nothing
    phone: add 4 eggs -> shows 4 eggs
    phone: checkout -> bought 4 eggs as phone/3; shows nothing
    ship -> settled 1
      phone/3: shipped 4 eggs; refunded nothing
    the story is over, so every outage ends and every device looks
    phone: look -> shows nothing
    ship -> settled 0

    Carts:
      ann: nothing
    Checkouts:
      #1 ann on phone: 2 milk
      #2 ann on phone: 1 tea
      #3 ann on phone: 4 eggs
    Bought more than once: none
    Settled:
      #1 phone/1: shipped nothing; refunded 2 milk
      #2 phone/2: shipped 1 tea; refunded nothing
      #3 phone/3: shipped 4 eggs; refunded nothing
    """
}

test "the warehouse stays with a region that may have shipped what the other hasn't heard of" (
  seed: Int,
) with scenarios {
  story = """
    regions east west
    warehouse east
    open phone as ann in east
    phone: add 2 milk
    sync
    open laptop as ann in west
    cut east west
    phone: checkout
    laptop: checkout
    ship
    move warehouse to west
    crash east
    heal
    move warehouse to west
    ship
    restart east
    move warehouse to west
    crash east
    ship
    """
  printed = played(story, "--seed={seed} --loss 50 --repeats 50 --crashes 20").text
  told = printed.lines().filter(line => line.starts_with("move") or line.contains("ship"))
  expect told.join("\n") == """
    ship -> settled 1
      phone/1: shipped 2 milk; refunded nothing
    move warehouse to west -> can't, as east can't reach west
    move warehouse to west -> can't, as east is down
    ship -> can't, as east is down
    move warehouse to west -> moved from east
    ship -> settled 1
      laptop/1: shipped nothing; refunded 2 milk
    ship -> settled 0
      #1 phone/1: shipped 2 milk; refunded nothing
      #2 laptop/1: shipped nothing; refunded 2 milk
    """
}

test "a cancel that the old region answers during a move is in time" (seed: Int) with scenarios {
  story = """
    regions east west
    warehouse east
    open phone as ann in east
    phone: add 2 milk
    phone: checkout
    phone: cancel phone/1 &
    move warehouse to west
    cut east west
    ship
    """
  printed = played(story, "--seed={seed} --loss 30").text
  expect printed.contains("moved from east")
  if printed.cut_text("moved from east").0.contains("asked to cancel") {
    expect printed.contains("#1 phone/1: shipped nothing; refunded 2 milk")
  }
}

test "show has each region's carts, before and after a warehouse move that brings them up to date"
    with scenarios {
  story = """
    regions east west north
    warehouse east
    open tab as guest g in east
    tab: add 2 tea
    sync
    cut east west
    crash north
    tab: sign in as ann
    move warehouse to west
    show
    restart north
    move warehouse to west
    show
    """
  printed = played(story)
  expect printed.text == """
    tab: look -> shows nothing
    tab: add 2 tea -> shows 2 tea
    regions that can reach each other have caught up
    the link between east and west is cut
    north is down
    tab: sign in as ann -> shows 2 tea
    move warehouse to west -> can't, as east can't reach west
    cart of guest g
      in east: folded into ann's cart
      in west: 2 tea
      in north: (down)
    cart of ann
      in east: 2 tea
      in west: nothing
      in north: (down)
      on tab: 2 tea
    north is up
    move warehouse to west -> moved from east
    cart of guest g
      in east: folded into ann's cart
      in west: folded into ann's cart
      in north: folded into ann's cart
    cart of ann
      in east: 2 tea
      in west: 2 tea
      in north: 2 tea
      on tab: 2 tea
    the story is over, so every outage ends and every device looks
    tab: look -> shows 2 tea
    ship -> settled 0

    Carts:
      guest g: folded into ann's cart
      ann: 2 tea
    Checkouts: none
    Bought more than once: none
    Settled: none
    """
  expect printed.network == "100 sent, 0 lost, 0 repeated, 1 crash"
}
