// A checkout or a removal that waits its turn takes only what its shopper had seen.
import server/scenarios
import ../main { calm, played }

test "a checkout that had to wait doesn't buy what came in meanwhile" with scenarios {
  story = """
    regions east
    open phone as ann in east
    open laptop as ann in east
    phone: add 1 milk
    laptop: add 5 caviar
    crash east
    phone: add 1 tea
    phone: checkout
    """
  printed = played(story, "--quiet {calm}")
  expect printed.text == """
    Carts:
      ann: 5 caviar
    Checkouts:
      #1 ann on phone: 1 milk, 1 tea
    Bought more than once: none
    """
  expect printed.network == "16 sent, 0 lost, 0 repeated, 1 crash"
}

test "a removal that had to wait takes the oldest of the units that were seen" with scenarios {
  story = """
    regions east west
    cut east west
    open phone as ann in east
    open laptop as ann in west
    laptop: add 2 milk
    phone: add 3 milk
    heal
    sync
    phone: look &
    phone: remove 1 milk &
    phone: checkout
    """
  printed = played(story, "--quiet {calm}")
  expect printed.text == """
    Carts:
      ann: 2 milk
    Checkouts:
      #1 ann on phone: 2 milk
    Bought more than once: none
    """
  expect printed.network == "59 sent, 0 lost, 0 repeated, 0 crashes"
}

test "an action that had to wait is turned down if too few units were seen" with scenarios {
  story = """
    regions east
    open phone as ann in east
    open laptop as ann in east
    laptop: add 5 caviar
    phone: look &
    phone: remove 1 caviar &
    phone: remove 6 caviar &
    phone: checkout
    phone: checkout
    """
  printed = played(story)
  expect printed.text == """
    phone: look -> shows nothing
    laptop: look -> shows nothing
    laptop: add 5 caviar -> shows 5 caviar
    phone: look -> shows 5 caviar
    phone: remove 1 caviar -> can't, as the cart changed while it waited
    phone: remove 6 caviar -> can't, as the screen shows 5
    phone: checkout -> can't, as the cart changed while it waited
    phone: checkout -> bought 5 caviar; shows nothing
    the story is over, so every outage ends and every device looks
    laptop: look -> shows nothing
    phone: look -> shows nothing

    Carts:
      ann: nothing
    Checkouts:
      #1 ann on phone: 5 caviar
    Bought more than once: none
    """
  expect printed.network == "14 sent, 0 lost, 0 repeated, 0 crashes"
}

test "an action that had to wait takes what its own device added meanwhile" with scenarios {
  story = """
    regions east
    open phone as ann in east
    open laptop as ann in east
    phone: add 3 milk
    laptop: look
    laptop: remove 1 milk
    laptop: add 1 eggs
    phone: add 2 tea &
    phone: remove 1 tea &
    phone: checkout
    """
  printed = played(story)
  expect printed.text == """
    phone: look -> shows nothing
    laptop: look -> shows nothing
    phone: add 3 milk -> shows 3 milk
    laptop: look -> shows 3 milk
    laptop: remove 1 milk -> shows 2 milk
    laptop: add 1 eggs -> shows 1 eggs, 2 milk
    phone: add 2 tea -> shows 1 eggs, 2 milk, 2 tea
    phone: remove 1 tea -> shows 1 eggs, 2 milk, 1 tea
    phone: checkout -> bought 2 milk, 1 tea; shows 1 eggs
    the story is over, so every outage ends and every device looks
    phone: look -> shows 1 eggs
    laptop: look -> shows 1 eggs

    Carts:
      ann: 1 eggs
    Checkouts:
      #1 ann on phone: 2 milk, 1 tea
    Bought more than once: none
    """
  expect printed.network == "22 sent, 0 lost, 0 repeated, 0 crashes"
}

test "a checkout behind a sign-in buys the guest's units, and not the shopper's" with scenarios {
  story = """
    regions east
    open phone as ann in east
    phone: add 5 caviar
    open kiosk as guest g in east
    kiosk: add 1 bread
    open tab as guest g in east
    tab: add 2 tea
    tab: sign in as ann &
    tab: checkout
    """
  printed = played(story, "--quiet {calm}")
  expect printed.text == """
    Carts:
      ann: 5 caviar
      guest g: folded into ann's cart
    Checkouts:
      #1 ann on tab: 1 bread, 2 tea
    Bought more than once: none
    """
  expect printed.network == "22 sent, 0 lost, 0 repeated, 0 crashes"
}
