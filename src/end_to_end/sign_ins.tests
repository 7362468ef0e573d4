// Which shopper gets a guest cart.
import server/scenarios
import ../main { played }

test "a device that signed in as one shopper doesn't fold its guest cart in for another"
    with scenarios {
  story = """
    regions east west
    open tab as guest g in east
    tab: add 2 tea
    sync
    cut east west
    tab: sign in as ann
    tab: move to west
    tab: sign in as bob
    open phone as ann in east
    open laptop as bob in west
    phone: checkout
    laptop: checkout
    """
  printed = played(story)
  expect printed.text == """
    tab: look -> shows nothing
    tab: add 2 tea -> shows 2 tea
    regions that can reach each other have caught up
    the link between east and west is cut
    tab: sign in as ann -> shows 2 tea
    tab: move to west -> shows 2 tea
    tab: sign in as bob -> the guest cart was already ann's; shows nothing
    phone: look -> shows 2 tea
    laptop: look -> shows nothing
    phone: checkout -> bought 2 tea; shows nothing
    laptop: checkout -> can't, as the screen shows nothing
    the story is over, so every outage ends and every device looks
    laptop: look -> shows nothing
    tab: look -> shows nothing
    phone: look -> shows nothing

    Carts:
      guest g: folded into ann's cart
      ann: nothing
      bob: nothing
    Checkouts:
      #1 ann on phone: 2 tea
    Bought more than once: none
    """
  expect printed.network == "66 sent, 0 lost, 0 repeated, 0 crashes"
}

test "a device folds its guest cart in again for the same shopper, in a region that hasn't heard"
    with scenarios {
  story = """
    regions east west
    open tab as guest g in east
    tab: add 2 tea
    sync
    cut east west
    tab: sign in as ann
    tab: move to west
    tab: sign in as ann
    open laptop as ann in west
    """
  printed = played(story)
  expect printed.text == """
    tab: look -> shows nothing
    tab: add 2 tea -> shows 2 tea
    regions that can reach each other have caught up
    the link between east and west is cut
    tab: sign in as ann -> shows 2 tea
    tab: move to west -> shows 2 tea
    tab: sign in as ann -> shows 2 tea
    laptop: look -> shows 2 tea
    the story is over, so every outage ends and every device looks
    tab: look -> shows 2 tea
    laptop: look -> shows 2 tea

    Carts:
      guest g: folded into ann's cart
      ann: 2 tea
    Checkouts: none
    Bought more than once: none
    """
  expect printed.network == "57 sent, 0 lost, 0 repeated, 0 crashes"
}

// With no units in the guest cart, only the answer to its sign-in tells the device whose that is.
test "a device remembers whose an empty guest cart is" with scenarios {
  first_sign_in = each("tab: sign in as ann", "pad: sign in as ann\ntab: sign in as cy")
  story = """
    regions east west
    cut east west
    open tab as guest g in east
    open pad as guest g in east
    open kiosk as guest g in west
    kiosk: add 2 tea
    {first_sign_in}
    tab: move to west
    tab: sign in as bob
    kiosk: look
    """
  expect played(story).text.contains("""
    tab: sign in as bob -> the guest cart was already ann's; shows nothing
    kiosk: look -> shows 2 tea
    """)
}

test "a region that has heard of a sign-in answers by that, whatever the device heard"
    with scenarios {
  story = """
    regions east west
    cut east west
    open tab as guest g in east
    open kiosk as guest g in west
    kiosk: add 2 tea
    tab: sign in as ann
    kiosk: sign in as bob
    tab: move to west
    tab: sign in as bob
    """
  expect played(story).text
    .contains("tab: sign in as bob -> the guest cart was already bob's; shows 2 tea")
}

test "two devices can fold a guest cart in for two shoppers while regions are apart"
    with scenarios {
  story = """
    regions east west
    open tab as guest g in east
    tab: add 2 tea
    sync
    cut east west
    open kiosk as guest g in west
    tab: sign in as ann
    kiosk: sign in as bob
    open phone as ann in east
    open laptop as bob in west
    phone: checkout
    laptop: checkout
    """
  expect played(story, "--quiet").text == """
    Carts:
      guest g: folded into ann's cart
      ann: nothing
      bob: nothing
    Checkouts:
      #1 ann on phone: 2 tea
      #2 bob on laptop: 2 tea
    Bought more than once:
      2 tea, of the 2 added on tab: #1 bought 2, #2 bought 2
    """
}

test "the earlier sign-in wins, even if it waited for a region that was down" with scenarios {
  story = """
    regions east west
    open tab as guest g in east
    tab: add 2 tea
    sync
    cut east west
    crash east
    tab: sign in as ann
    open kiosk as guest g in west
    kiosk: sign in as bob
    restart east
    sync
    """
  expect played(story, "--quiet").text == """
    Carts:
      guest g: folded into ann's cart
      ann: 2 tea
      bob: nothing
    Checkouts: none
    Bought more than once: none
    """
}

test "the sign-in that was sent first wins, whatever its device is called" with scenarios {
  story = """
    regions east west
    open phone as guest g in east
    phone: add 2 milk
    sync
    open laptop as guest g in west
    cut east west
    crash east
    phone: sign in as ann
    sync
    laptop: sign in as bob
    restart east
    sync
    """
  expect played(story).text == """
    phone: look -> shows nothing
    phone: add 2 milk -> shows 2 milk
    regions that can reach each other have caught up
    laptop: look -> shows 2 milk
    the link between east and west is cut
    east is down
    phone is waiting for east, which is down
    regions that can reach each other have caught up
    laptop: sign in as bob -> shows 2 milk
    east is up
    phone: sign in as ann -> shows 2 milk
    regions that can reach each other have caught up
    the story is over, so every outage ends and every device looks
    laptop: look -> shows nothing
    phone: look -> shows 2 milk

    Carts:
      guest g: folded into ann's cart
      ann: 2 milk
      bob: nothing
    Checkouts: none
    Bought more than once: none
    """
}

test "a sign-in that's turned down lists no cart" with scenarios {
  story = """
    regions east
    open phone as ann in east
    phone: sign in as bob
    phone: sign in as dee
    show
    open pad as cy in east
    open laptop as bob in east
    """
  printed = played(story)
  expect printed.text == """
    phone: look -> shows nothing
    phone: sign in as bob -> can't, as it wasn't opened as a guest
    phone: sign in as dee -> can't, as it wasn't opened as a guest
    cart of ann
      in east: nothing
      on phone: nothing
    pad: look -> shows nothing
    laptop: look -> shows nothing
    the story is over, so every outage ends and every device looks
    laptop: look -> shows nothing
    pad: look -> shows nothing
    phone: look -> shows nothing

    Carts:
      ann: nothing
      cy: nothing
      bob: nothing
    Checkouts: none
    Bought more than once: none
    """
  expect printed.network == "12 sent, 0 lost, 0 repeated, 0 crashes"
}
