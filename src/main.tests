// These tests run the real main on a simulated machine.
import server/scenarios { CommandResult, run_command }

const apart: [u8] = embed "../stories/apart.txt"
const twice: [u8] = embed "../stories/twice.txt"
const guest: [u8] = embed "../stories/guest.txt"

pub fn with_tool(scene: fn()) {
  scenarios.run(
    main,
    autostart: false,
    files: [("apart", apart), ("twice", twice), ("guest", guest)],
    scene,
  )
}

pub const calm = "--loss 0 --repeats 0 --crashes 0"

// All that `play` printed. The last line's counts are kept apart, since few tests are about them.
pub data Printed { text: Text, network: Text }

// Plays a story that has no mistakes, by default on a network with no faults.
pub fn played(story: Str, options: Str = calm) -> Printed {
  var stdout = ""
  with_tool(() => {
    ran = run_command("play {options}", input: story)
    expect ran.exit_code == 0 and ran.stderr == ""
    stdout = ran.stdout
  })

  (text, network) = stdout.trim_suffix("\n").cut_text("\nNetwork: ")
  Printed { text, network: network else panic("the report ends with the network") }
}

test "the sample stories end the same way whatever the network does" (seed: Int) with scenarios {
  faults = "--seed={seed} --loss 50 --repeats 50 --crashes 20"
  expect played("", "apart --quiet {faults}").text == """
    Carts:
      ann: 12 eggs
    Checkouts:
      #1 ann on laptop: 2 milk
    Bought more than once: none
    """
  expect played("", "twice --quiet {faults}").text == """
    Carts:
      ann: nothing
    Checkouts:
      #1 ann on phone: 1 bread, 3 milk
      #2 ann on laptop: 2 milk
    Bought more than once:
      2 milk, of the 3 added on phone: #1 bought 3, #2 bought 2
    """
  expect played("", "guest --quiet {faults}").text == """
    Carts:
      guest visitor: folded into ann's cart
      ann: 1 honey, 1 lemon
    Checkouts:
      #1 ann on phone: 2 tea
    Bought more than once: none
    """
}

test "what was removed on one device isn't sold to another that moves" with scenarios {
  story = """
    regions east west
    open laptop as ann in east
    open phone as ann in east
    phone: add 1 milk
    phone: add 1 milk
    sync
    cut east west
    phone: remove 1 milk
    laptop: look
    laptop: move to west
    laptop: checkout
    """
  expect played(story, "--quiet").text == """
    Carts:
      ann: nothing
    Checkouts:
      #1 ann on laptop: 1 milk
    Bought more than once: none
    """
}

test "a checkout that had to wait doesn't buy what came in meanwhile" with scenarios {
  story = """
    regions east
    open phone as ann in east
    open laptop as ann in east
    phone: add 1 milk
    laptop: add 5 caviar
    crash east
    phone: add 1 tea
    phone: checkout
    """
  printed = played(story, "--quiet {calm}")
  expect printed.text == """
    Carts:
      ann: 5 caviar
    Checkouts:
      #1 ann on phone: 1 milk, 1 tea
    Bought more than once: none
    """
  expect printed.network == "16 sent, 0 lost, 0 repeated, 1 crash"
}

test "a removal that had to wait takes the oldest of the units that were seen" with scenarios {
  story = """
    regions east west
    cut east west
    open phone as ann in east
    open laptop as ann in west
    laptop: add 2 milk
    phone: add 3 milk
    heal
    sync
    phone: look &
    phone: remove 1 milk &
    phone: checkout
    """
  printed = played(story, "--quiet {calm}")
  expect printed.text == """
    Carts:
      ann: 2 milk
    Checkouts:
      #1 ann on phone: 2 milk
    Bought more than once: none
    """
  expect printed.network == "59 sent, 0 lost, 0 repeated, 0 crashes"
}

test "an action that had to wait is turned down if too few units were seen" with scenarios {
  story = """
    regions east
    open phone as ann in east
    open laptop as ann in east
    laptop: add 5 caviar
    phone: look &
    phone: remove 1 caviar &
    phone: remove 6 caviar &
    phone: checkout
    phone: checkout
    """
  printed = played(story)
  expect printed.text == """
    phone: look -> shows nothing
    laptop: look -> shows nothing
    laptop: add 5 caviar -> shows 5 caviar
    phone: look -> shows 5 caviar
    phone: remove 1 caviar -> can't, as the cart changed while it waited
    phone: remove 6 caviar -> can't, as the screen shows 5
    phone: checkout -> can't, as the cart changed while it waited
    phone: checkout -> bought 5 caviar; shows nothing
    the story is over, so every outage ends and every device looks
    laptop: look -> shows nothing
    phone: look -> shows nothing

    Carts:
      ann: nothing
    Checkouts:
      #1 ann on phone: 5 caviar
    Bought more than once: none
    """
  expect printed.network == "14 sent, 0 lost, 0 repeated, 0 crashes"
}

test "an action that had to wait takes what its own device added meanwhile" with scenarios {
  story = """
    regions east
    open phone as ann in east
    open laptop as ann in east
    phone: add 3 milk
    laptop: look
    laptop: remove 1 milk
    laptop: add 1 eggs
    phone: add 2 tea &
    phone: remove 1 tea &
    phone: checkout
    """
  printed = played(story)
  expect printed.text == """
    phone: look -> shows nothing
    laptop: look -> shows nothing
    phone: add 3 milk -> shows 3 milk
    laptop: look -> shows 3 milk
    laptop: remove 1 milk -> shows 2 milk
    laptop: add 1 eggs -> shows 1 eggs, 2 milk
    phone: add 2 tea -> shows 1 eggs, 2 milk, 2 tea
    phone: remove 1 tea -> shows 1 eggs, 2 milk, 1 tea
    phone: checkout -> bought 2 milk, 1 tea; shows 1 eggs
    the story is over, so every outage ends and every device looks
    phone: look -> shows 1 eggs
    laptop: look -> shows 1 eggs

    Carts:
      ann: 1 eggs
    Checkouts:
      #1 ann on phone: 2 milk, 1 tea
    Bought more than once: none
    """
  expect printed.network == "22 sent, 0 lost, 0 repeated, 0 crashes"
}

test "a checkout behind a sign-in buys the guest's units, and not the shopper's" with scenarios {
  story = """
    regions east
    open phone as ann in east
    phone: add 5 caviar
    open kiosk as guest g in east
    kiosk: add 1 bread
    open tab as guest g in east
    tab: add 2 tea
    tab: sign in as ann &
    tab: checkout
    """
  printed = played(story, "--quiet {calm}")
  expect printed.text == """
    Carts:
      ann: 5 caviar
      guest g: folded into ann's cart
    Checkouts:
      #1 ann on tab: 1 bread, 2 tea
    Bought more than once: none
    """
  expect printed.network == "22 sent, 0 lost, 0 repeated, 0 crashes"
}

test "a device that signed in as one shopper doesn't fold its guest cart in for another"
    with scenarios {
  story = """
    regions east west
    open tab as guest g in east
    tab: add 2 tea
    sync
    cut east west
    tab: sign in as ann
    tab: move to west
    tab: sign in as bob
    open phone as ann in east
    open laptop as bob in west
    phone: checkout
    laptop: checkout
    """
  printed = played(story)
  expect printed.text == """
    tab: look -> shows nothing
    tab: add 2 tea -> shows 2 tea
    regions that can reach each other have caught up
    the link between east and west is cut
    tab: sign in as ann -> shows 2 tea
    tab: move to west -> shows 2 tea
    tab: sign in as bob -> the guest cart was already ann's; shows nothing
    phone: look -> shows 2 tea
    laptop: look -> shows nothing
    phone: checkout -> bought 2 tea; shows nothing
    laptop: checkout -> can't, as the screen shows nothing
    the story is over, so every outage ends and every device looks
    laptop: look -> shows nothing
    tab: look -> shows nothing
    phone: look -> shows nothing

    Carts:
      guest g: folded into ann's cart
      ann: nothing
      bob: nothing
    Checkouts:
      #1 ann on phone: 2 tea
    Bought more than once: none
    """
  expect printed.network == "66 sent, 0 lost, 0 repeated, 0 crashes"
}

test "it does fold it in for the same shopper, in a region that hasn't heard" with scenarios {
  story = """
    regions east west
    open tab as guest g in east
    tab: add 2 tea
    sync
    cut east west
    tab: sign in as ann
    tab: move to west
    tab: sign in as ann
    open laptop as ann in west
    """
  printed = played(story)
  expect printed.text == """
    tab: look -> shows nothing
    tab: add 2 tea -> shows 2 tea
    regions that can reach each other have caught up
    the link between east and west is cut
    tab: sign in as ann -> shows 2 tea
    tab: move to west -> shows 2 tea
    tab: sign in as ann -> shows 2 tea
    laptop: look -> shows 2 tea
    the story is over, so every outage ends and every device looks
    tab: look -> shows 2 tea
    laptop: look -> shows 2 tea

    Carts:
      guest g: folded into ann's cart
      ann: 2 tea
    Checkouts: none
    Bought more than once: none
    """
  expect printed.network == "57 sent, 0 lost, 0 repeated, 0 crashes"
}

// With no units in the guest cart, only the answer to its sign-in tells the device whose that is.
test "a device remembers whose an empty guest cart is" with scenarios {
  first_sign_in = each("tab: sign in as ann", "pad: sign in as ann\ntab: sign in as cy")
  story = """
    regions east west
    cut east west
    open tab as guest g in east
    open pad as guest g in east
    open kiosk as guest g in west
    kiosk: add 2 tea
    {first_sign_in}
    tab: move to west
    tab: sign in as bob
    kiosk: look
    """
  expect played(story).text.contains("""
    tab: sign in as bob -> the guest cart was already ann's; shows nothing
    kiosk: look -> shows 2 tea
    """)
}

test "a region that has heard of a sign-in answers by that, whatever the device heard"
    with scenarios {
  story = """
    regions east west
    cut east west
    open tab as guest g in east
    open kiosk as guest g in west
    kiosk: add 2 tea
    tab: sign in as ann
    kiosk: sign in as bob
    tab: move to west
    tab: sign in as bob
    """
  expect played(story).text
    .contains("tab: sign in as bob -> the guest cart was already bob's; shows 2 tea")
}

test "two devices can fold a guest cart in for two shoppers while regions are apart"
    with scenarios {
  story = """
    regions east west
    open tab as guest g in east
    tab: add 2 tea
    sync
    cut east west
    open kiosk as guest g in west
    tab: sign in as ann
    kiosk: sign in as bob
    open phone as ann in east
    open laptop as bob in west
    phone: checkout
    laptop: checkout
    """
  expect played(story, "--quiet").text == """
    Carts:
      guest g: folded into ann's cart
      ann: nothing
      bob: nothing
    Checkouts:
      #1 ann on phone: 2 tea
      #2 bob on laptop: 2 tea
    Bought more than once:
      2 tea, of the 2 added on tab: #1 bought 2, #2 bought 2
    """
}

test "the earlier sign-in wins, even if it waited for a region that was down" with scenarios {
  story = """
    regions east west
    open tab as guest g in east
    tab: add 2 tea
    sync
    cut east west
    crash east
    tab: sign in as ann
    open kiosk as guest g in west
    kiosk: sign in as bob
    restart east
    sync
    """
  expect played(story, "--quiet").text == """
    Carts:
      guest g: folded into ann's cart
      ann: 2 tea
      bob: nothing
    Checkouts: none
    Bought more than once: none
    """
}

test "a sign-in that's turned down lists no cart" with scenarios {
  story = """
    regions east
    open phone as ann in east
    phone: sign in as bob
    phone: sign in as dee
    show
    open pad as cy in east
    open laptop as bob in east
    """
  printed = played(story)
  expect printed.text == """
    phone: look -> shows nothing
    phone: sign in as bob -> can't, as it wasn't opened as a guest
    phone: sign in as dee -> can't, as it wasn't opened as a guest
    cart of ann
      in east: nothing
      on phone: nothing
    pad: look -> shows nothing
    laptop: look -> shows nothing
    the story is over, so every outage ends and every device looks
    laptop: look -> shows nothing
    pad: look -> shows nothing
    phone: look -> shows nothing

    Carts:
      ann: nothing
      cy: nothing
      bob: nothing
    Checkouts: none
    Bought more than once: none
    """
  expect printed.network == "12 sent, 0 lost, 0 repeated, 0 crashes"
}

test "the transcript says what each step did" with scenarios {
  story = """
    regions east west
    open tab as guest g in east
    tab: checkout
    tab: add 2 tea
    tab: remove 3 tea
    tab: sign in as ann
    tab: sign in as bob
    cut east west
    crash east
    tab: add 1 jam
    heal east west
    restart east
    sync
    crash west
    show
    """
  expect played(story, "--crashes 0").text == """
    tab: look -> shows nothing
    tab: checkout -> can't, as the screen shows nothing
    tab: add 2 tea -> shows 2 tea
    tab: remove 3 tea -> can't, as the screen shows 2
    tab: sign in as ann -> shows 2 tea
    tab: sign in as bob -> the guest cart was already ann's; shows nothing
    the link between east and west is cut
    east is down
    tab is waiting for east, which is down
    the link between east and west is healed
    east is up
    tab: add 1 jam -> shows 1 jam
    regions that can reach each other have caught up
    west is down
    cart of guest g
      in east: folded into ann's cart
      in west: (down)
    cart of ann
      in east: 2 tea
      in west: (down)
    cart of bob
      in east: 1 jam
      in west: (down)
      on tab: 1 jam
    the story is over, so every outage ends and every device looks
    tab: look -> shows 1 jam

    Carts:
      guest g: folded into ann's cart
      ann: 2 tea
      bob: 1 jam
    Checkouts: none
    Bought more than once: none
    """
}

test "a mistake in the story exits with 1, and a wrong option or file with 2" with scenarios {
  with_tool(() => {
    expect run_command("play", input: "regions a\ncrash b")
      == CommandResult { exit_code: 1, stderr: "carts: line 2: there's no such region\n" }
    expect run_command("play missing.txt")
      == CommandResult { exit_code: 2, stderr: "carts: \"missing.txt\": no such file or folder\n" }
    expect run_command("play apart --loss 100").exit_code == 2
  })
}

test "an invented story plays the same way twice" with scenarios {
  with_tool(() => {
    story = run_command("invent --seed 3 --steps 40").stdout
    ran = run_command("play", input: story)
    expect ran.exit_code == 0 and ran == run_command("play", input: story)
    expect run_command("invent --regions 0").exit_code == 2
  })
}

test "the network's counts are all plain numbers" with scenarios {
  story = "regions east\nopen phone as ann in east\n{"phone: look\n".repeat(30)}"
  counts = played(story, "--quiet --crashes 99").network
  numbers = counts.split_text(", ").map(count => count.cut(' ').0.to_int())
  expect numbers is [some(_), some(_), some(_), some(crashes)] and crashes >= 1000
}

test "an order is named by its device, and refused checkouts aren't counted" with scenarios {
  story = """
    regions east
    warehouse east
    open phone as ann in east
    phone: add 2 milk
    open laptop as ann in east
    phone: remove 1 milk
    laptop: checkout
    laptop: checkout
    laptop: add 1 tea
    laptop: checkout
    phone: add 1 jam
    phone: checkout
    """
  expect played(story).text.lines().filter(line => line.contains(": checkout")) == [
    "laptop: checkout -> refused, as the screen was out of date; shows 1 milk",
    "laptop: checkout -> bought 1 milk as laptop/1; shows nothing",
    "laptop: checkout -> bought 1 tea as laptop/2; shows nothing",
    "phone: checkout -> bought 1 jam as phone/1; shows nothing",
  ]
}

test "the last ship sends each unit once, and refunds the rest" with scenarios {
  story = """
    regions east west
    warehouse east
    open phone as ann in east
    phone: add 3 milk
    sync
    open laptop as ann in west
    cut east west
    phone: add 1 bread
    phone: checkout
    laptop: remove 1 milk
    laptop: add 1 tea
    laptop: checkout
    """
  expect played(story, "--quiet {calm}").text == """
    Carts:
      ann: nothing
    Checkouts:
      #1 ann on phone: 1 bread, 3 milk
      #2 ann on laptop: 2 milk, 1 tea
    Bought more than once:
      2 milk, of the 3 added on phone: #1 bought 3, #2 bought 2
    Settled:
      #1 phone/1: shipped 1 bread, 3 milk; refunded nothing
      #2 laptop/1: shipped 1 tea; refunded 2 milk
    """
}

test "ship settles what its region has heard of, unless that's down" with scenarios {
  story = """
    regions east west
    warehouse west
    open phone as ann in east
    phone: add 3 milk
    sync
    open laptop as ann in west
    cut east west
    phone: checkout
    laptop: remove 1 milk
    laptop: checkout
    ship
    crash west
    ship
    restart west
    ship
    heal
    sync
    ship
    sync
    phone: orders
    """
  expect played(story).text == """
    phone: look -> shows nothing
    phone: add 3 milk -> shows 3 milk
    regions that can reach each other have caught up
    laptop: look -> shows 3 milk
    the link between east and west is cut
    phone: checkout -> bought 3 milk as phone/1; shows nothing
    laptop: remove 1 milk -> shows 2 milk
    laptop: checkout -> bought 2 milk as laptop/1; shows nothing
    ship -> settled 1
      laptop/1: shipped 2 milk; refunded nothing
    west is down
    ship -> can't, as west is down
    west is up
    ship -> settled 0
    every link is healed
    regions that can reach each other have caught up
    ship -> settled 1
      phone/1: shipped 1 milk; refunded 2 milk
    regions that can reach each other have caught up
    phone: orders -> lists 2; shows nothing
      phone/1: shipped 1 milk; refunded 2 milk
      laptop/1: shipped 2 milk; refunded nothing
    the story is over, so every outage ends and every device looks
    phone: look -> shows nothing
    laptop: look -> shows nothing
    ship -> settled 0

    Carts:
      ann: nothing
    Checkouts:
      #1 ann on phone: 3 milk
      #2 ann on laptop: 2 milk
    Bought more than once:
      2 milk, of the 3 added on phone: #1 bought 3, #2 bought 2
    Settled:
      #1 phone/1: shipped 1 milk; refunded 2 milk
      #2 laptop/1: shipped 2 milk; refunded nothing
    """
}

test "with no orders, the report says that none were settled" with scenarios {
  expect played("regions east\nwarehouse east", "--quiet").text.ends_with("\nSettled: none")
}

test "a device keeps the orders that it has listed, in a region that hasn't heard of them"
    with scenarios {
  story = """
    regions east west
    warehouse east
    cut east west
    open phone as ann in east
    phone: add 2 milk
    phone: checkout
    ship
    open laptop as ann in east
    laptop: orders
    phone: move to west
    laptop: move to west
    phone: orders
    laptop: orders
    """
  expect played(story).text.contains("""
    laptop: move to west -> shows nothing
    phone: orders -> lists 1; shows nothing
      phone/1: ordered 2 milk
    laptop: orders -> lists 1; shows nothing
      phone/1: shipped 2 milk; refunded nothing
    """)
}

test "a guest's orders follow a sign-in that only the device has heard of" with scenarios {
  story = """
    regions east west
    warehouse east
    cut east west
    open kiosk as guest g in west
    kiosk: add 2 tea
    kiosk: checkout
    open tab as guest g in east
    tab: sign in as ann
    tab: move to west
    tab: orders
    heal
    sync
    kiosk: orders
    """
  expect played(story).text.contains("""
    tab: orders -> lists 1; shows nothing
      kiosk/1: ordered 2 tea
    every link is healed
    regions that can reach each other have caught up
    kiosk: orders -> lists 0; shows nothing
    the story is over
    """)
}

test "a cancelled order is refunded whole, and a later one ships its units" with scenarios {
  story = """
    regions east west
    warehouse east
    open phone as ann in east
    phone: add 2 milk
    sync
    open laptop as ann in west
    cut east west
    phone: checkout
    laptop: checkout
    heal
    sync
    laptop: cancel phone/1
    laptop: orders
    laptop: cancel phone/1
    laptop: cancel phone/1
    sync
    phone: orders
    ship
    phone: cancel laptop/1
    """
  expect played(story).text == """
    phone: look -> shows nothing
    phone: add 2 milk -> shows 2 milk
    regions that can reach each other have caught up
    laptop: look -> shows 2 milk
    the link between east and west is cut
    phone: checkout -> bought 2 milk as phone/1; shows nothing
    laptop: checkout -> bought 2 milk as laptop/1; shows nothing
    every link is healed
    regions that can reach each other have caught up
    laptop: cancel phone/1 -> can't, as it knows no such order
    laptop: orders -> lists 2; shows nothing
      phone/1: ordered 2 milk
      laptop/1: ordered 2 milk
    laptop: cancel phone/1 -> asked to cancel; shows nothing
    laptop: cancel phone/1 -> asked to cancel; shows nothing
    regions that can reach each other have caught up
    phone: orders -> lists 2; shows nothing
      phone/1: cancelling 2 milk
      laptop/1: ordered 2 milk
    ship -> settled 2
      phone/1: shipped nothing; refunded 2 milk
      laptop/1: shipped 2 milk; refunded nothing
    phone: cancel laptop/1 -> already settled; shows nothing
    the story is over, so every outage ends and every device looks
    laptop: look -> shows nothing
    phone: look -> shows nothing
    ship -> settled 0

    Carts:
      ann: nothing
    Checkouts:
      #1 ann on phone: 2 milk
      #2 ann on laptop: 2 milk
    Bought more than once:
      2 milk, of the 2 added on phone: #1 bought 2, #2 bought 2
    Settled:
      #1 phone/1: shipped nothing; refunded 2 milk
      #2 laptop/1: shipped 2 milk; refunded nothing
    """
}

test "a cancel that hadn't reached the warehouse is too late" with scenarios {
  story = """
    regions east west
    warehouse east
    open phone as ann in east
    phone: add 2 milk
    phone: checkout
    sync
    open laptop as ann in west
    cut east west
    ship
    phone: cancel phone/1
    phone: move to west
    phone: orders
    phone: cancel phone/1
    laptop: orders
    laptop: cancel phone/1
    laptop: orders
    phone: orders
    """
  expect played(story).text == """
    phone: look -> shows nothing
    phone: add 2 milk -> shows 2 milk
    phone: checkout -> bought 2 milk as phone/1; shows nothing
    regions that can reach each other have caught up
    laptop: look -> shows nothing
    the link between east and west is cut
    ship -> settled 1
      phone/1: shipped 2 milk; refunded nothing
    phone: cancel phone/1 -> already settled; shows nothing
    phone: move to west -> shows nothing
    phone: orders -> lists 1; shows nothing
      phone/1: shipped 2 milk; refunded nothing
    phone: cancel phone/1 -> already settled; shows nothing
    laptop: orders -> lists 1; shows nothing
      phone/1: ordered 2 milk
    laptop: cancel phone/1 -> asked to cancel; shows nothing
    laptop: orders -> lists 1; shows nothing
      phone/1: cancelling 2 milk
    phone: orders -> lists 1; shows nothing
      phone/1: shipped 2 milk; refunded nothing; cancelled too late
    the story is over, so every outage ends and every device looks
    laptop: look -> shows nothing
    phone: look -> shows nothing
    ship -> settled 0

    Carts:
      ann: nothing
    Checkouts:
      #1 ann on phone: 2 milk
    Bought more than once: none
    Settled:
      #1 phone/1: shipped 2 milk; refunded nothing; cancelled too late
    """
}

test "a region keeps a cancel until its order arrives" with scenarios {
  story = """
    regions east west
    warehouse east
    cut east west
    open phone as ann in west
    phone: add 2 milk
    phone: checkout
    phone: move to east
    phone: cancel phone/1
    crash east
    restart east
    ship
    phone: orders
    open laptop as ann in east
    laptop: orders
    """
  expect played(story).text == """
    the link between east and west is cut
    phone: look -> shows nothing
    phone: add 2 milk -> shows 2 milk
    phone: checkout -> bought 2 milk as phone/1; shows nothing
    phone: move to east -> shows nothing
    phone: cancel phone/1 -> asked to cancel; shows nothing
    east is down
    east is up
    ship -> settled 0
    phone: orders -> lists 1; shows nothing
      phone/1: cancelling 2 milk
    laptop: look -> shows nothing
    laptop: orders -> lists 0; shows nothing
    the story is over, so every outage ends and every device looks
    laptop: look -> shows nothing
    phone: look -> shows nothing
    ship -> settled 1
      phone/1: shipped nothing; refunded 2 milk

    Carts:
      ann: nothing
    Checkouts:
      #1 ann on phone: 2 milk
    Bought more than once: none
    Settled:
      #1 phone/1: shipped nothing; refunded 2 milk
    """
}

test "a guest's orders go to the shopper who gets the guest cart" with scenarios {
  story = """
    regions east
    warehouse east
    open tab as guest g in east
    tab: add 2 tea
    tab: checkout
    tab: orders
    tab: sign in as ann
    open phone as ann in east
    open pad as bob in east
    pad: orders
    pad: cancel tab/1
    phone: orders
    tab: sign in as bob
    tab: cancel tab/1
    tab: orders
    phone: cancel tab/1
    """
  expect played(story).text == """
    tab: look -> shows nothing
    tab: add 2 tea -> shows 2 tea
    tab: checkout -> bought 2 tea as tab/1; shows nothing
    tab: orders -> lists 1; shows nothing
      tab/1: ordered 2 tea
    tab: sign in as ann -> shows nothing
    phone: look -> shows nothing
    pad: look -> shows nothing
    pad: orders -> lists 0; shows nothing
    pad: cancel tab/1 -> can't, as it knows no such order
    phone: orders -> lists 1; shows nothing
      tab/1: ordered 2 tea
    tab: sign in as bob -> the guest cart was already ann's; shows nothing
    tab: cancel tab/1 -> can't, as it knows no such order
    tab: orders -> lists 0; shows nothing
    phone: cancel tab/1 -> asked to cancel; shows nothing
    the story is over, so every outage ends and every device looks
    tab: look -> shows nothing
    phone: look -> shows nothing
    pad: look -> shows nothing
    ship -> settled 1
      tab/1: shipped nothing; refunded 2 tea

    Carts:
      guest g: folded into ann's cart
      ann: nothing
      bob: nothing
    Checkouts:
      #1 guest g on tab: 2 tea
    Bought more than once: none
    Settled:
      #1 tab/1: shipped nothing; refunded 2 tea
    """
}

test "orders and cancels wait their turn" with scenarios {
  story = """
    regions east
    warehouse east
    open phone as ann in east
    phone: add 2 milk
    open laptop as ann in east
    phone: remove 1 milk
    laptop: checkout &
    laptop: cancel laptop/1 &
    laptop: checkout &
    laptop: add 1 tea &
    laptop: checkout &
    laptop: cancel laptop/1 &
    laptop: orders
    """
  expect played(story).text == """
    phone: look -> shows nothing
    phone: add 2 milk -> shows 2 milk
    laptop: look -> shows 2 milk
    phone: remove 1 milk -> shows 1 milk
    laptop: checkout -> refused, as the screen was out of date; shows 1 milk
    laptop: cancel laptop/1 -> can't, as it knows no such order
    laptop: checkout -> bought 1 milk as laptop/1; shows nothing
    laptop: add 1 tea -> shows 1 tea
    laptop: checkout -> bought 1 tea as laptop/2; shows nothing
    laptop: cancel laptop/1 -> asked to cancel; shows nothing
    laptop: orders -> lists 2; shows nothing
      laptop/1: cancelling 1 milk
      laptop/2: ordered 1 tea
    the story is over, so every outage ends and every device looks
    phone: look -> shows nothing
    laptop: look -> shows nothing
    ship -> settled 2
      laptop/1: shipped nothing; refunded 1 milk
      laptop/2: shipped 1 tea; refunded nothing

    Carts:
      ann: nothing
    Checkouts:
      #1 ann on laptop: 1 milk
      #2 ann on laptop: 1 tea
    Bought more than once: none
    Settled:
      #1 laptop/1: shipped nothing; refunded 1 milk
      #2 laptop/2: shipped 1 tea; refunded nothing
    """
}

test "without a warehouse, ship, orders and cancel are mistakes" with scenarios {
  line = each("ship", "phone: orders", "phone: cancel phone/1")
  story = "regions east\nopen phone as ann in east\nphone: add 1 milk\nphone: checkout\n{line}"
  with_tool(() => {
    ran = run_command("play", input: story)
    expect ran.exit_code == 1 and ran.stdout == "" and ran.stderr.contains("warehouse")
  })
}

test "a story that's invented with a warehouse ships, lists and cancels orders" with scenarios {
  with_tool(() => {
    story = run_command("invent --warehouse --steps 300").stdout
    ran = run_command("play", input: story)
    expect ran.exit_code == 0
    for words in ["ship -> settled 1", "-> lists 1", "asked to cancel", "already settled"] {
      expect ran.stdout.contains(words)
    }
  })
}

test "once the warehouse has moved, it ships while its old region is down" with scenarios {
  story = """
    regions east west
    warehouse east
    open phone as ann in west
    phone: add 2 milk
    phone: checkout
    sync
    ship
    sync
    move warehouse to west
    crash east
    phone: add 1 tea
    phone: checkout
    ship
    phone: orders
    """
  expect played(story).text == """
    phone: look -> shows nothing
    phone: add 2 milk -> shows 2 milk
    phone: checkout -> bought 2 milk as phone/1; shows nothing
    regions that can reach each other have caught up
    ship -> settled 1
      phone/1: shipped 2 milk; refunded nothing
    regions that can reach each other have caught up
    move warehouse to west -> moved from east
    east is down
    phone: add 1 tea -> shows 1 tea
    phone: checkout -> bought 1 tea as phone/2; shows nothing
    ship -> settled 1
      phone/2: shipped 1 tea; refunded nothing
    phone: orders -> lists 2; shows nothing
      phone/1: shipped 2 milk; refunded nothing
      phone/2: shipped 1 tea; refunded nothing
    the story is over, so every outage ends and every device looks
    phone: look -> shows nothing
    ship -> settled 0

    Carts:
      ann: nothing
    Checkouts:
      #1 ann on phone: 2 milk
      #2 ann on phone: 1 tea
    Bought more than once: none
    Settled:
      #1 phone/1: shipped 2 milk; refunded nothing
      #2 phone/2: shipped 1 tea; refunded nothing
    """
}

test "a moved warehouse settles only what its new region has heard of" with scenarios {
  story = """
    regions east west
    warehouse east
    open phone as ann in east
    open laptop as bob in west
    sync
    move warehouse to west
    cut east west
    phone: add 2 milk
    phone: checkout
    laptop: add 1 tea
    laptop: checkout
    ship
    phone: orders
    """
  expect played(story).text == """
    phone: look -> shows nothing
    laptop: look -> shows nothing
    regions that can reach each other have caught up
    move warehouse to west -> moved from east
    the link between east and west is cut
    phone: add 2 milk -> shows 2 milk
    phone: checkout -> bought 2 milk as phone/1; shows nothing
    laptop: add 1 tea -> shows 1 tea
    laptop: checkout -> bought 1 tea as laptop/1; shows nothing
    ship -> settled 1
      laptop/1: shipped 1 tea; refunded nothing
    phone: orders -> lists 1; shows nothing
      phone/1: ordered 2 milk
    the story is over, so every outage ends and every device looks
    phone: look -> shows nothing
    laptop: look -> shows nothing
    ship -> settled 1
      phone/1: shipped 2 milk; refunded nothing

    Carts:
      ann: nothing
      bob: nothing
    Checkouts:
      #1 ann on phone: 2 milk
      #2 bob on laptop: 1 tea
    Bought more than once: none
    Settled:
      #1 phone/1: shipped 2 milk; refunded nothing
      #2 laptop/1: shipped 1 tea; refunded nothing
    """
}

test "a move to the present region, or to one that's down, changes nothing" with scenarios {
  story = """
    regions east west
    warehouse east
    open phone as ann in east
    phone: add 3 eggs
    phone: checkout
    sync
    move warehouse to east
    crash west
    move warehouse to west
    ship
    restart west
    sync
    crash east
    move warehouse to east
    ship
    """
  expect played(story).text == """
    phone: look -> shows nothing
    phone: add 3 eggs -> shows 3 eggs
    phone: checkout -> bought 3 eggs as phone/1; shows nothing
    regions that can reach each other have caught up
    move warehouse to east -> already there
    west is down
    move warehouse to west -> can't, as west is down
    ship -> settled 1
      phone/1: shipped 3 eggs; refunded nothing
    west is up
    regions that can reach each other have caught up
    east is down
    move warehouse to east -> already there
    ship -> can't, as east is down
    the story is over, so every outage ends and every device looks
    phone: look -> shows nothing
    ship -> settled 0

    Carts:
      ann: nothing
    Checkouts:
      #1 ann on phone: 3 eggs
    Bought more than once: none
    Settled:
      #1 phone/1: shipped 3 eggs; refunded nothing
    """
}

test "no crash puts the warehouse back" with scenarios {
  story = """
    regions east west
    warehouse east
    open phone as ann in east
    phone: add 1 jam
    phone: checkout
    sync
    move warehouse to west
    crash east
    crash west
    restart east
    ship
    restart west
    move warehouse to west
    crash east
    ship
    """
  expect played(story).text == """
    phone: look -> shows nothing
    phone: add 1 jam -> shows 1 jam
    phone: checkout -> bought 1 jam as phone/1; shows nothing
    regions that can reach each other have caught up
    move warehouse to west -> moved from east
    east is down
    west is down
    east is up
    ship -> can't, as west is down
    west is up
    move warehouse to west -> already there
    east is down
    ship -> settled 1
      phone/1: shipped 1 jam; refunded nothing
    the story is over, so every outage ends and every device looks
    phone: look -> shows nothing
    ship -> settled 0

    Carts:
      ann: nothing
    Checkouts:
      #1 ann on phone: 1 jam
    Bought more than once: none
    Settled:
      #1 phone/1: shipped 1 jam; refunded nothing
    """
}

test "the warehouse can move again and again, and back to where it was" with scenarios {
  story = """
    regions east west north
    warehouse east
    open phone as ann in east
    phone: add 2 milk
    phone: checkout
    phone: add 1 tea
    phone: checkout
    sync
    move warehouse to west
    phone: cancel phone/1
    sync
    move warehouse to north
    ship
    sync
    move warehouse to east
    crash west
    crash north
    phone: cancel phone/2
    phone: add 4 eggs
    phone: checkout
    ship
    """
  expect played(story).text == """
    phone: look -> shows nothing
    phone: add 2 milk -> shows 2 milk
    phone: checkout -> bought 2 milk as phone/1; shows nothing
    phone: add 1 tea -> shows 1 tea
    phone: checkout -> bought 1 tea as phone/2; shows nothing
    regions that can reach each other have caught up
    move warehouse to west -> moved from east
    phone: cancel phone/1 -> asked to cancel; shows nothing
    regions that can reach each other have caught up
    move warehouse to north -> moved from west
    ship -> settled 2
      phone/1: shipped nothing; refunded 2 milk
      phone/2: shipped 1 tea; refunded nothing
    regions that can reach each other have caught up
    move warehouse to east -> moved from north
    west is down
    north is down
    phone: cancel phone/2 -> already settled; shows nothing
    phone: add 4 eggs -> shows 4 eggs
    phone: checkout -> bought 4 eggs as phone/3; shows nothing
    ship -> settled 1
      phone/3: shipped 4 eggs; refunded nothing
    the story is over, so every outage ends and every device looks
    phone: look -> shows nothing
    ship -> settled 0

    Carts:
      ann: nothing
    Checkouts:
      #1 ann on phone: 2 milk
      #2 ann on phone: 1 tea
      #3 ann on phone: 4 eggs
    Bought more than once: none
    Settled:
      #1 phone/1: shipped nothing; refunded 2 milk
      #2 phone/2: shipped 1 tea; refunded nothing
      #3 phone/3: shipped 4 eggs; refunded nothing
    """
}

test "a move with no warehouse, or to no region, is a mistake" with scenarios {
  (lines, word) = each(
    ("move warehouse to west", "warehouse"),
    ("warehouse east\nmove warehouse to north", "region"),
  )
  with_tool(() => {
    ran = run_command("play", input: "regions east west\n{lines}\n")
    expect ran.exit_code == 1 and ran.stdout == "" and ran.stderr.contains(word)
  })
}

test "the warehouse stays with a region that may have shipped what the other hasn't heard of" (
  seed: Int,
) with scenarios {
  story = """
    regions east west
    warehouse east
    open phone as ann in east
    phone: add 2 milk
    sync
    open laptop as ann in west
    cut east west
    phone: checkout
    laptop: checkout
    ship
    move warehouse to west
    crash east
    heal
    move warehouse to west
    ship
    restart east
    move warehouse to west
    crash east
    ship
    """
  printed = played(story, "--seed={seed} --loss 50 --repeats 50 --crashes 20").text
  told = printed.lines().filter(line => line.starts_with("move") or line.contains("ship"))
  expect told.join("\n") == """
    ship -> settled 1
      phone/1: shipped 2 milk; refunded nothing
    move warehouse to west -> can't, as east can't reach west
    move warehouse to west -> can't, as east is down
    ship -> can't, as east is down
    move warehouse to west -> moved from east
    ship -> settled 1
      laptop/1: shipped nothing; refunded 2 milk
    ship -> settled 0
      #1 phone/1: shipped 2 milk; refunded nothing
      #2 laptop/1: shipped nothing; refunded 2 milk
    """
}

test "a cancel that the old region answers during a move is in time" (seed: Int) with scenarios {
  story = """
    regions east west
    warehouse east
    open phone as ann in east
    phone: add 2 milk
    phone: checkout
    phone: cancel phone/1 &
    move warehouse to west
    cut east west
    ship
    """
  printed = played(story, "--seed={seed} --loss 30").text
  expect printed.contains("moved from east")
  if printed.cut_text("moved from east").0.contains("asked to cancel") {
    expect printed.contains("#1 phone/1: shipped nothing; refunded 2 milk")
  }
}

test "what was bought from a folded guest cart stays gone on a device that opens it"
    with scenarios {
  story = """
    regions east west
    open pc as guest g in east
    pc: add 2 milk
    sync
    cut east west
    pc: checkout
    pc: sign in as ann
    open tab as guest g in east
    tab: move to west
    tab: sign in as ann
    tab: checkout
    """
  expect played(story).text == """
    pc: look -> shows nothing
    pc: add 2 milk -> shows 2 milk
    regions that can reach each other have caught up
    the link between east and west is cut
    pc: checkout -> bought 2 milk; shows nothing
    pc: sign in as ann -> shows nothing
    tab: look -> shows nothing
    tab: move to west -> shows nothing
    tab: sign in as ann -> shows nothing
    tab: checkout -> can't, as the screen shows nothing
    the story is over, so every outage ends and every device looks
    pc: look -> shows nothing
    tab: look -> shows nothing

    Carts:
      guest g: folded into ann's cart
      ann: nothing
    Checkouts:
      #1 guest g on pc: 2 milk
    Bought more than once: none
    """
}

test "so does what was removed, and the rest of its addition is still there" with scenarios {
  story = """
    regions east west
    warehouse east
    open pc as guest g in east
    pc: add 3 milk
    sync
    cut east west
    pc: remove 2 milk
    pc: sign in as ann
    open tab as guest g in east
    tab: move to west
    tab: sign in as ann
    tab: checkout
    """
  expect played(story).text == """
    pc: look -> shows nothing
    pc: add 3 milk -> shows 3 milk
    regions that can reach each other have caught up
    the link between east and west is cut
    pc: remove 2 milk -> shows 1 milk
    pc: sign in as ann -> shows 1 milk
    tab: look -> shows nothing
    tab: move to west -> shows nothing
    tab: sign in as ann -> shows 1 milk
    tab: checkout -> bought 1 milk as tab/1; shows nothing
    the story is over, so every outage ends and every device looks
    tab: look -> shows nothing
    pc: look -> shows nothing
    ship -> settled 1
      tab/1: shipped 1 milk; refunded nothing

    Carts:
      guest g: folded into ann's cart
      ann: nothing
    Checkouts:
      #1 ann on tab: 1 milk
    Bought more than once: none
    Settled:
      #1 tab/1: shipped 1 milk; refunded nothing
    """
}

test "they stay gone if the device has left the guest cart for another shopper's" with scenarios {
  story = """
    regions east west
    open tab as guest g in east
    open pc as guest g in east
    pc: add 2 milk
    pc: sign in as ann
    sync
    cut east west
    pc: checkout
    tab: sign in as bob
    tab: move to west
    tab: sign in as ann
    tab: checkout
    """
  expect played(story, "--quiet").text == """
    Carts:
      guest g: folded into ann's cart
      ann: nothing
      bob: nothing
    Checkouts:
      #1 ann on pc: 2 milk
    Bought more than once: none
    """
}

test "what a shopper bought stays gone after they lose the guest cart" with scenarios {
  story = """
    regions east west north
    cut north east
    cut north west
    open tab as guest g in north
    tab: sign in as ann
    open pc as guest g in east
    pc: add 2 milk
    pc: sign in as bob
    sync
    cut east west
    pc: checkout
    heal north east
    sync
    open phone as bob in east
    phone: move to west
    phone: checkout
    """
  expect played(story).text == """
    the link between north and east is cut
    the link between north and west is cut
    tab: look -> shows nothing
    tab: sign in as ann -> shows nothing
    pc: look -> shows nothing
    pc: add 2 milk -> shows 2 milk
    pc: sign in as bob -> shows 2 milk
    regions that can reach each other have caught up
    the link between east and west is cut
    pc: checkout -> bought 2 milk; shows nothing
    the link between north and east is healed
    regions that can reach each other have caught up
    phone: look -> shows nothing
    phone: move to west -> shows nothing
    phone: checkout -> can't, as the screen shows nothing
    the story is over, so every outage ends and every device looks
    pc: look -> shows nothing
    phone: look -> shows nothing
    tab: look -> shows nothing

    Carts:
      guest g: folded into ann's cart
      ann: nothing
      bob: nothing
    Checkouts:
      #1 bob on pc: 2 milk
    Bought more than once: none
    """
}

test "so does what they removed, and the rest is the other shopper's" with scenarios {
  story = """
    regions east west north
    warehouse east
    cut north east
    cut north west
    open tab as guest g in north
    tab: sign in as ann
    open pc as guest g in east
    pc: add 2 milk
    pc: add 1 tea
    pc: sign in as bob
    sync
    cut east west
    pc: remove 2 milk
    heal north east
    sync
    open phone as bob in east
    phone: move to west
    phone: checkout
    """
  expect played(story).text == """
    the link between north and east is cut
    the link between north and west is cut
    tab: look -> shows nothing
    tab: sign in as ann -> shows nothing
    pc: look -> shows nothing
    pc: add 2 milk -> shows 2 milk
    pc: add 1 tea -> shows 2 milk, 1 tea
    pc: sign in as bob -> shows 2 milk, 1 tea
    regions that can reach each other have caught up
    the link between east and west is cut
    pc: remove 2 milk -> shows 1 tea
    the link between north and east is healed
    regions that can reach each other have caught up
    phone: look -> shows nothing
    phone: move to west -> shows nothing
    phone: checkout -> can't, as the screen shows nothing
    the story is over, so every outage ends and every device looks
    tab: look -> shows 1 tea
    phone: look -> shows nothing
    pc: look -> shows nothing
    ship -> settled 0

    Carts:
      guest g: folded into ann's cart
      ann: 1 tea
      bob: nothing
    Checkouts: none
    Bought more than once: none
    Settled: none
    """
}

test "only an even earlier sign-in brings back what's left of a lost guest cart" with scenarios {
  story = """
    regions east west north south
    open pc as guest g in east
    pc: add 3 milk
    sync
    open kiosk as guest g in south
    open tab as guest g in north
    cut south east
    cut south west
    cut south north
    cut north east
    cut north west
    cut east west
    kiosk: sign in as bob
    tab: sign in as ann
    open pad as guest g in west
    pad: sign in as bob
    heal north east
    sync
    pc: sign in as ann
    pc: remove 2 milk
    heal north west
    sync
    open phone as bob in east
    phone: move to south
    """
  told = played(story).text.lines().filter(line => line.starts_with("phone: "))
  expect told[..2] == ["phone: look -> shows nothing", "phone: move to south -> shows 1 milk"]
}

test "what a shopper took stays gone even if that region hasn't heard of their sign-in"
    with scenarios {
  story = """
    regions east west
    open pc as guest g in west
    pc: add 2 milk
    cut east west
    pc: sign in as bob
    pc: move to east
    pc: {each("checkout", "remove 2 milk")}
    open phone as bob in east
    phone: move to west
    """
  expect played(story).text.contains("phone: move to west -> shows nothing")
}

test "a shopper can't cancel an order that their region knows is another's" with scenarios {
  story = """
    regions east west
    warehouse east
    open pc as guest g in east
    pc: add 2 milk
    pc: checkout
    sync
    cut east west
    pc: sign in as ann
    open tab as guest g in west
    tab: sign in as bob
    tab: orders
    heal
    sync
    tab: cancel pc/1
    tab: cancel pc/1
    sync
    pc: orders
    """
  expect played(story).text == """
    pc: look -> shows nothing
    pc: add 2 milk -> shows 2 milk
    pc: checkout -> bought 2 milk as pc/1; shows nothing
    regions that can reach each other have caught up
    the link between east and west is cut
    pc: sign in as ann -> shows nothing
    tab: look -> shows nothing
    tab: sign in as bob -> shows nothing
    tab: orders -> lists 1; shows nothing
      pc/1: ordered 2 milk
    every link is healed
    regions that can reach each other have caught up
    tab: cancel pc/1 -> the order is ann's; shows nothing
    tab: cancel pc/1 -> can't, as it knows no such order
    regions that can reach each other have caught up
    pc: orders -> lists 1; shows nothing
      pc/1: ordered 2 milk
    the story is over, so every outage ends and every device looks
    pc: look -> shows nothing
    tab: look -> shows nothing
    ship -> settled 1
      pc/1: shipped 2 milk; refunded nothing

    Carts:
      guest g: folded into ann's cart
      ann: nothing
      bob: nothing
    Checkouts:
      #1 guest g on pc: 2 milk
    Bought more than once: none
    Settled:
      #1 pc/1: shipped 2 milk; refunded nothing
    """
}

test "a device that's still on the guest cart cancels its order, whoever has that now"
    with scenarios {
  story = """
    regions east
    warehouse east
    open pc as guest g in east
    pc: add 2 milk
    pc: checkout
    open tab as guest g in east
    tab: sign in as ann
    pc: cancel pc/1
    """
  expect played(story, "--quiet").text.ends_with("#1 pc/1: shipped nothing; refunded 2 milk")
}

test "the sign-in that was sent first wins, whatever its device is called" with scenarios {
  story = """
    regions east west
    open phone as guest g in east
    phone: add 2 milk
    sync
    open laptop as guest g in west
    cut east west
    crash east
    phone: sign in as ann
    sync
    laptop: sign in as bob
    restart east
    sync
    """
  expect played(story).text == """
    phone: look -> shows nothing
    phone: add 2 milk -> shows 2 milk
    regions that can reach each other have caught up
    laptop: look -> shows 2 milk
    the link between east and west is cut
    east is down
    phone is waiting for east, which is down
    regions that can reach each other have caught up
    laptop: sign in as bob -> shows 2 milk
    east is up
    phone: sign in as ann -> shows 2 milk
    regions that can reach each other have caught up
    the story is over, so every outage ends and every device looks
    laptop: look -> shows nothing
    phone: look -> shows 2 milk

    Carts:
      guest g: folded into ann's cart
      ann: 2 milk
      bob: nothing
    Checkouts: none
    Bought more than once: none
    """
}

test "the order that was sent first ships, even with &" with scenarios {
  story = """
    regions east west
    warehouse east
    open phone as ann in east
    phone: add 2 milk
    sync
    open laptop as ann in west
    cut east west
    phone: checkout &
    laptop: checkout
    """
  expect played(story, "--quiet {calm}").text == """
    Carts:
      ann: nothing
    Checkouts:
      #1 ann on phone: 2 milk
      #2 ann on laptop: 2 milk
    Bought more than once:
      2 milk, of the 2 added on phone: #1 bought 2, #2 bought 2
    Settled:
      #1 phone/1: shipped 2 milk; refunded nothing
      #2 laptop/1: shipped nothing; refunded 2 milk
    """
}

test "a slip in an item's name is a mistake in the story" with scenarios {
  slip = each("add 1 tea, 2 milk", "add 1 milk&", "remove 1 tea, 2 milk", "remove 1 milk & &")
  story = """
    regions east
    open phone as ann in east
    phone: add 1 salt & pepper
    phone: add 1 M&Ms &
    phone: {slip}
    """
  with_tool(() => {
    expect run_command("play --loss 0 --repeats 0 --crashes 0", input: story) == CommandResult {
      exit_code: 1,
      stderr: "carts: line 5: an item's name can't have a comma or end in &\n",
    }
  })
}

test "signing in at a region that's behind can sell the shopper's bought units again, with a flag"
    with scenarios {
  story = """
    regions east west
    open pc as ann in east
    pc: add 2 milk
    sync
    cut east west
    pc: checkout
    open tab as guest g in east
    tab: move to west
    tab: sign in as ann
    tab: checkout
    """
  printed = played(story)
  expect printed.text == """
    pc: look -> shows nothing
    pc: add 2 milk -> shows 2 milk
    regions that can reach each other have caught up
    the link between east and west is cut
    pc: checkout -> bought 2 milk; shows nothing
    tab: look -> shows nothing
    tab: move to west -> shows nothing
    tab: sign in as ann -> shows 2 milk
    tab: checkout -> bought 2 milk; shows nothing
    the story is over, so every outage ends and every device looks
    pc: look -> shows nothing
    tab: look -> shows nothing

    Carts:
      ann: nothing
      guest g: folded into ann's cart
    Checkouts:
      #1 ann on pc: 2 milk
      #2 ann on tab: 2 milk
    Bought more than once:
      2 milk, of the 2 added on pc: #1 bought 2, #2 bought 2
    """
  expect printed.network == "62 sent, 0 lost, 0 repeated, 0 crashes"
}

test "what a shopper removed in a region that's behind stays gone on their other device"
    with scenarios {
  story = """
    regions east west
    open pc as guest g in west
    pc: add 3 milk
    cut east west
    pc: sign in as bob
    pc: move to east
    pc: remove 2 milk
    open phone as bob in east
    phone: move to west
    """
  printed = played(story)
  expect printed.text == """
    pc: look -> shows nothing
    pc: add 3 milk -> shows 3 milk
    the link between east and west is cut
    pc: sign in as bob -> shows 3 milk
    pc: move to east -> shows 3 milk
    pc: remove 2 milk -> shows 1 milk
    phone: look -> shows nothing
    phone: move to west -> shows 1 milk
    the story is over, so every outage ends and every device looks
    pc: look -> shows 1 milk
    phone: look -> shows 1 milk

    Carts:
      guest g: folded into bob's cart
      bob: 1 milk
    Checkouts: none
    Bought more than once: none
    """
  expect printed.network == "49 sent, 0 lost, 0 repeated, 0 crashes"
}

test "what one shopper removed from a guest cart stays gone when another wins it" with scenarios {
  story = """
    regions east west north
    open pc as guest g in east
    pc: add 3 milk
    sync
    cut east west
    cut east north
    cut west north
    open kiosk as guest g in north
    kiosk: sign in as bob
    pc: sign in as ann
    pc: remove 2 milk
    open pad as guest g in west
    pad: sign in as bob
    heal east west
    sync
    open phone as bob in east
    phone: move to north
    """
  printed = played(story)
  expect printed.text == """
    pc: look -> shows nothing
    pc: add 3 milk -> shows 3 milk
    regions that can reach each other have caught up
    the link between east and west is cut
    the link between east and north is cut
    the link between west and north is cut
    kiosk: look -> shows 3 milk
    kiosk: sign in as bob -> shows 3 milk
    pc: sign in as ann -> shows 3 milk
    pc: remove 2 milk -> shows 1 milk
    pad: look -> shows 3 milk
    pad: sign in as bob -> shows 3 milk
    the link between east and west is healed
    regions that can reach each other have caught up
    phone: look -> shows nothing
    phone: move to north -> shows 1 milk
    the story is over, so every outage ends and every device looks
    pad: look -> shows 1 milk
    kiosk: look -> shows 1 milk
    pc: look -> shows nothing
    phone: look -> shows 1 milk

    Carts:
      guest g: folded into bob's cart
      bob: 1 milk
      ann: nothing
    Checkouts: none
    Bought more than once: none
    """
  expect printed.network == "190 sent, 0 lost, 0 repeated, 0 crashes"
}

test "a device that has heard that it lost the guest cart knows none of that cart's orders"
    with scenarios {
  story = """
    regions east west
    warehouse east
    open pc as guest g in east
    pc: add 2 milk
    pc: checkout
    sync
    cut east west
    open laptop as guest g in east
    laptop: sign in as ann
    open tab as guest g in west
    tab: sign in as bob
    tab: orders
    heal
    sync
    tab: look
    tab: cancel pc/1
    pc: cancel pc/1
    laptop: orders
    """
  printed = played(story)
  expect printed.text == """
    pc: look -> shows nothing
    pc: add 2 milk -> shows 2 milk
    pc: checkout -> bought 2 milk as pc/1; shows nothing
    regions that can reach each other have caught up
    the link between east and west is cut
    laptop: look -> shows nothing
    laptop: sign in as ann -> shows nothing
    tab: look -> shows nothing
    tab: sign in as bob -> shows nothing
    tab: orders -> lists 1; shows nothing
      pc/1: ordered 2 milk
    every link is healed
    regions that can reach each other have caught up
    tab: look -> shows nothing
    tab: cancel pc/1 -> can't, as it knows no such order
    pc: cancel pc/1 -> asked to cancel; shows nothing
    laptop: orders -> lists 1; shows nothing
      pc/1: cancelling 2 milk
    the story is over, so every outage ends and every device looks
    tab: look -> shows nothing
    laptop: look -> shows nothing
    pc: look -> shows nothing
    ship -> settled 1
      pc/1: shipped nothing; refunded 2 milk

    Carts:
      guest g: folded into ann's cart
      ann: nothing
      bob: nothing
    Checkouts:
      #1 guest g on pc: 2 milk
    Bought more than once: none
    Settled:
      #1 pc/1: shipped nothing; refunded 2 milk
    """
  expect printed.network == "92 sent, 0 lost, 0 repeated, 0 crashes"
}

test "show lists each region's carts, before and after a move of the warehouse brings them together"
    with scenarios {
  story = """
    regions east west north
    warehouse east
    open tab as guest g in east
    tab: add 2 tea
    sync
    cut east west
    crash north
    tab: sign in as ann
    move warehouse to west
    show
    restart north
    move warehouse to west
    show
    """
  printed = played(story)
  expect printed.text == """
    tab: look -> shows nothing
    tab: add 2 tea -> shows 2 tea
    regions that can reach each other have caught up
    the link between east and west is cut
    north is down
    tab: sign in as ann -> shows 2 tea
    move warehouse to west -> can't, as east can't reach west
    cart of guest g
      in east: folded into ann's cart
      in west: 2 tea
      in north: (down)
    cart of ann
      in east: 2 tea
      in west: nothing
      in north: (down)
      on tab: 2 tea
    north is up
    move warehouse to west -> moved from east
    cart of guest g
      in east: folded into ann's cart
      in west: folded into ann's cart
      in north: folded into ann's cart
    cart of ann
      in east: 2 tea
      in west: 2 tea
      in north: 2 tea
      on tab: 2 tea
    the story is over, so every outage ends and every device looks
    tab: look -> shows 2 tea
    ship -> settled 0

    Carts:
      guest g: folded into ann's cart
      ann: 2 tea
    Checkouts: none
    Bought more than once: none
    Settled: none
    """
  expect printed.network == "100 sent, 0 lost, 0 repeated, 1 crash"
}

test "a seed decides every loss, repeat and crash" with scenarios {
  story = """
    regions east west
    open phone as ann in east
    phone: add 3 milk
    sync
    open laptop as ann in west
    cut east west
    phone: add 12 eggs
    phone: remove 1 milk
    laptop: remove 1 milk
    heal
    sync
    laptop: look
    laptop: checkout
    """
  with_tool(() => {
    scenarios.write_file("story.txt", story)
    ran = run_command("play story.txt --seed 5 --loss 40 --repeats 40 --crashes 30")
    expect ran.exit_code == 0 and ran.stderr == ""
    expect ran.stdout == """
      east crashed before it could reply
      phone: look -> shows nothing
      phone: add 3 milk -> shows 3 milk
      regions that can reach each other have caught up
      laptop: look -> shows 3 milk
      the link between east and west is cut
      east crashed before it could reply
      phone: add 12 eggs -> shows 12 eggs, 3 milk
      phone: remove 1 milk -> shows 12 eggs, 2 milk
      laptop: remove 1 milk -> shows 2 milk
      every link is healed
      regions that can reach each other have caught up
      laptop: look -> shows 12 eggs, 2 milk
      west crashed before it could reply
      laptop: checkout -> bought 12 eggs, 2 milk; shows nothing
      the story is over, so every outage ends and every device looks
      west crashed before it could reply
      phone: look -> shows nothing
      laptop: look -> shows nothing

      Carts:
        ann: nothing
      Checkouts:
        #1 ann on laptop: 12 eggs, 2 milk
      Bought more than once: none
      Network: 280 sent, 136 lost, 61 repeated, 4 crashes

      """
  })
}

test "a seed decides every line of an invented story" with scenarios {
  with_tool(() => {
    ran = run_command("invent --warehouse --regions 2 --shoppers 1 --steps 14 --seed 3")
    expect ran.exit_code == 0 and ran.stderr == ""
    expect ran.stdout == """
      regions east west
      warehouse west
      open ann-phone as ann in west
      open ann-laptop as ann in east
      ann-phone: checkout
      open kiosk1 as ann in west
      kiosk1: add 1 tea &
      kiosk1: checkout &
      kiosk1: move to east
      kiosk1: cancel kiosk1/1
      ann-phone: look
      ann-phone: add 3 eggs
      ann-laptop: orders
      ann-phone: orders
      ann-phone: add 2 tea
      sync
      ann-phone: remove 1 bread
      ann-laptop: add 1 eggs &
      ann-phone: look &
      ann-phone: add 3 tea
      ann-phone: add 2 tea
      ann-laptop: remove 1 eggs

      """
  })
}
