// These tests run the real main on a simulated machine. They cover the command's options, output
// and mistakes. Those in end_to_end/ use `played` to try the rules, a topic to a file.
import server/scenarios { CommandResult, run_command }

const apart: [u8] = embed "../stories/apart.txt"
const twice: [u8] = embed "../stories/twice.txt"
const guest: [u8] = embed "../stories/guest.txt"

fn with_tool(scene: fn()) {
  scenarios.run(
    main,
    autostart: false,
    files: [("apart", apart), ("twice", twice), ("guest", guest)],
    scene,
  )
}

pub const calm = "--loss 0 --repeats 0 --crashes 0"

// All that `play` printed. The last line's counts are kept apart, since few tests are about them.
pub data Printed { text: Text, network: Text }

// Plays a story that has no mistakes, by default on a network with no faults.
pub fn played(story: Str, options: Str = calm) -> Printed {
  var stdout = ""
  with_tool(() => {
    ran = run_command("play {options}", input: story)
    expect ran.exit_code == 0 and ran.stderr == ""
    stdout = ran.stdout
  })

  (text, network) = stdout.trim_suffix("\n").cut_text("\nNetwork: ")
  Printed { text, network: network else panic("the report ends with the network") }
}

test "the sample stories end the same way whatever the network does" (seed: Int) with scenarios {
  faults = "--seed={seed} --loss 50 --repeats 50 --crashes 20"
  expect played("", "apart --quiet {faults}").text == """
    Carts:
      ann: 12 eggs
    Checkouts:
      #1 ann on laptop: 2 milk
    Bought more than once: none
    """
  expect played("", "twice --quiet {faults}").text == """
    Carts:
      ann: nothing
    Checkouts:
      #1 ann on phone: 1 bread, 3 milk
      #2 ann on laptop: 2 milk
    Bought more than once:
      2 milk, of the 3 added on phone: #1 bought 3, #2 bought 2
    """
  expect played("", "guest --quiet {faults}").text == """
    Carts:
      guest visitor: folded into ann's cart
      ann: 1 honey, 1 lemon
    Checkouts:
      #1 ann on phone: 2 tea
    Bought more than once: none
    """
}

test "the transcript says what each step did" with scenarios {
  story = """
    regions east west
    open tab as guest g in east
    tab: checkout
    tab: add 2 tea
    tab: remove 3 tea
    tab: sign in as ann
    tab: sign in as bob
    cut east west
    crash east
    tab: add 1 jam
    heal east west
    restart east
    sync
    crash west
    show
    """
  expect played(story, "--crashes 0").text == """
    tab: look -> shows nothing
    tab: checkout -> can't, as the screen shows nothing
    tab: add 2 tea -> shows 2 tea
    tab: remove 3 tea -> can't, as the screen shows 2
    tab: sign in as ann -> shows 2 tea
    tab: sign in as bob -> the guest cart was already ann's; shows nothing
    the link between east and west is cut
    east is down
    tab is waiting for east, which is down
    the link between east and west is healed
    east is up
    tab: add 1 jam -> shows 1 jam
    regions that can reach each other have caught up
    west is down
    cart of guest g
      in east: folded into ann's cart
      in west: (down)
    cart of ann
      in east: 2 tea
      in west: (down)
    cart of bob
      in east: 1 jam
      in west: (down)
      on tab: 1 jam
    the story is over, so every outage ends and every device looks
    tab: look -> shows 1 jam

    Carts:
      guest g: folded into ann's cart
      ann: 2 tea
      bob: 1 jam
    Checkouts: none
    Bought more than once: none
    """
}

test "a seed decides every loss, repeat and crash" with scenarios {
  story = """
    regions east west
    open phone as ann in east
    phone: add 3 milk
    sync
    open laptop as ann in west
    cut east west
    phone: add 12 eggs
    phone: remove 1 milk
    laptop: remove 1 milk
    heal
    sync
    laptop: look
    laptop: checkout
    """
  with_tool(() => {
    scenarios.write_file("story.txt", story)
    ran = run_command("play story.txt --seed 5 --loss 40 --repeats 40 --crashes 30")
    expect ran.exit_code == 0 and ran.stderr == ""
    expect ran.stdout == """
      east crashed before it could reply
      phone: look -> shows nothing
      phone: add 3 milk -> shows 3 milk
      regions that can reach each other have caught up
      laptop: look -> shows 3 milk
      the link between east and west is cut
      east crashed before it could reply
      phone: add 12 eggs -> shows 12 eggs, 3 milk
      phone: remove 1 milk -> shows 12 eggs, 2 milk
      laptop: remove 1 milk -> shows 2 milk
      every link is healed
      regions that can reach each other have caught up
      laptop: look -> shows 12 eggs, 2 milk
      west crashed before it could reply
      laptop: checkout -> bought 12 eggs, 2 milk; shows nothing
      the story is over, so every outage ends and every device looks
      west crashed before it could reply
      phone: look -> shows nothing
      laptop: look -> shows nothing

      Carts:
        ann: nothing
      Checkouts:
        #1 ann on laptop: 12 eggs, 2 milk
      Bought more than once: none
      Network: 280 sent, 136 lost, 61 repeated, 4 crashes

      """
  })
}

test "the network's counts are all plain numbers" with scenarios {
  story = "regions east\nopen phone as ann in east\n{"phone: look\n".repeat(30)}"
  counts = played(story, "--quiet --crashes 99").network
  numbers = counts.split_text(", ").map(count => count.cut(' ').0.to_int())
  expect numbers is [some(_), some(_), some(_), some(crashes)] and crashes >= 1000
}

test "a mistake in the story exits with 1, and a wrong option or file with 2" with scenarios {
  with_tool(() => {
    expect run_command("play", input: "regions a\ncrash b")
      == CommandResult { exit_code: 1, stderr: "carts: line 2: there's no such region\n" }
    expect run_command("play missing.txt")
      == CommandResult { exit_code: 2, stderr: "carts: \"missing.txt\": no such file or folder\n" }
    expect run_command("play apart --loss 100").exit_code == 2
  })
}

test "a slip in an item's name is a mistake in the story" with scenarios {
  slip = each("add 1 tea, 2 milk", "add 1 milk&", "remove 1 tea, 2 milk", "remove 1 milk & &")
  story = """
    regions east
    open phone as ann in east
    phone: add 1 salt & pepper
    phone: add 1 M&Ms &
    phone: {slip}
    """
  with_tool(() => {
    expect run_command("play --loss 0 --repeats 0 --crashes 0", input: story) == CommandResult {
      exit_code: 1,
      stderr: "carts: line 5: an item's name can't have a comma or end in &\n",
    }
  })
}

test "without a warehouse, ship, orders and cancel are mistakes" with scenarios {
  line = each("ship", "phone: orders", "phone: cancel phone/1")
  story = "regions east\nopen phone as ann in east\nphone: add 1 milk\nphone: checkout\n{line}"
  with_tool(() => {
    ran = run_command("play", input: story)
    expect ran.exit_code == 1 and ran.stdout == "" and ran.stderr.contains("warehouse")
  })
}

test "a move with no warehouse, or to no region, is a mistake" with scenarios {
  (lines, word) = each(
    ("move warehouse to west", "warehouse"),
    ("warehouse east\nmove warehouse to north", "region"),
  )
  with_tool(() => {
    ran = run_command("play", input: "regions east west\n{lines}\n")
    expect ran.exit_code == 1 and ran.stdout == "" and ran.stderr.contains(word)
  })
}

test "an invented story plays the same way twice" with scenarios {
  with_tool(() => {
    story = run_command("invent --seed 3 --steps 40").stdout
    ran = run_command("play", input: story)
    expect ran.exit_code == 0 and ran == run_command("play", input: story)
    expect run_command("invent --regions 0").exit_code == 2
  })
}

test "a seed decides every line of an invented story" with scenarios {
  with_tool(() => {
    ran = run_command("invent --warehouse --regions 2 --shoppers 1 --steps 14 --seed 3")
    expect ran.exit_code == 0 and ran.stderr == ""
    expect ran.stdout == """
      regions east west
      warehouse west
      open ann-phone as ann in west
      open ann-laptop as ann in east
      ann-phone: checkout
      open kiosk1 as ann in west
      kiosk1: add 1 tea &
      kiosk1: checkout &
      kiosk1: move to east
      kiosk1: cancel kiosk1/1
      ann-phone: look
      ann-phone: add 3 eggs
      ann-laptop: orders
      ann-phone: orders
      ann-phone: add 2 tea
      sync
      ann-phone: remove 1 bread
      ann-laptop: add 1 eggs &
      ann-phone: look &
      ann-phone: add 3 tea
      ann-phone: add 2 tea
      ann-laptop: remove 1 eggs

      """
  })
}

test "a story that's invented with a warehouse ships, lists and cancels orders" with scenarios {
  with_tool(() => {
    story = run_command("invent --warehouse --steps 300").stdout
    ran = run_command("play", input: story)
    expect ran.exit_code == 0
    for words in ["ship -> settled 1", "-> lists 1", "asked to cancel", "already settled"] {
      expect ran.stdout.contains(words)
    }
  })
}

const readme: [u8] = embed "../README.md"

// Whether README.md has this text as an indented block.
fn readme_shows(text: Str) -> Bool {
  block = text.lines().map(line => if line.is_empty() { "" } else { "    {line}" }).join("\n")
  readme.contains("\n\n{block}\n\n")
}

test "the story in README.md runs as shown" with scenarios {
  expect readme_shows(twice.utf8() else panic("a story is text"))
  with_tool(() => { expect readme_shows(run_command("play twice").stdout) })
}
