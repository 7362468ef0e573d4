// Draws stories for the audit, which reach cases that those from `invent` seldom do.
import random { Rng }

const regions: List<Text> = ["east", "west", "north"]
const links: List<Text> = ["east west", "west north", "north east"]

fn pick(edit rng: Rng, words: [Text]) -> Text { words[rng.below(words.size)] }

// A few devices share one guest cart and two shoppers, and a third shopper has no device. They
// seldom wait for an answer, and any may move or sign in at any time, unlike in invented stories.
data Restless { rng: Rng, lines: List<Text> }

// The device whose round it is, and how its lines end.
data Actor { device: Text, ending: Text }

const rounds = 60

fn Restless.new(seed: Int, heading: Str) -> Restless {
  var rng = random.new(seed)
  var lines: List<Text> = [
    heading,
    "open phone as ann in east",
    "open laptop as bob in west",
    "open tab as guest g in east",
    "open pad as guest g in west",
    "open kiosk as guest g in north",
  ]

  if rng.below(2) == 0 { lines.append(links.map(link => "cut {link}")) }
  Restless { rng, lines }
}

fn Restless.shop(edit self) -> Actor {
  device = pick(edit @rng, ["phone", "laptop", "tab", "pad", "kiosk"])
  region = pick(edit @rng, regions)
  item = pick(edit @rng, ["milk", "tea"])
  ending = pick(edit @rng, ["", " &", " &"])
  @lines.push(match @rng.below(40) {
    0..=10 => "{device}: add {@rng.below(3) + 1} {item}{ending}"
    11..=16 => "{device}: remove {@rng.below(3) + 1} {item}{ending}"
    17..=21 => "{device}: checkout{ending}"
    22..=23 => "{device}: look{ending}"
    24..=29 => "{device}: move to {region}{ending}"
    30..=34 => "{device}: sign in as {pick(edit @rng, ["ann", "bob", "cy"])}{ending}"
    35 => "crash {region}"
    36..=37 => "restart {region}"
    38 => "cut {pick(edit @rng, links)}"
    else => "heal {pick(edit @rng, links)}"
  })

  Actor { device, ending }
}

fn Restless.shop_and_deal_with_orders(edit self) {
  Actor { device, ending } = @shop()
  @lines.push(match @rng.below(20) {
    0..=1 => "ship"
    2..=6 => "{device}: orders{ending}"
    7..=11 => "{device}: cancel {device}/{@rng.below(2) + 1}{ending}"
    12..=15 => "{device}: cancel {pick(edit @rng, ["phone", "tab", "pad"])}/1{ending}"
    16..=18 => "{device}: checkout{ending}"
    else => "sync"
  })
}

fn Restless.move_warehouse(edit self) {
  @lines.push("move warehouse to {pick(edit @rng, regions)}")
  if @rng.below(2) == 0 { @lines.push("ship") }
}

pub fn restless_story(seed: Int) -> Text {
  var story = Restless(seed, "regions east west north")
  for _ in 0..rounds { _ = story.shop() }
  story.lines.join("\n")
}

pub fn restless_story_with_orders(seed: Int) -> Text {
  var story = Restless(seed, "regions east west north\nwarehouse east")
  for _ in 0..rounds { story.shop_and_deal_with_orders() }
  story.lines.join("\n")
}

pub fn restless_story_with_warehouse_moves(seed: Int) -> Text {
  var story = Restless(seed, "regions east west north\nwarehouse east")
  for _ in 0..rounds {
    story.shop_and_deal_with_orders()
    if story.rng.below(4) == 0 { story.move_warehouse() }
  }

  story.lines.join("\n")
}

// Regions that only ever meet in pairs all know of a guest's units, and each may fold the cart in.
// New devices keep coming, which haven't seen those units, and each goes from region to region.
pub fn disputed_story(seed: Int) -> Text {
  var rng = random.new(seed)
  var lines: List<Text> = ["regions east west north", "warehouse east"]
  lines.append(["open pc as guest g in east", "pc: add 1 jam", "pc: checkout"])
  lines.append(["pc: add 5 milk", "pc: add 2 tea", "sync"])
  lines.append(links.map(link => "cut {link}"))
  for number in 1..=14 {
    device = "tab{number}"
    shopper = pick(edit rng, ["ann", "bob"])
    is_guest = number <= 4 or rng.below(3) == 0
    lines.push(
      "open {device} as {if is_guest { "guest g" } else { shopper }} in {pick(edit rng, regions)}"
    )
    if number <= 4 { lines.push("{device}: sign in as {shopper}") }
    regions_meet = number % 5 == 0
    lists_orders = regions_meet or rng.below(3) == 0
    if lists_orders { lines.push("{device}: orders") }
    for _ in 0..if number <= 4 { 1 } else { 4 } {
      lines.push(match rng.below(20) {
        0..=3 if is_guest => "{device}: sign in as {pick(edit rng, ["ann", "bob"])}"
        4..=7 => "{device}: remove 1 {pick(edit rng, ["milk", "tea"])}"
        8 => "{device}: checkout"
        9..=10 => "{device}: add 2 milk"
        else => "{device}: move to {pick(edit rng, regions)}"
      })
    }

    link = pick(edit rng, links)
    if regions_meet { lines.append(["heal {link}", "sync", "cut {link}"]) }
    if lists_orders {
      lines.push("{device}: cancel pc/1{pick(edit rng, ["", " &"])}")
    }
  }

  lines.join("\n")
}
