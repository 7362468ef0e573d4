// Makes up a story from a seed, in the format that a person would write.
import random { Rng }
import ./units { Count }

const region_names: List<Text> = ["east", "west", "north", "south"]
const shopper_names: List<Text> = ["ann", "bob", "cy", "dee", "eli", "fay"]
const items: List<Text> = ["milk", "eggs", "tea", "bread"]

// Once the names run out, they're used again with a number: "ann", …, "fay", "ann2".
fn nth_name(names: [Text], index: Int) -> Text {
  round = index / names.size
  if round == 0 { names[index] } else { "{names[index % names.size]}{round + 1}" }
}

// Each shopper has a phone, a laptop, and the browser tab that they opened last.
type Author {
  rng: Rng,
  regions: Count,
  shoppers: Count,
  latest_tabs: Map<Text, Text> = Map(),
  tab_count: Int = 0,
  checkouts: Map<Text, Int> = Map(),  // How many each device has tried.
  kiosk_count: Int = 0,
  down: Text? = none,
  text: Text = "",
}

pub fn story(
  regions: Count,
  shoppers: Count,
  steps: Size,
  seed: Int,
  has_warehouse: Bool = false,
) -> Text {
  var author = Author { rng: random.new(seed), regions, shoppers }
  author.write(
    "regions {List.filled_by(regions, index => nth_name(region_names, index)).join(" ")}"
  )
  if has_warehouse {
    region = author.any_region()
    author.write("warehouse {region}")
  }

  for index in 0..shoppers {
    shopper = nth_name(shopper_names, index)
    for device in ["phone", "laptop"] {
      region = author.any_region()
      author.write("open {shopper}-{device} as {shopper} in {region}")
    }
  }

  for _ in 0..steps {
    match author.rng.below(100) {
      0..=9 => author.change_outages()
      10..=13 => author.visit_as_guest()
      14..=27 if has_warehouse => author.deal_with_orders()
      else => author.shop()
    }
  }

  author.text
}

fn Author.write(edit self, line: Str) { @text.add("{line}\n") }
fn Author.any_region(edit self) -> Text { nth_name(region_names, @rng.below(@regions)) }
fn Author.any_shopper(edit self) -> Text { nth_name(shopper_names, @rng.below(@shoppers)) }
fn Author.any_item(edit self) -> Text { items[@rng.below(items.size)] }

fn Author.change_outages(edit self) {
  if @down.take() is some(region) { return @write("restart {region}") }
  region = @any_region()
  other = @any_region()
  match @rng.below(20) {
    0 => {
      @write("crash {region}")
      @down = region
    }
    1..=3 => @write("heal")
    4..=17 if region != other => @write("cut {region} {other}")
    else => @write("sync")
  }
}

// Two visits in a row share a guest cart, so that it's folded in twice, or by two shoppers.
fn Author.visit_as_guest(edit self) {
  guest = "visitor{@tab_count / 2 + 1}"
  @tab_count += 1
  tab = "tab{@tab_count}"
  region = @any_region()
  item = @any_item()
  shopper = @any_shopper()
  @write("open {tab} as guest {guest} in {region}")
  @write("{tab}: add 2 {item}")
  @write("{tab}: sign in as {shopper}")
  @latest_tabs[shopper] = tab
}

fn Author.any_device_of(edit self, shopper: Str) -> Text {
  match @rng.below(5) {
    0 if @latest_tabs.get(shopper) is some(tab) => copy tab
    0..=2 => "{shopper}-phone"
    else => "{shopper}-laptop"
  }
}

fn Author.shop(edit self) {
  shopper = @any_shopper()
  device = @any_device_of(shopper)
  item = @any_item()
  action = match @rng.below(20) {
    0..=8 => "add {@rng.below(3) + 1} {item}"
    9..=12 => "remove 1 {item}"
    13..=15 => "checkout"
    16..=18 => "look"
    else => "move to {@any_region()}"
  }

  if action == "checkout" { @checkouts.increment(device) }
  @act(device, action)
}

fn Author.act(edit self, device: Str, action: Str) {
  in_background = @rng.below(3) == 0
  @write("{device}: {action}{if in_background { " &" } else { "" }}")
}

// The author can't tell which checkouts will be accepted, so some cancels name no order.
fn Author.deal_with_orders(edit self) {
  shopper = @any_shopper()
  device = @any_device_of(shopper)
  match @rng.below(14) {
    0..=2 => @write("ship")
    3..=7 => @act(device, "orders")
    8..=9 => @order_and_cancel(shopper)
    else => {
      buyer = @any_device_of(shopper)
      number = @rng.below(max(@checkouts.get(buyer) else 0, 1)) + 1
      @act(device, "cancel {buyer}/{number}")
    }
  }
}

// A new device's order is its first, so even a long story has cancels that come in time.
fn Author.order_and_cancel(edit self, shopper: Str) {
  @kiosk_count += 1
  kiosk = "kiosk{@kiosk_count}"
  region = @any_region()
  item = @any_item()
  next_region = @any_region()
  @write("open {kiosk} as {shopper} in {region}")
  for action in ["add 1 {item}", "checkout", "move to {next_region}", "cancel {kiosk}/1"] {
    @act(kiosk, action)
  }
}
