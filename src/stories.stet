// Reads a story, which says what the shoppers do and what goes wrong. README.md has the format.
import ./changes { OrderName }
import ./devices { Action }
import ./units { Cart, Count }

pub type Step =
  | open(device: Text, Cart, region: Text)
  | act(device: Text, Action, waits: Bool)
  | cut(Text, Text)
  | heal(Text, Text)
  | heal_all
  | crash(region: Text)
  | restart(region: Text)
  | sync
  | show
  | ship
  | move_warehouse(region: Text)

// Every step names only these regions, and devices that an earlier step opened. Only a story with a
// warehouse has steps about it, or about orders.
pub type Story {
  pub readonly regions: List<Text>,
  pub readonly warehouse: Text?,
  pub readonly steps: List<Step>,
}

pub table Problem | message: Str {
  not_text        | "the line isn't printable UTF-8"
  no_regions      | "a story begins with its regions, as in: regions east west"
  repeated_region | "a region is named twice"
  unknown_region  | "there's no such region"
  stray_warehouse | "a warehouse is named once, straight after the regions, as in: warehouse east"
  no_warehouse    | "that needs a warehouse, which is named straight after the regions, as in: warehouse east"
  repeated_device | "that device is already open"
  unknown_device  | "that device hasn't been opened"
  bad_count       | "a count is a whole number from 1 to 9223372036854775807"
  bad_item        | "an item's name can't have a comma or end in &"
  bad_order       | "an order is named by its device and its count there, as in: phone/1"
  unknown_action  | "expected add N ITEM, remove N ITEM, checkout, look, sign in as NAME or move to REGION, or with a warehouse, orders or cancel ORDER"
  unknown_step    | "expected DEVICE: ACTION, open DEVICE as [guest] NAME in REGION, cut A B, heal [A B], crash REGION, restart REGION, sync or show, or with a warehouse, ship or move warehouse to REGION"
}

pub data BadLine { number: Int, problem: Problem }

const byte_order_mark = "\u{feff}"

type Parser {
  regions: Set<Text> = Set(),
  warehouse: Text? = none,
  devices: Set<Text> = Set(),
  steps: List<Step> = [],
}

pub fn parse(text: [u8]) -> Story {
  var parser = Parser {}, number = 0
  for line in (text.strip_prefix(byte_order_mark) else text).split('\n') {
    number += 1
    parser.read_line(line) catch problem { fail BadLine { number, problem } }
  }

  if parser.regions.is_empty() { fail BadLine { number: 1, problem: :no_regions } }
  Story { regions: parser.regions.keys(), warehouse: parser.warehouse, steps: parser.steps }
}

fn Parser.read_line(edit self, line: [u8]) {
  (before_comment, _) = line.cut('#')
  text = before_comment.utf8() else fail Problem.not_text
  words = text.words().list()
  if words.any(word => word.chars.any(char => char.is_unsafe_to_print())) { fail Problem.not_text }
  if words.is_empty() { return }
  if @regions.is_empty() { return @read_regions(words) }
  if words[0] == "warehouse" { return @read_warehouse(words) }

  step = @step(words)
  if step is :open(device, _, _) and not @devices.add(device) { fail Problem.repeated_device }
  @steps.push(step)
}

fn Parser.read_regions(edit self, words: [Str]) {
  ["regions", _, ..] = words else fail Problem.no_regions
  for name in words[1..] {
    if not @regions.add(name) { fail Problem.repeated_region }
  }
}

fn Parser.read_warehouse(edit self, words: [Str]) {
  [_, region] = words else fail Problem.stray_warehouse
  if @warehouse is not none or not @steps.is_empty() { fail Problem.stray_warehouse }
  @warehouse = @region(region)
}

fn Parser.step(self, words: [Str]) -> Step {
  if words[0].strip_suffix(":") is some(device) {
    if not @devices.has(device) { fail Problem.unknown_device }
    waits = words.last() != "&"
    return :act(device, @action(words[1..if waits { words.size } else { words.size - 1 }]), waits)
  }

  match words {
    ["open", device, "as", name, "in", region] if name != "guest" =>
      :open(device, :shopper(name), @region(region))
    ["open", device, "as", "guest", name, "in", region] =>
      :open(device, :guest(name), @region(region))
    ["cut" | "heal", a, b] if a == b => fail Problem.repeated_region
    ["cut", a, b] => :cut(@region(a), @region(b))
    ["heal", a, b] => :heal(@region(a), @region(b))
    ["heal"] => :heal_all
    ["crash", region] => :crash(@region(region))
    ["restart", region] => :restart(@region(region))
    ["sync"] => :sync
    ["show"] => :show
    ["ship"] | ["move", "warehouse", "to", _] if @warehouse is none => fail Problem.no_warehouse
    ["ship"] => :ship
    ["move", "warehouse", "to", region] => :move_warehouse(@region(region))
    else => fail Problem.unknown_step
  }
}

fn Parser.action(self, words: [Str]) -> Action {
  match words {
    ["add", count, _, ..] => :add(parse_count(count), parse_item(words[2..]))
    ["remove", count, _, ..] => :remove(parse_count(count), parse_item(words[2..]))
    ["checkout"] => :checkout
    ["look"] => :look
    ["sign", "in", "as", shopper] => :sign_in(shopper)
    ["move", "to", region] => :move_to(@region(region))
    ["orders" | "cancel", ..] if @warehouse is none => fail Problem.no_warehouse
    ["orders"] => :orders
    ["cancel", order] => :cancel(parse_order_name(order))
    else => fail Problem.unknown_action
  }
}

fn Parser.region(self, name: Str) -> Text {
  if not @regions.has(name) { fail Problem.unknown_region }
  name
}

fn parse_count(word: Str) -> Count {
  number = word.to_int() else fail Problem.bad_count
  Count.of(number) else fail Problem.bad_count
}

// A comma would make it read as two items, and a last & is more likely to be a missing space.
fn parse_item(words: [Str]) -> Text {
  item = words.join(" ")
  if item.has(',') or item.ends_with("&") { fail Problem.bad_item }
  item
}

// A device's own name may have a slash in it.
fn parse_order_name(word: Str) -> OrderName {
  (device, some(number)) = word.cut_last('/') else fail Problem.bad_order
  if device.is_empty() { fail Problem.bad_order }
  OrderName { device, number: parse_count(number) }
}
