import ./regions { Region }
import ./samples { ann, bob, region_named, visitor }

// The clock is stuck at 0 in these tests.
fn Device.ask(edit self, edit region: Region, action: Action) -> Reply {
  @begin(@intent(action), 0)
  region.serve(@pending else panic("an action opens a request"))
}

fn Device.act(edit self, edit region: Region, action: Action) {
  reply = @ask(edit region, action)
  expect @finish(reply) is not none
}

fn Device.milk(self) -> i128 { changes.quantity(@screen(), "milk") }

test "two additions in the same tick both count" {
  var phone = Device("phone", ann, "east"), east = region_named("east")
  for _ in 0..2 { phone.act(edit east, :add(2, "milk")) }
  expect phone.milk() == 4
}

test "two devices in one region that remove the same unit lower the quantity by one" {
  var phone = Device("phone", ann, "east"), laptop = Device("laptop", ann, "east")
  var east = region_named("east")
  phone.act(edit east, :add(3, "milk"))
  laptop.act(edit east, :look)
  phone.act(edit east, :remove(1, "milk"))
  laptop.act(edit east, :remove(1, "milk"))
  expect phone.milk() == 2 and laptop.milk() == 2
}

test "two devices that show different oldest units remove different ones" {
  var phone = Device("phone", ann, "east"), east = region_named("east")
  var laptop = Device("laptop", ann, "west"), west = region_named("west")
  for action in [Action.add(3, "milk"), Action.remove(1, "milk")] {
    phone.act(edit east, action)
    laptop.act(edit west, action)
  }

  phone.act(edit west, :move_to("west"))
  expect phone.milk() == 4
}

test "removals that partly overlap lower the quantity once for each unit" {
  var phone = Device("phone", ann, "east"), laptop = Device("laptop", ann, "east")
  var east = region_named("east")
  for count in [2, 5] { phone.act(edit east, :add(count, "milk")) }
  laptop.act(edit east, :look)
  phone.act(edit east, :remove(1, "milk"))

  // The laptop chooses the first three units, and the phone the second to the fifth.
  from_laptop = laptop.ask(edit east, :remove(3, "milk"))
  phone.act(edit east, :remove(4, "milk"))
  expect phone.milk() == 2
  expect laptop.finish(from_laptop) is not none and laptop.milk() == 4
}

test "bought units don't come back on moving to a region that hasn't heard" {
  var phone = Device("phone", ann, "east"), east = region_named("east")
  phone.act(edit east, :add(3, "milk"))
  var west = Region.start(east.disk)
  phone.act(edit east, :checkout)
  phone.act(edit west, :move_to("west"))
  expect phone.milk() == 0 and not west.carts.screen(ann).is_empty()
}

test "bought units don't come back on a device that first looked after they were bought" {
  var phone = Device("phone", ann, "east"), laptop = Device("laptop", ann, "east")
  var east = region_named("east")
  phone.act(edit east, :add(3, "milk"))
  var west = Region.start(east.disk)
  phone.act(edit east, :checkout)
  laptop.act(edit east, :look)
  expect laptop.milk() == 0

  laptop.act(edit west, :move_to("west"))
  expect laptop.milk() == 0

  west.learn("east", east.answer(west.fetch_from("east")) else panic("east has news"))
  laptop.act(edit west, :look)
  expect laptop.milk() == 0
}

test "a late reply doesn't answer the next request" {
  var phone = Device("phone", ann, "east"), east = region_named("east")
  late = phone.ask(edit east, :look)
  expect phone.finish(late) is not none and phone.finish(late) is none
  phone.begin(phone.intent(:add(1, "milk")), 0)
  expect phone.finish(late) is none and phone.pending is not none
}

test "a device turns down what its screen rules out" {
  var phone = Device("phone", ann, "east")
  expect phone.begin(phone.intent(:remove(1, "milk")), 0) fails :too_few(0)
  expect phone.begin(phone.intent(:checkout), 0) fails :empty_cart
  expect phone.begin(phone.intent(:sign_in("bob")), 0) fails :no_guest_cart
}

// These two say why a device keeps sign-ins in both `owners` and `carts.guests`.
test "a sign-in that no summary had still keeps a device from folding for another shopper" {
  var tab = Device("tab", visitor, "east")
  var east = region_named("east"), west = region_named("west")
  tab.act(edit east, :sign_in("ann"))
  expect tab.carts.guests.winner("visitor") is none
  expect tab.ask(edit west, :sign_in("bob")).refusal is some(:already_folded(_))
}

test "a sign-in that only a refusal named hides no units that a region has in the cart" {
  var tab = Device("tab", visitor, "east"), pad = Device("pad", visitor, "east")
  var kiosk = Device("kiosk", visitor, "west")
  var east = region_named("east"), west = region_named("west")
  pad.act(edit east, :sign_in("ann"))
  for action in [Action.add(2, "milk"), :sign_in("bob")] { kiosk.act(edit west, action) }
  tab.act(edit east, :sign_in("bob"))
  tab.act(edit west, :move_to("west"))
  expect tab.cart == bob and tab.owners.home(visitor) == ann and tab.milk() == 2
}
