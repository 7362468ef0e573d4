// Values that several modules' tests share.
import ./carts { Viewpoint }
import ./changes { Cancel, Checkout, OrderName }
import ./guests { SignIn }
import ./protocol { Operation, Request }
import ./regions { Disk, Region }
import ./units { Addition, Cart, Count, Line, Stamp }

pub const ann: Cart = :shopper("ann")
pub const bob: Cart = :shopper("bob")
pub const visitor: Cart = :guest("visitor")

pub fn at(time: Int) -> Stamp { Stamp { time, device: "phone" } }

pub fn addition(time: Int, count: Count, item: Str, cart: Cart = ann) -> Addition {
  Addition { stamp: at(time), cart, item, count }
}

pub fn line(time: Int, count: Count, item: Str, gone: Int = 0) -> Line {
  Line { addition: addition(time, count, item), gone }
}

// A sign-in from the visitor's guest cart.
pub fn sign_in(time: Int, shopper: Str) -> SignIn {
  SignIn { stamp: at(time), shopper, guest: "visitor" }
}

// A checkout of Ann's. With a number, it's one of the phone's orders.
pub fn checkout(time: Int, lines: [Line], number: Count? = none) -> Checkout {
  Checkout { stamp: at(time), cart: ann, lines, number }
}

pub fn order_name(number: Count) -> OrderName { OrderName { device: "phone", number } }

pub fn cancel(time: Int, number: Count) -> Cancel {
  Cancel { stamp: at(time), order: order_name(number) }
}

// A request from a device that was opened with the cart that it shows.
pub fn request(operation: Operation, cart: Cart = ann, remembered: [Addition] = []) -> Request {
  Request { number: 1, viewpoint: Viewpoint { cart, opened_with: cart }, remembered, operation }
}

// One of three regions. The warehouse starts in east.
pub fn region_named(name: Str) -> Region {
  names: List<Text> = ["east", "west", "north"]
  Region.start(Disk.new(name, names.filter(peer => peer != name), first_warehouse: "east"))
}
