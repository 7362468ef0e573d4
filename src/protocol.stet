// The messages that devices and regions exchange. Any of them may be lost, repeated or late.
import ./carts { Summary, Viewpoint }
import ./changes { Cancel, Change, Checkout, Cut, Settlement }
import ./guests { SignIn }
import ./orders { Order }
import ./units { Addition, Cart }

// Asks for the cart's orders. The device may have heard of sign-ins and orders that the region
// hasn't, so it names the `carts` whose orders it counts as this one's, and the orders that it
// knows.
pub data OrderQuery { carts: List<Cart>, known: List<Order> }

// What a device has heard of the order that it cancels. `own_sign_in` is the one by which a guest's
// order is its shopper's.
pub data KnownOfOrder { own_sign_in: SignIn? = none, is_settled: Bool = false }

// What a device asks its region to do. The device may have heard more than the region has, so a
// sign-in and a cancel each bring what it knows. `known_owner` is the earliest sign-in that it has
// heard of from its guest cart.
pub type Operation =
  | look
  | list_orders(OrderQuery)
  | add(Addition)
  | remove(List<Cut>, from: Cart)
  | checkout(Checkout)
  | sign_in(SignIn, known_owner: SignIn?)
  | cancel(Cancel, KnownOfOrder)

pub data Request {
  number: Int,  // A device repeats a request with the same number until it's answered.
  viewpoint: Viewpoint,
  remembered: List<Addition>,  // The device wants to know what has become of these.
  operation: Operation,
}

// What the region saves if it accepts the request.
pub fn Request.change(self) -> Change? {
  match @operation {
    :look | :list_orders(_) => none
    :add(addition) => :add(addition)
    :remove(cuts, from) => :remove(cuts, from)
    :checkout(checkout) => :checkout(checkout)
    :sign_in(sign_in, _) => :sign_in(sign_in)
    :cancel(cancel, _) => :cancel(cancel)
  }
}

pub type Refusal =
  | out_of_date  // Some of the checkout's units have been bought or removed.
  | already_folded(first: SignIn)
  | already_settled(news: Settlement?)  // None if the device has the settlement already.
  | not_own_order(first: SignIn)  // Another shopper has the guest cart that it was placed from.

pub data Reply {
  number: Int,
  refusal: Refusal?,
  summary: Summary,      // All that has a say in the device's screen.
  orders: List<Order>,   // For a listing, each order that may be the cart's.
  owners: List<SignIn>,  // Whose each guest cart is that the sign-in, refusal or listing is about.
}

// Asks a region for its journal from this position on. The position also acknowledges all before
// it.
pub data Fetch { start: Size }

pub data Batch { start: Size, changes: List<Change> }

pub spec fn Batch.is_part_of(self, journal: [Change]) -> Bool {
  @start + @changes.size <= journal.size
    and every i in 0..@changes.size { @changes[i] == journal[@start + i] }
}
