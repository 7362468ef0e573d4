// The messages that devices and regions exchange. Any of them may be lost, repeated or late.
import ./carts { Summary, Viewpoint }
import ./changes { Change, Settlement }
import ./guests { SignIn }
import ./orders { Order }
import ./units { Addition, Cart }

// Asks for the cart's orders. The device may have heard of sign-ins and orders that the region
// hasn't, so it names the `carts` whose orders it counts as this one's, and the orders that it
// knows.
pub data OrderQuery { carts: List<Cart>, known: List<Order> }

// What the region has heard of each order that may be the cart's, and whose their guest carts are.
pub data Listing { orders: List<Order> = [], sign_ins: List<SignIn> = [] }

pub data Request {
  number: Int,  // A device repeats a request with the same number until it's answered.
  viewpoint: Viewpoint,
  remembered: List<Addition>,  // The device wants to know what has become of these.
  change: Change?,             // None just looks at the cart.
  // The earliest that the device has heard of from its guest cart, or for a cancel, the order's.
  known_sign_in: SignIn? = none,
  query: OrderQuery? = none,
}

pub type Refusal =
  | out_of_date  // Some of the checkout's units have been bought or removed.
  | already_folded(first: SignIn)
  | already_settled(Settlement)
  | not_own_order(first: SignIn)  // Another shopper has the guest cart that it was placed from.

pub data Reply { number: Int, refusal: Refusal?, summary: Summary, listing: Listing }

// The answer to a sign-in, or to a cancel of another shopper's order, says whose the guest cart is,
// even if there are no units to show from it.
pub fn Reply.named_sign_in(self, request: Request) -> SignIn? {
  match (@refusal, request.change) {
    (some(:already_folded(first) | :not_own_order(first)), _) => first
    (none, some(:sign_in(accepted))) => accepted
    else => none
  }
}

// Asks a region for its journal from this position on. The position also acknowledges all before
// it.
pub data Fetch { start: Size }

pub data Batch { start: Size, changes: List<Change> }

pub spec fn Batch.is_part_of(self, journal: [Change]) -> Bool {
  @start + @changes.size <= journal.size
    and every i in 0..@changes.size { @changes[i] == journal[@start + i] }
}
