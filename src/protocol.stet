// The messages that devices and regions exchange. Any of them may be lost, repeated or late.
import ./carts { Summary }
import ./changes { Change }
import ./units { Addition, Cart }

pub data Request {
  number: Int,  // A device repeats a request with the same number until it's answered.
  cart: Cart,
  remembered: List<Addition>,  // The device wants to know what has become of these.
  change: Change?,             // None just looks at the cart.
}

pub type Refusal =
  | out_of_date  // Some of the checkout's units have been bought or removed.
  | already_folded(shopper: Text)

pub data Reply { number: Int, refusal: Refusal?, summary: Summary }

// Asks a region for its journal from this position on. The position also acknowledges all before
// it.
pub data Fetch { start: Size }

pub data Batch { start: Size, changes: List<Change> }

pub spec fn Batch.is_part_of(self, journal: [Change]) -> Bool {
  @start + @changes.size <= journal.size
    and every i in 0..@changes.size { @changes[i] == journal[@start + i] }
}
