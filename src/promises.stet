// The spec's promises, proved of the real replica. Nothing calls these functions.
part proofs/promises

import ./carts { Carts }
import ./changes { Change, Checkout, choose_units, shown_quantity }
import ./guests { SignIn }
import ./units { Addition, Cart, Line, Stamp, Unit, has_no_repeats }

fn applied(before: Carts, change: Change) -> Carts {
  var after = copy before
  after.apply(change)
  after
}

// No change puts a unit that's gone back on any screen.
pub proof fn gone_units_never_come_back(before: Carts, change: Change, cart: Cart, unit: Unit) {
  require before.is_gone(unit) or change.ends(unit)

  claim every line in applied(before, change).screen(cart) { not line.holds(unit) }
}

// A checkout of what one replica `seen` showed takes those units from any other replica. Every unit
// that `seen` didn't show stays in its cart, unless `seen` knew that it was gone already.
pub proof fn checkout_takes_what_it_saw(seen: Carts, cart: Cart, stamp: Stamp, other: Carts) {
  spec after = applied(other, :checkout(Checkout { stamp, cart, lines: seen.screen(cart) }))
  claim every unit: Unit {
    if seen.holds(cart, unit) { after.is_gone(unit) }
  }

  claim every unit: Unit {
    every holder: Cart {
      if other.holds(holder, unit) and not seen.holds(cart, unit) and not seen.is_gone(unit) {
        after.holds(holder, unit)
      }
    }
  }
}

// Once a guest cart is a shopper's, signing in from it again changes no cart.
pub proof fn folding_twice_adds_nothing(before: Carts, again: SignIn, cart: Cart, line: Line) {
  require before.guests.home(:guest(again.guest)) == :shopper(again.shopper)

  claim applied(before, :sign_in(again)).screen(cart).has(line) == before.screen(cart).has(line)

  same_units_same_count(before, applied(before, :sign_in(again)), line.addition)
}

// Two devices each remove one of an item, and the oldest line for it is the same on both of their
// screens. Wherever that line is still current, the two removals lower the quantity by exactly one.
pub proof fn same_unit_is_removed_once(
  before: Carts,
  cart: Cart,
  phone: [Line],
  laptop: [Line],
  top: Line,
) {
  spec item = top.addition.item

  require before.shows(cart, top)
  require phone.first_where(line => line.addition.item == item) == top
  require laptop.first_where(line => line.addition.item == item) == top

  claim choose_units(phone, item, 1) is some(first)
    and choose_units(laptop, item, 1) is some(second)
    and shown_quantity(applied(applied(before, :remove(first)), :remove(second)).screen(cart), item)
      == shown_quantity(before.screen(cart), item) - 1

  if choose_units(phone, item, 1) is some(first) and choose_units(laptop, item, 1) is some(second) {
    after = applied(applied(before, :remove(first)), :remove(second))
    prove first == [changes.Cut { line: top, count: 1 }] and second == first
    one_unit_gone(before, after, cart, top)
  }
}

// Replicas that have heard the same changes, in any order and any number of times, show the same
// lines in every cart.
pub proof fn replicas_agree(
  a: Carts,
  a_heard: [Change],
  b: Carts,
  b_heard: [Change],
  cart: Cart,
  line: Line,
) {
  require a.reflects(a_heard), b.reflects(b_heard)
  require every change in a_heard { b_heard.has(change) }
  require every change in b_heard { a_heard.has(change) }

  claim a.screen(cart).has(line) == b.screen(cart).has(line)

  same_units_same_count(a, b, line.addition)
  if line.addition.cart is :guest(guest) { prove a.guests.winner(guest) == b.guests.winner(guest) }
}
