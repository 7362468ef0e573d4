// The spec's promises, proved of the real replica. Nothing calls these functions.
part proofs/promises, proofs/answers, proofs/removals

import ./carts { Carts, Summary }
import ./changes {
  Cancel, Change, Checkout, Handover, OrderName, choose_units, shown_quantity, shown_units,
}
import ./devices { Action, Device, Intent }
import ./guests { SignIn }
import ./protocol { Batch, Fetch, Reply, Request }
import ./regions { Disk, Region }
import ./units { Addition, Cart, Count, Line, Unit, has_no_repeats }
import ./warehouse { does_nothing_twice, has_cancel, has_shipped, is_sound }

fn applied(before: Carts, change: Change) -> Carts {
  var after = copy before
  after.apply(change)
  after
}

// No change puts a unit that's gone back on any screen.
pub proof fn gone_units_never_come_back(before: Carts, change: Change, cart: Cart, unit: Unit) {
  require before.is_gone(unit) or change.ends(unit)

  claim every line in applied(before, change).screen(cart) { not line.holds(unit) }
}

// A checkout of any of the lines that one replica `seen` showed takes their units from any other
// replica. Every other unit stays in its cart, unless `seen` knew that it was gone already.
pub proof fn checkout_takes_what_it_saw(seen: Carts, checkout: Checkout, other: Carts) {
  require every line in checkout.lines { seen.shows(checkout.cart, line) }

  spec after = applied(other, :checkout(checkout))
  claim every unit: Unit {
    if checkout.buys(unit) { after.is_gone(unit) }
  }

  claim every unit: Unit {
    every holder: Cart {
      if other.holds(holder, unit) and not checkout.buys(unit) and not seen.is_gone(unit) {
        after.holds(holder, unit)
      }
    }
  }
}

// The request that a device opens when an action's turn comes, or none if it turns that down.
fn opened(device: Device, intent: Intent, now: Int) -> Request? {
  require device.pending is none

  var sender = copy device
  sender.begin(intent, now) catch _ { return none }
  sender.pending
}

// The shopper asks on the device `asked`, which is `later` by the time that the action's turn
// comes. Device's own claim says that whatever it does meanwhile extends its screens. The action
// takes no unit that the device hadn't shown when they asked, unless it was added there.
pub proof fn waiting_takes_nothing_unseen(
  asked: Device,
  action: Action,
  later: Device,
  now: Int,
  unit: Unit,
) {
  require later.pending is none, later.screens.extends(asked.screens)

  claim if opened(later, asked.intent(action), now) returns some(request)
      and request.change() is some(change)
      and change.ends(unit) {
    asked.screens.has_shown(unit.addition) or unit.addition.stamp.device == later.name
  }
}

// A line never gains a unit. So if an addition was on an earlier screen, so were all its units that
// are on this one.
pub proof fn shown_line_had_the_unit(earlier: Device, later: Device, line: Line, unit: Unit) {
  require every other: Unit {
    if earlier.carts.is_gone(other) { later.carts.is_gone(other) }
  }

  require earlier.screen().has(line), line.addition == unit.addition

  claim if later.carts.holds(later.cart, unit) { line.holds(unit) }
}

// Once a guest cart is a shopper's, their signing in from it again changes no cart. Nor does any
// sign-in that comes after another from that guest cart, whoever has won it.
pub proof fn folding_twice_adds_nothing(before: Carts, again: SignIn, cart: Cart, line: Line) {
  require before.guests.home(:guest(again.guest)) == :shopper(again.shopper)
    or before.guests.has_heard(again)

  claim applied(before, :sign_in(again)).screen(cart).has(line) == before.screen(cart).has(line)

  same_units_same_count(before, applied(before, :sign_in(again)), line.addition)
}

// Two devices each remove one of an item, and the oldest line for it is the same on both of their
// screens. Wherever that line is still current, the two removals lower the quantity by exactly one.
pub proof fn same_unit_is_removed_once(
  before: Carts,
  cart: Cart,
  phone: [Line],
  phone_cart: Cart,
  laptop: [Line],
  laptop_cart: Cart,
  top: Line,
) {
  spec item = top.addition.item

  require before.shows(cart, top)
  require phone.first_where(line => line.addition.item == item) == top
  require laptop.first_where(line => line.addition.item == item) == top

  claim choose_units(phone, item, 1) is some(first)
    and choose_units(laptop, item, 1) is some(second)
    and shown_quantity(
      applied(applied(before, :remove(first, phone_cart)), :remove(second, laptop_cart))
        .screen(cart),
      item,
    ) == shown_quantity(before.screen(cart), item) - 1

  if choose_units(phone, item, 1) is some(first) and choose_units(laptop, item, 1) is some(second) {
    after = applied(applied(before, :remove(first, phone_cart)), :remove(second, laptop_cart))
    prove first == [changes.Cut { line: top, count: 1 }] and second == first
    oldest = Unit { addition: top.addition, index: top.gone }
    prove before.holds(cart, oldest)
    quantity_drops(before, after, cart, item, [oldest], [oldest])
  }
}

// The change that a device sends when its shopper lowers a quantity, or none if it turns that down.
// It may or may not have had to wait.
fn removal(device: Device, count: Count, item: Text, asked_at: Size, now: Int) -> Change? {
  require device.pending is none

  spec seen = device.seen_lines(asked_at)
  claim (result is none) == (shown_quantity(seen, item) < count)
  claim if result is some(change) { removes_top_units(change, seen, item, count) }

  opened(device, Intent { action: :remove(count, item), asked_at }, now)?.change()
}

// Wherever a device's removal is applied, the top units that it had seen go. Every other unit
// stays, unless the device knew that it was gone already.
pub proof fn removal_takes_what_it_chose(
  device: Device,
  count: Count,
  item: Text,
  asked_at: Size,
  now: Int,
  other: Carts,
  holder: Cart,
  unit: Unit,
) {
  require device.pending is none

  claim if removal(device, count, item, asked_at, now) returns some(change) {
    if shown_units(device.seen_lines(asked_at), item)[..count].has(unit) {
      applied(other, change).is_gone(unit)
    } else {
      not other.holds(holder, unit)
        or device.carts.is_gone(unit)
        or applied(other, change).holds(holder, unit)
    }
  }
}

// Two devices lower a quantity by any amounts, from any screens. In a replica that has heard what
// they had, it drops by one for each unit there that either of them chose. So if it still holds
// them all, it drops by the two amounts less the units that both chose.
pub proof fn shared_units_are_removed_once(
  before: Carts,
  cart: Cart,
  item: Text,
  phone: Device,
  phone_count: Count,
  phone_asked_at: Size,
  phone_time: Int,
  laptop: Device,
  laptop_count: Count,
  laptop_asked_at: Size,
  laptop_time: Int,
) {
  require phone.pending is none, laptop.pending is none
  require before.covers(phone.carts), before.covers(laptop.carts)

  claim if removal(phone, phone_count, item, phone_asked_at, phone_time) returns some(first)
      and removal(laptop, laptop_count, item, laptop_asked_at, laptop_time) returns some(second) {
    on_phone = shown_units(phone.seen_lines(phone_asked_at), item)[..phone_count]
    on_laptop = shown_units(laptop.seen_lines(laptop_asked_at), item)[..laptop_count]
    held = shown_units(before.screen(cart), item)
    drop = held.size - shown_quantity(applied(applied(before, first), second).screen(cart), item)
    drop == held.count(unit => on_phone.has(unit) or on_laptop.has(unit))
      and if (on_phone + on_laptop).all(unit => held.has(unit)) {
        drop == phone_count + laptop_count - on_phone.count(unit => on_laptop.has(unit))
      } else {
        true
      }
  }

  if removal(phone, phone_count, item, phone_asked_at, phone_time) is some(first)
      and removal(laptop, laptop_count, item, laptop_asked_at, laptop_time) is some(second) {
    on_phone = shown_units(phone.seen_lines(phone_asked_at), item)[..phone_count]
    on_laptop = shown_units(laptop.seen_lines(laptop_asked_at), item)[..laptop_count]
    between = applied(before, first)
    after = applied(between, second)
    only_top_units_go(before, between, first, phone, phone_asked_at, item, phone_count)
    only_top_units_go(between, after, second, laptop, laptop_asked_at, item, laptop_count)
    units_are_listed_once(phone.seen_lines(phone_asked_at), item)
    units_are_listed_once(laptop.seen_lines(laptop_asked_at), item)
    quantity_drops(before, after, cart, item, on_phone, on_laptop)
  }
}

// Replicas that have heard the same changes, in any order and any number of times, show the same
// lines in every cart.
pub proof fn replicas_agree(
  a: Carts,
  a_heard: [Change],
  b: Carts,
  b_heard: [Change],
  cart: Cart,
  line: Line,
) {
  require a.reflects(a_heard), b.reflects(b_heard)
  require every change in a_heard { b_heard.has(change) }
  require every change in b_heard { a_heard.has(change) }

  claim a.screen(cart).has(line) == b.screen(cart).has(line)

  same_units_same_count(a, b, line.addition)
  if line.addition.cart is :guest(guest) { prove a.guests.winner(guest) == b.guests.winner(guest) }
}

// The region after one fetch from a peer gets through, and its answer gets back.
fn fetched(region: Region, peer_name: Text, peer: Region) -> Region {
  var asker = copy region
  if peer.answer(region.fetch_from(peer_name)) is some(batch) { asker.learn(peer_name, batch) }
  asker
}

// One fetch brings a region all that its peer has, however far behind it was.
pub proof fn one_fetch_catches_up(region: Region, peer_name: Text, peer: Region) {
  require region.has_copied(peer_name, peer.disk.journal)

  spec after = fetched(region, peer_name, peer)
  claim every change in peer.disk.journal { after.disk.journal.has(change) }
  claim after.carts.covers(peer.carts) and after.carts.covers(region.carts)
}

// Two regions that have each fetched from the other show the same lines in every cart.
pub proof fn regions_agree_after_fetching(
  east: Region,
  east_name: Text,
  west: Region,
  west_name: Text,
  cart: Cart,
  line: Line,
) {
  require east.has_copied(west_name, west.disk.journal),
    west.has_copied(east_name, east.disk.journal)

  spec east_after = fetched(east, west_name, west)
  spec west_after = fetched(west, east_name, east)
  claim east_after.carts.screen(cart).has(line) == west_after.carts.screen(cart).has(line)

  one_fetch_catches_up(east, west_name, west)
  one_fetch_catches_up(west, east_name, east)
  replicas_agree(
    east_after.carts, east_after.disk.journal, west_after.carts, west_after.disk.journal, cart,
    line,
  )
}

fn noted(region: Region, peer_name: Text, fetch: Fetch) -> Region {
  require region.disk.acknowledged_by(peer_name) is not none

  var told = copy region
  told.note_fetch(peer_name, fetch)
  told
}

// However late a fetch arrives, a region counts as acknowledged only what its sender really has.
pub proof fn acknowledgments_are_true(
  region: Region,
  name: Text,
  sender: Region,
  sender_name: Text,
  sender_has_now: [Change],
) {
  require sender.has_copied(name, region.disk.journal)
  require every change in sender.disk.journal { sender_has_now.has(change) }
  require region.has_delivered(sender_name, sender_has_now)

  claim noted(region, sender_name, sender.fetch_from(name))
    .has_delivered(sender_name, sender_has_now)
}

// A region just after it has served a request, and its reply.
data Served { region: Region, reply: Reply }

fn served(region: Region, request: Request) -> Served {
  var server = copy region
  reply = server.serve(request)
  Served { region: server, reply }
}

// A region accepts the first sign-in that it hears of from a guest cart, unless the device has
// heard that the cart is another shopper's. All of the guest's units are then the shopper's, and
// every other unit is where it was.
pub proof fn first_sign_in_folds_the_guest_cart(
  region: Region,
  request: Request,
  sign_in: SignIn,
  known_owner: SignIn?,
  unit: Unit,
) {
  require request.operation == :sign_in(sign_in, known_owner)
  require known_owner is none or known_owner?.shopper == sign_in.shopper
  require every change in region.disk.journal {
    not (change is :sign_in(other) and other.guest == sign_in.guest)
  }

  spec after = served(region, request)
  spec guest_cart = Cart.guest(sign_in.guest)
  claim after.reply.refusal is none
  claim not after.region.carts.holds(guest_cart, unit)
  claim after.region.carts.holds(:shopper(sign_in.shopper), unit)
    == (region.carts.holds(:shopper(sign_in.shopper), unit) or region.carts.holds(guest_cart, unit))
  claim every other: Cart {
    if other != guest_cart and other != :shopper(sign_in.shopper) {
      after.region.carts.holds(other, unit) == region.carts.holds(other, unit)
    }
  }
}

// Once a region has heard of a sign-in from a guest cart, no request to sign in from it changes any
// of the region's carts, whoever sends it and whatever their clock says.
pub proof fn later_sign_in_changes_nothing(region: Region, request: Request, earlier: SignIn) {
  require region.disk.journal.has(:sign_in(earlier))
  require request.change() is some(:sign_in(again)) and again.guest == earlier.guest

  claim identical(served(region, request).region.carts, region.carts)
}

// A device has heard that its guest cart is one shopper's, and signs in as another. No region's
// carts or journal change, however far behind it is and however often the request arrives.
pub proof fn device_folds_for_no_other_shopper(
  device: Device,
  region: Region,
  request: Request,
  sign_in: SignIn,
) {
  require device.pending == request, request.change() == :sign_in(sign_in)
  require device.owners.winner(sign_in.guest) is some(first) and first.shopper != sign_in.shopper

  spec after = served(region, request).region
  claim identical(after.carts, region.carts) and after.disk.journal == region.disk.journal
}

// A shopper cancels a guest's order. If the earliest sign-in that their device or its region has
// heard of is another shopper's, the region saves nothing.
pub proof fn stranger_cannot_cancel(
  device: Device,
  region: Region,
  request: Request,
  cancel: Cancel,
  first: SignIn,
) {
  require device.pending == request, request.change() == :cancel(cancel)
  require device.orders.placed.get(cancel.order)?.cart == :guest(first.guest)
  require device.cart is :shopper(shopper) and shopper != first.shopper

  spec on_device = device.owners.winner(first.guest)
  spec in_region = region.carts.guests.winner(first.guest)
  claim if (on_device == first or in_region == first)
      and guests.earlier(on_device, first) == first
      and guests.earlier(in_region, first) == first {
    served(region, request).region.disk.journal == region.disk.journal
  }
}

// A device that has heard that an order is settled can't cancel it, even in a region that hasn't.
pub proof fn settled_order_cannot_be_cancelled(
  device: Device,
  region: Region,
  request: Request,
  cancel: Cancel,
) {
  require device.pending == request, request.change() == :cancel(cancel)
  require device.orders.settlements.has(cancel.order)

  spec after = served(region, request)
  claim after.region.disk.journal == region.disk.journal
  claim region.disk.journal.has(:cancel(cancel)) or after.reply.refusal is some(:already_settled(_))
}

// Whatever a replica hears, a unit that a shopper added while signed in is in no other cart, and a
// guest's is in no other guest's, nor with a shopper who never signed in from that guest cart.
pub proof fn no_unit_goes_to_a_stranger(replica: Carts, heard: [Change], cart: Cart, unit: Unit) {
  require replica.reflects(heard), replica.holds(cart, unit)

  claim cart == unit.addition.cart or any change in heard {
    change is :sign_in(sign_in)
      and unit.addition.cart == :guest(sign_in.guest)
      and cart == :shopper(sign_in.shopper)
  }
}

// Of the sign-ins that a replica has heard from a guest cart, none has an earlier time than the one
// whose shopper has the guest's units.
pub proof fn earliest_sign_in_wins(replica: Carts, heard: [Change], sign_in: SignIn) {
  require replica.reflects(heard), heard.has(:sign_in(sign_in))

  claim replica.guests.winner(sign_in.guest) is some(first)
    and heard.has(:sign_in(first))
    and first.stamp.time <= sign_in.stamp.time
    and replica.guests.home(:guest(sign_in.guest)) == :shopper(first.shopper)
}

// A late copy of a refused request is refused too, whatever else the region has saved by then.
// Region's own claims say that its disk keeps its journal and its refused cancels.
pub proof fn refusal_is_final(region: Region, later: Region, request: Request) {
  require every change in region.disk.journal { later.disk.journal.has(change) }
  require request.change() is some(change) and not later.disk.journal.has(change)

  spec first = served(region, request)
  claim if first.reply.refusal is not none
      and every cancel, _ in first.region.disk.refused_cancels {
        later.disk.refused_cancels.has(cancel)
      } {
    served(later, request).reply.refusal is not none
  }

  prove later.carts.covers(region.carts)

  if request.change() is some(:cancel(cancel))
      and region.orders.settlements.get(cancel.order) is some(settlement) {
    prove later.disk.journal.has(:settle(settlement))
    prove later.orders.settlements.has(cancel.order)
  }
}

// A device and a region just after the region has answered the device's open request.
data Answered { device: Device, region: Region, reply: Reply }

// The region may be in any state, so it may have served this request before, or crashed since.
fn answered(device: Device, region: Region) -> Answered {
  require device.pending is not none

  claim result.device.pending is none and result.device.cart == device.cart
  claim is_answer(result.reply.summary, device.carts, device.cart, result.region.carts)
  claim every unit: Unit {
    if result.region.carts.was_taken_from(device.viewpoint(), unit, result.region.disk.unshared()) {
      result.reply.summary.takes(unit)
        or remembers(device.carts, unit.addition)
        or any line in result.reply.summary.lines { line.addition == unit.addition }
    }
  }

  claim result.reply.summary.names_lost_carts(result.region.carts, device.cart)
  claim result.device.carts.has_merged(device.carts, result.reply.summary)
  claim result.device.shows_its_cart()
  claim if device.pending?.change() is some(change) and result.reply.refusal is none {
    result.region.disk.journal.has(change)
  }

  var asker = copy device, server = copy region
  reply = server.serve(asker.pending else panic("a request is open"))
  _ = asker.finish(reply)
  Answered { device: asker, region: server, reply }
}

// However a sign-in is answered, the device has then heard whose its guest cart is, even if that
// cart is empty.
pub proof fn signing_in_tells_the_owner(device: Device, region: Region, sign_in: SignIn) {
  require device.pending?.change() == :sign_in(sign_in)

  claim answered(device, region).device.owners.winner(sign_in.guest) is not none
}

// A device that's refused because a guest cart or an order is another shopper's has then heard
// that.
pub proof fn refusal_tells_the_owner(device: Device, region: Region, first: SignIn) {
  require device.pending is not none

  spec after = answered(device, region)
  claim if after.reply.refusal == :already_folded(first)
      or after.reply.refusal == :not_own_order(first) {
    after.device.owners.has_heard(first)
  }
}

// An answer leaves nothing on the screen that the region knows is gone.
pub proof fn screen_drops_what_is_gone(device: Device, region: Region, unit: Unit) {
  require device.pending is not none

  spec after = answered(device, region)
  claim if after.region.carts.is_gone(unit) {
    every line in after.device.screen() { not line.holds(unit) }
  }

  learns_of_unit(
    device.carts, after.device.carts, after.region.carts, device.cart, after.reply.summary, unit,
  )
}

// Whether the region knows that the unit has left the device's cart, the one that the device was
// opened with, or a guest cart that was folded in for its shopper, whoever has that now.
spec fn has_left(region: Region, device: Device, unit: Unit) -> Bool {
  source = unit.addition.cart
  was_folded_in = any change in region.disk.journal {
    change is :sign_in(sign_in)
      and source == :guest(sign_in.guest)
      and device.cart == :shopper(sign_in.shopper)
  }

  was_taken_here = any change in region.disk.journal {
    change.ends(unit) and match change {
      :remove(_, from) => from == device.cart
      :checkout(checkout) => checkout.cart == device.cart
      else => false
    }
  }

  region.carts.is_gone(unit)
    and (source == device.cart or source == device.opened_with or was_folded_in or was_taken_here)
}

// A unit that had left the cart when a region answered a device isn't shown by any later answer,
// from that region or from a peer, however far behind. The device needn't ever have shown the unit.
pub proof fn moving_brings_nothing_back(
  device: Device,
  region: Region,
  later_device: Device,
  next_name: Text,
  next: Region,
  unit: Unit,
) {
  require device.pending is not none, later_device.pending is not none

  spec first = answered(device, region)
  claim if has_left(first.region, device, unit)
      and later_device.carts.covers(first.device.carts)
      and (first.region.has_delivered(next_name, next.disk.journal)
        or next.carts.covers(first.region.carts)) {
    every line in answered(later_device, next).device.screen() { not line.holds(unit) }
  }

  is_told_or_shared(device, region, unit)
  screen_drops_what_is_gone(later_device, next, unit)
}

// A region that knows that a shopper's sign-in lost answers their device. Whatever the device hears
// later, it shows them that guest cart's units only if they turn out to have signed in even
// earlier.
pub proof fn lost_guest_cart_stays_lost(
  device: Device,
  region: Region,
  own: SignIn,
  later: Carts,
  unit: Unit,
) {
  require device.pending is not none, device.cart == :shopper(own.shopper)
  require unit.addition.cart == :guest(own.guest)

  spec after = answered(device, region)
  claim if after.region.disk.journal.has(:sign_in(own))
      and after.region.carts.guests.winner(own.guest) is some(first)
      and first.shopper != own.shopper
      and later.covers(after.device.carts)
      and later.holds(device.cart, unit) {
    later.guests.winner(own.guest) is some(earlier)
      and earlier < first
      and earlier.shopper == own.shopper
  }

  if after.region.disk.journal.has(:sign_in(own))
      and after.region.carts.guests.winner(own.guest) is some(first)
      and first.shopper != own.shopper {
    prove after.reply.summary.names_winner(after.region.carts, :guest(own.guest))
    prove after.device.carts.guests.has_heard(first)
  }
}

// What a device was told that it bought or removed is off its screen. The device has it as gone,
// and Device's own claim says that it never forgets that, whichever region it moves to.
pub proof fn what_was_taken_leaves_the_screen(device: Device, region: Region, unit: Unit) {
  require device.pending is not none

  spec after = answered(device, region)
  claim if device.pending?.change() is some(change)
      and change.ends(unit)
      and after.reply.refusal is none {
    after.device.carts.is_gone(unit)
      and every line in after.device.screen() { not line.holds(unit) }
  }

  learns_of_unit(
    device.carts, after.device.carts, after.region.carts, device.cart, after.reply.summary, unit,
  )
}

// After an answer, the screen shows each unit that the region has in the cart, unless the device
// had heard that it's gone, or of an earlier sign-in from its guest cart than the region has.
pub proof fn screen_shows_what_region_holds(device: Device, region: Region, unit: Unit) {
  require device.pending is not none

  spec after = answered(device, region)
  claim if after.region.carts.holds(device.cart, unit)
      and not device.carts.is_gone(unit)
      and not knows_earlier_sign_in(device.carts, after.region.carts, unit.addition.cart) {
    any line in after.device.screen() { line.holds(unit) }
  }

  learns_of_unit(
    device.carts, after.device.carts, after.region.carts, device.cart, after.reply.summary, unit,
  )
}

spec fn knows_earlier_sign_in(device: Carts, region: Carts, cart: Cart) -> Bool {
  cart is :guest(guest)
    and device.guests.winner(guest) is some(sign_in)
    and not region.guests.has_heard(sign_in)
}

// If the region has heard all that the device has, one answer makes them show the same lines.
pub proof fn device_agrees_with_region(device: Device, region: Region, line: Line) {
  require device.pending is not none

  spec after = answered(device, region)
  claim if after.region.carts.covers(device.carts) {
    after.device.screen().has(line) == after.region.carts.screen(device.cart).has(line)
  }

  if after.region.carts.covers(device.carts) {
    catches_up(
      device.carts, after.device.carts, after.region.carts, device.cart, after.reply.summary, line,
    )
  }
}

// A device hears only what its regions have. So a region that has caught up with all of those
// meets the condition above.
pub proof fn device_makes_nothing_up(device: Device, region: Region, caught_up: Carts) {
  require device.pending is not none

  spec after = answered(device, region)
  claim if caught_up.covers(device.carts) and caught_up.covers(after.region.carts) {
    caught_up.covers(after.device.carts)
  }
}

// The warehouse's journal starts sound, and Region.ship keeps it so. So does anything else that the
// region hears, as long as no settlement is made elsewhere. A crash leaves the journal as it was.
// `move_brings_everything` carries it over to the next region.
pub proof fn warehouse_stays_sound(before: [Change], after: [Change]) {
  require before.is_empty() or is_sound(before)
  require every change in before { after.has(change) }
  require every change in after { before.has(change) or change is not :settle(_) }

  claim is_sound(after)
}

// Whichever of the warehouse's settlements a region has heard of, they ship no unit twice, and it
// has the same one for an order as the warehouse does.
pub proof fn nothing_is_settled_twice(warehouse: Region, region: Region, order: OrderName) {
  require is_sound(warehouse.disk.journal)
  require every change in region.disk.journal {
    warehouse.disk.journal.has(change) or change is not :settle(_)
  }

  claim does_nothing_twice(region.disk.journal)
  claim if region.orders.settlements.get(order) is some(settlement) {
    warehouse.orders.settlements.get(order) == settlement
  }
}

fn after_ship(region: Region) -> Region {
  require region.has_warehouse()

  var shipper = copy region
  _ = shipper.ship()
  shipper
}

// After a ship, each order that the warehouse has heard of is settled, with each of its units
// either shipped or refunded. If nobody cancelled it, they've all been shipped, in that order or
// another.
pub proof fn ship_leaves_nothing_owed(warehouse: Region, checkout: Checkout, name: OrderName) {
  require warehouse.has_warehouse(), is_sound(warehouse.disk.journal)
  require warehouse.disk.journal.has(:checkout(checkout)), checkout.order_name() == name
  require every change in warehouse.disk.journal {
    if change is :checkout(other) and other.order_name() == name { other == checkout }
  }

  spec after = after_ship(warehouse)
  claim after.orders.settlements.get(name) is some(settlement) and settlement.divides(checkout)
  claim has_cancel(warehouse.disk.journal, name) or every unit: Unit {
    if checkout.buys(unit) { has_shipped(after.disk.journal, unit) }
  }
}

// `trail` lists the regions that the warehouse has been given to, from the first. The disk has no
// handover but those, and it has every one by which its own region gave the warehouse up, or a
// later one.
pub spec fn is_on_trail(disk: Disk, trail: [Text]) -> Bool {
  trail.size > 0
    and disk.first_warehouse == trail[0]
    and (every change in disk.journal {
      if change is :hand_over(handover) {
        handover.number < trail.size and trail[handover.number] == handover.to
      }
    })
    and every stop in 0..trail.size - 1 {
      trail[stop] != disk.name
        or any change in disk.journal { change is :hand_over(handover) and handover.number > stop }
    }
}

pub proof fn regions_start_on_the_trail(name: Text, peers: [Text], first: Text) {
  claim is_on_trail(Disk.new(name, peers, first), [first])
}

// A region stays on the trail whatever it saves, if the handovers come from a peer that's on it.
pub proof fn regions_stay_on_the_trail(before: Disk, after: Disk, peer: Disk, trail: [Text]) {
  require is_on_trail(before, trail), is_on_trail(peer, trail)
  require after.name == before.name, after.first_warehouse == before.first_warehouse
  require every change in before.journal { after.journal.has(change) }
  require every change in after.journal {
    before.journal.has(change) or peer.journal.has(change) or change is not :hand_over(_)
  }

  claim is_on_trail(after, trail)
}

fn handed_over(region: Region, to: Text) -> Region {
  require region.has_warehouse(), to != region.disk.name

  var giver = copy region
  giver.hand_over(to)
  giver
}

// A handover adds one stop to the trail, and every other region is on that too, without being told.
pub proof fn handover_extends_the_trail(region: Region, to: Text, other: Disk, trail: [Text]) {
  require region.has_warehouse(), to != region.disk.name, other.name != region.disk.name
  require is_on_trail(region.disk, trail), is_on_trail(other, trail)

  claim is_on_trail(handed_over(region, to).disk, trail + [to])
  claim is_on_trail(other, trail + [to])

  warehouse_is_in_one_region(region, trail)
}

// Only the region at the end of the trail can have the warehouse, however far behind any other is.
// It does have it once it has heard of the last handover.
pub proof fn warehouse_is_in_one_region(region: Region, trail: [Text]) {
  require is_on_trail(region.disk, trail)

  spec moves = trail.size - 1
  claim region.has_warehouse()
    == (region.disk.name == trail[moves]
      and (moves == 0 or any change in region.disk.journal {
        change is :hand_over(handover) and handover.number == moves
      }))
}

// A crash neither takes the warehouse from a region, nor gives it back to one.
pub proof fn crash_leaves_the_warehouse(region: Region) {
  claim Region.start(region.disk).has_warehouse() == region.has_warehouse()
}

// A handover follows all that its region had heard, and no other journal has it yet.
pub proof fn handover_starts_last(region: Region, to: Text, other: Disk, trail: [Text]) {
  require region.has_warehouse(), to != region.disk.name
  require is_on_trail(region.disk, trail), is_on_trail(other, trail)

  spec giver = handed_over(region, to)
  claim giver.last_handover is some(handover)
    and Change.hand_over(handover).comes_after(region.disk.journal, giver.disk.journal)
    and not other.journal.has(:hand_over(handover))

  warehouse_is_in_one_region(region, trail)
}

fn learned(region: Region, peer_name: Text, batch: Batch) -> Region {
  var learner = copy region
  learner.learn(peer_name, batch)
  learner
}

// It still does in every region that it reaches, by any route, however late the batches come.
pub proof fn handover_overtakes_nothing(
  handover: Handover,
  heard_before: [Change],
  region: Region,
  peer_name: Text,
  peer: Disk,
  batch: Batch,
) {
  spec change = Change.hand_over(handover)

  require region.has_copied(peer_name, peer.journal), batch.is_part_of(peer.journal)
  require change.comes_after(heard_before, region.disk.journal)
  require change.comes_after(heard_before, peer.journal)

  claim if learned(region, peer_name, batch) returns learner {
    change.comes_after(heard_before, learner.disk.journal)
  }
}

// So the region that gets the warehouse has every order, cancel and settlement that the old one had
// when it gave it up. As nobody has settled anything since, its journal is sound in turn.
pub proof fn move_brings_everything(handover: Handover, heard_before: [Change], next: Region) {
  require heard_before.is_empty() or is_sound(heard_before)
  require next.last_handover == handover
  require Change.hand_over(handover).comes_after(heard_before, next.disk.journal)
  require every change in next.disk.journal { heard_before.has(change) or change is not :settle(_) }

  claim every change in heard_before { next.disk.journal.has(change) }
  claim is_sound(next.disk.journal)

  warehouse_stays_sound(heard_before, next.disk.journal)
}
