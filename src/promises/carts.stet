// Which units a checkout or a removal takes from a cart.
part of promises

// No change puts a unit that's gone back on any screen.
pub proof fn gone_units_never_come_back(before: Carts, change: Change, cart: Cart, unit: Unit) {
  require before.is_gone(unit) or change.ends(unit)

  claim every line in applied(before, change).screen(cart) { not line.holds(unit) }
}

// A checkout of any of the lines that one replica `seen` showed takes their units from any other
// replica. Every other unit stays in its cart, unless `seen` knew that it was gone already.
pub proof fn checkout_takes_what_it_saw(seen: Carts, checkout: Checkout, other: Carts) {
  require every line in checkout.lines { seen.shows(checkout.cart, line) }

  spec after = applied(other, :checkout(checkout))
  claim every unit: Unit {
    if checkout.buys(unit) { after.is_gone(unit) }
  }

  claim every unit: Unit {
    every holder: Cart {
      if other.holds(holder, unit) and not checkout.buys(unit) and not seen.is_gone(unit) {
        after.holds(holder, unit)
      }
    }
  }
}

// The shopper asks on the device `asked`, which is `later` by the time that the action's turn
// comes. Device's own claim says that whatever it does meanwhile extends its screens. The action
// takes no unit that the device hadn't shown when they asked, unless it was added there.
pub proof fn waiting_takes_nothing_unseen(
  asked: Device,
  action: Action,
  later: Device,
  now: Int,
  unit: Unit,
) {
  require later.pending is none, later.screens.extends(asked.screens)

  claim if opened(later, asked.intent(action), now) returns some(request)
      and request.change() is some(change)
      and change.ends(unit) {
    asked.screens.has_shown(unit.addition) or unit.addition.stamp.device == later.name
  }
}

// A line never gains a unit. So if an addition was on an earlier screen, so were all its units that
// are on this one.
pub proof fn shown_line_had_the_unit(earlier: Device, later: Device, line: Line, unit: Unit) {
  require every other: Unit {
    if earlier.carts.is_gone(other) { later.carts.is_gone(other) }
  }

  require earlier.screen().has(line), line.addition == unit.addition

  claim if later.carts.holds(later.cart, unit) { line.holds(unit) }
}

// Two devices each remove one of an item, and the oldest line for it is the same on both of their
// screens. Wherever that line is still current, the two removals lower the quantity by exactly one.
pub proof fn same_unit_is_removed_once(
  before: Carts,
  cart: Cart,
  phone: [Line],
  phone_cart: Cart,
  laptop: [Line],
  laptop_cart: Cart,
  top: Line,
) {
  spec item = top.addition.item

  require before.shows(cart, top)
  require phone.first_where(line => line.addition.item == item) == top
  require laptop.first_where(line => line.addition.item == item) == top

  claim choose_units(phone, item, 1) is some(first)
    and choose_units(laptop, item, 1) is some(second)
    and shown_quantity(
      applied(applied(before, :remove(first, phone_cart)), :remove(second, laptop_cart))
        .screen(cart),
      item,
    ) == shown_quantity(before.screen(cart), item) - 1

  if choose_units(phone, item, 1) is some(first) and choose_units(laptop, item, 1) is some(second) {
    after = applied(applied(before, :remove(first, phone_cart)), :remove(second, laptop_cart))
    oldest = Unit { addition: top.addition, index: top.gone }
    prove before.holds(cart, oldest)
    quantity_drops(before, after, cart, item, [oldest], [oldest])
  }
}

// The change that a device sends when its shopper lowers a quantity, or none if it turns that down.
// It may or may not have had to wait.
fn removal(device: Device, count: Count, item: Text, asked_at: Size, now: Int) -> Change? {
  require device.pending is none

  spec seen = device.seen_lines(asked_at)
  claim (result is none) == (shown_quantity(seen, item) < count)
  claim if result is some(change) { removes_top_units(change, seen, item, count) }

  opened(device, Intent { action: :remove(count, item), asked_at }, now)?.change()
}

// Wherever a device's removal is applied, the top units that it had seen go. Every other unit
// stays, unless the device knew that it was gone already.
pub proof fn removal_takes_what_it_chose(
  device: Device,
  count: Count,
  item: Text,
  asked_at: Size,
  now: Int,
  other: Carts,
  holder: Cart,
  unit: Unit,
) {
  require device.pending is none

  claim if removal(device, count, item, asked_at, now) returns some(change) {
    if shown_units(device.seen_lines(asked_at), item)[..count].has(unit) {
      applied(other, change).is_gone(unit)
    } else {
      not other.holds(holder, unit)
        or device.carts.is_gone(unit)
        or applied(other, change).holds(holder, unit)
    }
  }
}

// Two devices lower a quantity by any amounts, from any screens. In a replica that has heard what
// they had, it drops by one for each unit there that either of them chose. So if it still holds
// them all, it drops by the two amounts less the units that both chose.
pub proof fn shared_units_are_removed_once(
  before: Carts,
  cart: Cart,
  item: Text,
  phone: Device,
  phone_count: Count,
  phone_asked_at: Size,
  phone_time: Int,
  laptop: Device,
  laptop_count: Count,
  laptop_asked_at: Size,
  laptop_time: Int,
) {
  require phone.pending is none, laptop.pending is none
  require before.covers(phone.carts), before.covers(laptop.carts)

  claim if removal(phone, phone_count, item, phone_asked_at, phone_time) returns some(first)
      and removal(laptop, laptop_count, item, laptop_asked_at, laptop_time) returns some(second) {
    on_phone = shown_units(phone.seen_lines(phone_asked_at), item)[..phone_count]
    on_laptop = shown_units(laptop.seen_lines(laptop_asked_at), item)[..laptop_count]
    held = shown_units(before.screen(cart), item)
    drop = held.size - shown_quantity(applied(applied(before, first), second).screen(cart), item)
    drop == held.count(unit => on_phone.has(unit) or on_laptop.has(unit))
      and if (on_phone + on_laptop).all(unit => held.has(unit)) {
        drop == phone_count + laptop_count - on_phone.count(unit => on_laptop.has(unit))
      } else {
        true
      }
  }

  if removal(phone, phone_count, item, phone_asked_at, phone_time) is some(first)
      and removal(laptop, laptop_count, item, laptop_asked_at, laptop_time) is some(second) {
    on_phone = shown_units(phone.seen_lines(phone_asked_at), item)[..phone_count]
    on_laptop = shown_units(laptop.seen_lines(laptop_asked_at), item)[..laptop_count]
    between = applied(before, first)
    after = applied(between, second)
    only_top_units_go(before, between, first, phone, phone_asked_at, item, phone_count)
    only_top_units_go(between, after, second, laptop, laptop_asked_at, item, laptop_count)
    units_are_listed_once(phone.seen_lines(phone_asked_at), item)
    units_are_listed_once(laptop.seen_lines(laptop_asked_at), item)
    quantity_drops(before, after, cart, item, on_phone, on_laptop)
  }
}
