// Lemmas about a device's replica, `before` and `after` it merges a region's summary.
part of promises

// Whether a device that has this replica asks what has become of the addition.
spec fn remembers(device: Carts, addition: Addition) -> Bool {
  device.tally.gone_if_given(addition) is some(gone) and gone < addition.count
}

spec fn is_answer(summary: Summary, before: Carts, cart: Cart, region: Carts) -> Bool {
  (every line: Line {
    if region.shows(cart, line)
        or (remembers(before, line.addition)
          and region.tally.gone_if_given(line.addition) == line.gone) {
      summary.lines.has(line)
    }
  })
    and (every line in summary.lines { region.tally.gone_if_given(line.addition) == line.gone })
    and (every sign_in in summary.sign_ins { region.guests.winner(sign_in.guest) == sign_in })
    and (every line in summary.lines { summary.names_winner(region, line.addition.cart) })
    and (every unit: Unit {
      if summary.takes(unit) { region.is_gone(unit) }
    })
    and every unit: Unit {
      if region.is_gone(unit) { region.knows(unit) }
    }
}

proof fn learns_of_unit(
  before: Carts,
  after: Carts,
  region: Carts,
  cart: Cart,
  summary: Summary,
  unit: Unit,
) {
  require is_answer(summary, before, cart, region), after.has_merged(before, summary)

  claim if region.is_gone(unit) {
    not after.holds(cart, unit) and (after.is_gone(unit) or not before.knows(unit))
  }

  claim if region.holds(cart, unit)
      and not before.is_gone(unit)
      and not knows_earlier_sign_in(before, region, unit.addition.cart) {
    after.holds(cart, unit)
  }

  claim if region.covers(before) { after.holds(cart, unit) == region.holds(cart, unit) }

  if region.tally.gone_if_given(unit.addition) is some(gone) {
    line = Line { addition: unit.addition, gone }
    if summary.lines.has(line)
        and line.quantity() > 0
        and not knows_earlier_sign_in(before, region, unit.addition.cart) {
      if unit.addition.cart is :guest(guest) {
        prove after.guests.winner(guest) == region.guests.winner(guest)
      }
    }
  }
}

proof fn catches_up(
  before: Carts,
  after: Carts,
  region: Carts,
  cart: Cart,
  summary: Summary,
  line: Line,
) {
  require is_answer(summary, before, cart, region), after.has_merged(before, summary)
  require region.covers(before)

  claim after.shows(cart, line) == region.shows(cart, line)

  prove every unit: Unit { after.holds(cart, unit) == region.holds(cart, unit) } by {
    learns_of_unit(before, after, region, cart, summary, unit)
  }

  same_units_same_line(after, region, cart, line)
}

proof fn same_units_same_line(a: Carts, b: Carts, cart: Cart, line: Line) {
  require every unit: Unit { a.holds(cart, unit) == b.holds(cart, unit) }

  claim a.shows(cart, line) == b.shows(cart, line)

  // A line is shown just if its first unit is held, and the one before that isn't.
  if line.quantity() > 0 {
    first = Unit { addition: line.addition, index: line.gone }
    prove a.holds(cart, first) == b.holds(cart, first)
    if line.gone > 0 {
      previous = Unit { ..first, index: line.gone - 1 }
      prove a.holds(cart, previous) == b.holds(cart, previous)
    }
  }
}

// If a unit has left the cart, the answer says so, or else every peer has acknowledged a change
// that says that.
proof fn is_told_or_shared(device: Device, region: Region, unit: Unit) {
  require device.pending is not none

  spec after = answered(device, region)
  spec disk = after.region.disk
  claim if has_left(after.region, device, unit) {
    after.device.carts.is_gone(unit)
      or any change in disk.journal[..disk.shared_size()] { change.ends(unit) }
  }

  if has_left(after.region, device, unit) {
    prove after.region.carts.was_taken_from(device.viewpoint(), unit, disk.journal)
    if after.region.carts.was_taken_from(device.viewpoint(), unit, disk.unshared())
        and after.region.carts.tally.gone_if_given(unit.addition) is some(gone) {
      prove after.reply.summary.takes(unit)
        or after.reply.summary.lines.has(Line { addition: unit.addition, gone })
    }
  }
}
