// What a region's reply leaves on a device's screen.
part of promises

// A late copy of a refused request is refused too, whatever else the region has saved by then.
// Region's own claims say that its disk keeps its journal and its refused cancels.
pub proof fn refusal_is_final(region: Region, later: Region, request: Request) {
  require every change in region.disk.journal { later.disk.journal.has(change) }
  require request.change() is some(change) and not later.disk.journal.has(change)

  spec first = served(region, request)
  claim if first.reply.refusal is not none
      and every cancel, _ in first.region.disk.refused_cancels {
        later.disk.refused_cancels.has(cancel)
      } {
    served(later, request).reply.refusal is not none
  }

  prove later.carts.covers(region.carts)

  if request.change() is some(:cancel(cancel))
      and region.orders.settlements.get(cancel.order) is some(settlement) {
    prove later.disk.journal.has(:settle(settlement))
  }
}

// An answer leaves nothing on the screen that the region knows is gone.
pub proof fn screen_drops_what_is_gone(device: Device, region: Region, unit: Unit) {
  require device.pending is not none

  spec after = answered(device, region)
  claim if after.region.carts.is_gone(unit) {
    every line in after.device.screen() { not line.holds(unit) }
  }

  learns_of_unit(
    device.carts, after.device.carts, after.region.carts, device.cart, after.reply.summary, unit,
  )
}

// Whether the region knows that the unit has left the device's cart, the one that the device was
// opened with, or a guest cart that was folded in for its shopper, whoever has that now.
spec fn has_left(region: Region, device: Device, unit: Unit) -> Bool {
  source = unit.addition.cart
  was_folded_in = any change in region.disk.journal {
    change is :sign_in(sign_in)
      and source == :guest(sign_in.guest)
      and device.cart == :shopper(sign_in.shopper)
  }

  was_taken_here = any change in region.disk.journal {
    change.ends(unit) and match change {
      :remove(_, from) => from == device.cart
      :checkout(checkout) => checkout.cart == device.cart
      else => false
    }
  }

  region.carts.is_gone(unit)
    and (source == device.cart or source == device.opened_with or was_folded_in or was_taken_here)
}

// A unit that had left the cart when a region answered a device isn't shown by any later answer,
// from that region or from a peer, however far behind. The device needn't ever have shown the unit.
pub proof fn moving_brings_nothing_back(
  device: Device,
  region: Region,
  later_device: Device,
  next_name: Text,
  next: Region,
  unit: Unit,
) {
  require device.pending is not none, later_device.pending is not none

  spec first = answered(device, region)
  claim if has_left(first.region, device, unit)
      and later_device.carts.covers(first.device.carts)
      and (first.region.has_delivered(next_name, next.disk.journal)
        or next.carts.covers(first.region.carts)) {
    every line in answered(later_device, next).device.screen() { not line.holds(unit) }
  }

  is_told_or_shared(device, region, unit)
  screen_drops_what_is_gone(later_device, next, unit)
}

// What a device was told that it bought or removed is off its screen. The device has it as gone,
// and Device's own claim says that it never forgets that, whichever region it moves to.
pub proof fn what_was_taken_leaves_the_screen(device: Device, region: Region, unit: Unit) {
  require device.pending is not none

  spec after = answered(device, region)
  claim if device.pending?.change() is some(change)
      and change.ends(unit)
      and after.reply.refusal is none {
    after.device.carts.is_gone(unit)
      and every line in after.device.screen() { not line.holds(unit) }
  }

  learns_of_unit(
    device.carts, after.device.carts, after.region.carts, device.cart, after.reply.summary, unit,
  )
}

// After an answer, the screen shows each unit that the region has in the cart, unless the device
// had heard that it's gone, or of an earlier sign-in from its guest cart than the region has.
pub proof fn screen_shows_what_region_holds(device: Device, region: Region, unit: Unit) {
  require device.pending is not none

  spec after = answered(device, region)
  claim if after.region.carts.holds(device.cart, unit)
      and not device.carts.is_gone(unit)
      and not knows_earlier_sign_in(device.carts, after.region.carts, unit.addition.cart) {
    any line in after.device.screen() { line.holds(unit) }
  }

  learns_of_unit(
    device.carts, after.device.carts, after.region.carts, device.cart, after.reply.summary, unit,
  )
}

spec fn knows_earlier_sign_in(device: Carts, region: Carts, cart: Cart) -> Bool {
  cart is :guest(guest)
    and device.guests.winner(guest) is some(sign_in)
    and not region.guests.has_heard(sign_in)
}

// If the region has heard all that the device has, one answer makes them show the same lines.
pub proof fn device_agrees_with_region(device: Device, region: Region, line: Line) {
  require device.pending is not none

  spec after = answered(device, region)
  claim if after.region.carts.covers(device.carts) {
    after.device.screen().has(line) == after.region.carts.screen(device.cart).has(line)
  }

  if after.region.carts.covers(device.carts) {
    catches_up(
      device.carts, after.device.carts, after.region.carts, device.cart, after.reply.summary, line,
    )
  }
}

// A device hears only what its regions have. So a region that has caught up with all of those
// meets the condition above.
pub proof fn device_makes_nothing_up(device: Device, region: Region, caught_up: Carts) {
  require device.pending is not none

  spec after = answered(device, region)
  claim if caught_up.covers(device.carts) and caught_up.covers(after.region.carts) {
    caught_up.covers(after.device.carts)
  }
}
