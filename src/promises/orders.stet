// Which cancels are saved, and what the warehouse ships.
part of promises

// A shopper cancels a guest's order. If the earliest sign-in that their device or its region has
// heard of is another shopper's, the region saves nothing.
pub proof fn stranger_cannot_cancel(
  device: Device,
  region: Region,
  request: Request,
  cancel: Cancel,
  first: SignIn,
) {
  require device.pending == request, request.change() == :cancel(cancel)
  require device.orders.placed.get(cancel.order)?.cart == :guest(first.guest)
  require device.cart is :shopper(shopper) and shopper != first.shopper

  spec on_device = device.owners.winner(first.guest)
  spec in_region = region.carts.guests.winner(first.guest)
  claim if (on_device == first or in_region == first)
      and guests.earlier(on_device, first) == first
      and guests.earlier(in_region, first) == first {
    served(region, request).region.disk.journal == region.disk.journal
  }
}

// A device that has heard that an order is settled can't cancel it, even in a region that hasn't.
pub proof fn settled_order_cannot_be_cancelled(
  device: Device,
  region: Region,
  request: Request,
  cancel: Cancel,
) {
  require device.pending == request, request.change() == :cancel(cancel)
  require device.orders.settlements.has(cancel.order)

  spec after = served(region, request)
  claim after.region.disk.journal == region.disk.journal
  claim region.disk.journal.has(:cancel(cancel)) or after.reply.refusal is some(:already_settled(_))
}

// The warehouse's journal starts sound, and Region.ship keeps it so. So does anything else that the
// region hears, as long as no settlement is made elsewhere. A crash leaves the journal as it was.
// `move_brings_everything` carries it over to the next region.
pub proof fn warehouse_stays_sound(before: [Change], after: [Change]) {
  require before.is_empty() or is_sound(before)
  require every change in before { after.has(change) }
  require every change in after { before.has(change) or change is not :settle(_) }

  claim is_sound(after)
}

// Whichever of the warehouse's settlements a region has heard of, they ship no unit twice, and it
// has the same one for an order as the warehouse does.
pub proof fn nothing_is_settled_twice(warehouse: Region, region: Region, order: OrderName) {
  require is_sound(warehouse.disk.journal)
  require every change in region.disk.journal {
    warehouse.disk.journal.has(change) or change is not :settle(_)
  }

  claim does_nothing_twice(region.disk.journal)
  claim if region.orders.settlements.get(order) is some(settlement) {
    warehouse.orders.settlements.get(order) == settlement
  }
}

fn after_ship(region: Region) -> Region {
  require region.has_warehouse()

  var shipper = copy region
  _ = shipper.ship()
  shipper
}

// After a ship, each order that the warehouse has heard of is settled, with each of its units
// either shipped or refunded. If nobody cancelled it, they've all been shipped, in that order or
// another.
pub proof fn ship_leaves_nothing_owed(warehouse: Region, checkout: Checkout, name: OrderName) {
  require warehouse.has_warehouse(), is_sound(warehouse.disk.journal)
  require warehouse.disk.journal.has(:checkout(checkout)), checkout.order_name() == name
  require every change in warehouse.disk.journal {
    if change is :checkout(other) and other.order_name() == name { other == checkout }
  }

  spec after = after_ship(warehouse)
  claim after.orders.settlements.get(name) is some(settlement) and settlement.divides(checkout)
  claim has_cancel(warehouse.disk.journal, name) or every unit: Unit {
    if checkout.buys(unit) { has_shipped(after.disk.journal, unit) }
  }
}
