// Decides where the warehouse is, and which of an order's units it ships and refunds.
import ./changes { Change, Checkout, Cut, Handover, OrderName, Settlement }
import ./orders { Order }
import ./units { Line, Unit, UnitSet }

// The last handover that's known, once this change has been heard of too.
pub fn later_handover(known: Handover?, change: Change) -> Handover? {
  :hand_over(heard) = change else return known
  if known is some(last) and heard <= last { last } else { heard }
}

pub fn last_handover(journal: [Change]) -> Handover? {
  claim is_last_handover(result, journal)

  var last: Handover? = none
  for change in journal { last = later_handover(last, change) }
  last
}

pub spec fn is_last_handover(known: Handover?, journal: [Change]) -> Bool {
  (if known is some(last) { journal.has(:hand_over(last)) } else { true })
    and every change in journal {
      if change is :hand_over(handover) { known is some(last) and handover <= last }
    }
}

// `shipped` has the units that other orders have shipped.
pub fn settle(order: Order, shipped: UnitSet) -> Settlement {
  claim result.order == order.name and result.divides(order.checkout)
  claim every unit: Unit {
    result.ships(unit)
      == (order.checkout.buys(unit) and not order.is_cancelled and not shipped.holds(unit))
  }

  claim if order.is_cancelled { result.shipped.is_empty() }

  // Nor does it name a unit twice, unless the checkout does.
  claim every unit: Unit {
    result.shipped.count(cut => cut.holds(unit))
      <= order.checkout.lines.count(line => line.holds(unit))
  }

  // Each cut stops just where the shipped units begin.
  claim every unit: Unit {
    if result.reaches(unit) { result.ships(unit) or shipped.holds(unit) }
  }

  if order.is_cancelled {
    return Settlement { order: order.name, shipped: [], refunded: order.checkout.lines }
  }

  var settlement = Settlement { order: order.name, shipped: [], refunded: [] }
  for line in order.checkout.lines {
    count = line.addition.count
    refund_from = max(line.gone, shipped.starts.get(line.addition) else count)
    if refund_from > line.gone {
      settlement.shipped.push(Cut { line, count: refund_from - line.gone })
    }

    if refund_from < count { settlement.refunded.push(Line { ..line, gone: refund_from }) }
  }

  settlement
}

pub spec fn has_shipped(journal: [Change], unit: Unit) -> Bool {
  any change in journal { change is :settle(settlement) and settlement.ships(unit) }
}

pub spec fn has_cancel(journal: [Change], order: OrderName) -> Bool {
  any change in journal { change.cancels(order) }
}

// No order has two settlements, and no unit is shipped by two.
pub spec fn does_nothing_twice(journal: [Change]) -> Bool {
  every first in journal {
    every second in journal {
      if first is :settle(a) and second is :settle(b) and a != b {
        a.order != b.order and every unit: Unit { not (a.ships(unit) and b.ships(unit)) }
      }
    }
  }
}

// The settlement accounts for each unit of this order. Unless the order was cancelled, a unit is
// refunded only if it has been shipped in another.
pub spec fn is_fair(settlement: Settlement, checkout: Checkout, journal: [Change]) -> Bool {
  checkout.order_name() == settlement.order
    and settlement.divides(checkout)
    and (has_cancel(journal, settlement.order) or every unit: Unit {
      if checkout.buys(unit) { has_shipped(journal, unit) }
    })
}

// What's always true of the warehouse's journal. The last part says that the shipped units of each
// addition run to its end, which is what lets a UnitSet stand for them.
pub spec fn is_sound(journal: [Change]) -> Bool {
  does_nothing_twice(journal)
    and (every change in journal {
      if change is :settle(settlement) {
        any other in journal {
          other is :checkout(checkout) and is_fair(settlement, checkout, journal)
        }
      }
    })
    and every change in journal {
      every unit: Unit {
        if change is :settle(settlement) and settlement.reaches(unit) { has_shipped(journal, unit) }
      }
    }
}
