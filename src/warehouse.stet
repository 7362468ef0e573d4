// Decides which of an order's units to ship, and which to refund.
import ./changes { Cut, Settlement }
import ./orders { Order }
import ./units { Line, Unit, UnitSet }

// `shipped` has the units that other orders have shipped.
pub fn settle(order: Order, shipped: UnitSet) -> Settlement {
  claim result.order == order.name and result.divides(order.checkout)
  claim every unit: Unit {
    result.ships(unit)
      == (order.checkout.buys(unit) and not order.is_cancelled and not shipped.holds(unit))
  }

  // Each cut stops just where the shipped units begin.
  claim every unit: Unit {
    if result.reaches(unit) { result.ships(unit) or shipped.holds(unit) }
  }

  if order.is_cancelled {
    return Settlement { order: order.name, shipped: [], refunded: order.checkout.lines }
  }

  var settlement = Settlement { order: order.name, shipped: [], refunded: [] }
  for line in order.checkout.lines {
    count = line.addition.count
    refund_from = max(line.gone, shipped.starts.get(line.addition) else count)
    if refund_from > line.gone {
      settlement.shipped.push(Cut { line, count: refund_from - line.gone })
    }

    if refund_from < count { settlement.refunded.push(Line { ..line, gone: refund_from }) }
  }

  settlement
}
