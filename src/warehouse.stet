// Decides which of an order's units to ship, and which to refund.
import ./changes { Checkout, Cut, OrderName, Settlement }
import ./units { Line, Unit, UnitSet }

// `shipped` has the units that other orders have shipped.
pub fn settle(order: OrderName, checkout: Checkout, shipped: UnitSet) -> Settlement {
  claim result.order == order and result.divides(checkout)
  claim every unit: Unit {
    result.ships(unit) == (checkout.buys(unit) and not shipped.holds(unit))
  }

  // Each cut stops just where the shipped units begin.
  claim every unit: Unit {
    if result.reaches(unit) { result.ships(unit) or shipped.holds(unit) }
  }

  var settlement = Settlement { order, shipped: [], refunded: [] }
  for line in checkout.lines {
    count = line.addition.count
    refund_from = max(line.gone, shipped.starts.get(line.addition) else count)
    if refund_from > line.gone {
      settlement.shipped.push(Cut { line, count: refund_from - line.gone })
    }

    if refund_from < count { settlement.refunded.push(Line { ..line, gone: refund_from }) }
  }

  settlement
}
