import ./samples { ann, at, line }
import ./changes { Checkout, OrderName }

const first = OrderName { device: "phone", number: 1 }

fn settled_after(bought: [Line], shipped_before: [Line], is_cancelled: Bool = false) -> Settlement {
  var shipped = UnitSet.new()
  for earlier in shipped_before { shipped.add(earlier) }
  checkout = Checkout { stamp: at(9), cart: ann, lines: bought, number: 1 }
  settle(Order { name: first, checkout, is_cancelled, settlement: none }, shipped)
}

test "an order ships the units that no other has, and the rest are refunded" {
  milk = line(1, 5, "milk", gone: 1)
  tea = line(2, 2, "tea", gone: 1)
  jam = line(3, 1, "jam")
  expect settled_after([milk, tea, jam], [line(1, 5, "milk", gone: 3), line(2, 2, "tea")])
    == Settlement {
      order: first,
      shipped: [Cut { line: milk, count: 2 }, Cut { line: jam, count: 1 }],
      refunded: [line(1, 5, "milk", gone: 3), tea],
    }
}

test "a cancelled order is refunded whole" {
  milk = line(1, 5, "milk", gone: 1)
  expect settled_after([milk], [], is_cancelled: true)
    == Settlement { order: first, shipped: [], refunded: [milk] }
}
