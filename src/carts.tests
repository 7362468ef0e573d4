import ./changes { Checkout, choose_units, quantity }
import ./samples { addition, ann, at }

fn after(history: [Change]) -> Carts {
  var carts = Carts.new()
  for change in history { carts.apply(change) }
  carts
}

fn milk_after(history: [Change], cart: Cart = ann) -> i128 {
  quantity(after(history).screen(cart), "milk")
}

fn remove_one(seen: [Change]) -> Change {
  :remove(choose_units(after(seen).screen(ann), "milk", 1) else panic("there's no milk"))
}

fn check_out(seen: [Change]) -> Change {
  :checkout(Checkout { stamp: at(99), cart: ann, lines: after(seen).screen(ann) })
}

const three: Change = :add(addition(1, 3, "milk"))
const two_more: Change = :add(addition(2, 2, "milk"))

test "a checkout keeps the units that it hadn't seen" {
  expect milk_after([three, two_more, check_out([three])]) == 2
}

test "bought units don't come back when their addition arrives late, or again" {
  expect milk_after([check_out([three]), three, three]) == 0
}

test "two devices that remove the same unit lower the quantity by one" {
  expect milk_after([three, remove_one([three]), remove_one([three])]) == 2
}

test "they choose the same unit even if one has seen more, and in another order" {
  expect milk_after([three, two_more, remove_one([three]), remove_one([two_more, three])]) == 4
}

test "a removal that had seen another removal takes a second unit" {
  first = remove_one([three])
  expect milk_after([three, first, remove_one([three, first])]) == 1
}
