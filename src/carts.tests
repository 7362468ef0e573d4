import ./changes { choose_units, quantity }
import ./samples { addition, ann, bob, checkout, sign_in, visitor }

fn milk_after(history: [Change], cart: Cart = ann) -> i128 {
  quantity(Carts.of(history).screen(cart), "milk")
}

fn remove_one(seen: [Change]) -> Change {
  :remove(choose_units(Carts.of(seen).screen(ann), "milk", 1) else panic("there's no milk"), ann)
}

fn check_out(seen: [Change]) -> Change { :checkout(checkout(99, Carts.of(seen).screen(ann))) }

const three: Change = :add(addition(1, 3, "milk"))
const two_more: Change = :add(addition(2, 2, "milk"))

test "a checkout keeps the units that it hadn't seen" {
  expect milk_after([three, two_more, check_out([three])]) == 2
}

test "bought units don't come back when their addition arrives late, or again" {
  expect milk_after([check_out([three]), three, three]) == 0
}

test "two devices that remove the same unit lower the quantity by one" {
  expect milk_after([three, remove_one([three]), remove_one([three])]) == 2
}

test "two devices choose the same unit even if one has seen more, and in another order" {
  expect milk_after([three, two_more, remove_one([three]), remove_one([two_more, three])]) == 4
}

test "a removal that had seen another removal takes a second unit" {
  first = remove_one([three])
  expect milk_after([three, first, remove_one([three, first])]) == 1
}

const guest_milk: Change = :add(addition(3, 2, "milk", visitor))

test "signing in moves a guest's units to the shopper's cart" {
  history = [three, guest_milk, :sign_in(sign_in(4, "ann"))]
  expect milk_after(history) == 5 and milk_after(history, visitor) == 0
}

test "a guest's units that the sign-in hadn't seen follow it" {
  expect milk_after([:sign_in(sign_in(4, "ann")), guest_milk]) == 2
}

test "folding a guest cart in twice adds nothing, even after its units were bought" {
  first = Change.sign_in(sign_in(4, "ann"))
  expect milk_after([guest_milk, first, :sign_in(sign_in(5, "ann"))]) == 2
  expect milk_after([
    guest_milk,
    first,
    check_out([guest_milk, first]),
    :sign_in(sign_in(5, "ann")),
  ]) == 0
}

test "of two shoppers, the one who signed in first gets the guest's units" {
  var history = [guest_milk, :sign_in(sign_in(4, "bob")), :sign_in(sign_in(5, "ann"))]
  if each(false, true) { history.reverse() }
  expect milk_after(history, bob) == 2 and milk_after(history, ann) == 0
}

test "sign-ins at the same time are settled the same way in either order" {
  var history = [guest_milk, :sign_in(sign_in(4, "bob")), :sign_in(sign_in(4, "ann"))]
  if each(false, true) { history.reverse() }
  expect milk_after(history, bob) == 0 and milk_after(history, ann) == 2
}
