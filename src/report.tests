import ./samples { ann, at, line }

test "a cart lists each item once, in order" {
  expect contents([line(1, 3, "milk", gone: 1), line(2, 6, "eggs"), line(3, 2, "milk")])
    == "6 eggs, 4 milk"
  expect contents([]) == "nothing"
}

test "a flag says which checkouts bought the units" {
  checkouts = [
    Checkout { stamp: at(9), cart: ann, lines: [line(1, 3, "milk", gone: 1)] },
    Checkout { stamp: at(7), cart: :guest("g"), lines: [line(2, 1, "milk")] },
    Checkout { stamp: at(5), cart: ann, lines: [line(1, 3, "milk")] },
  ]

  expect checkouts_section(checkouts) == """
    Checkouts:
      #1 ann on phone: 3 milk
      #2 guest g on phone: 1 milk
      #3 ann on phone: 2 milk
    Bought more than once:
      2 milk, of the 3 added on phone: #1 bought 3, #3 bought 2
    """
}

test "with no checkouts, both sections say so" {
  expect checkouts_section([]) == "Checkouts: none\nBought more than once: none"
}
