import ./samples { ann, at, line }

fn find_in(baskets: [List<Line>]) -> List<Line> {
  var checkouts = List<Checkout>()
  for time, lines in baskets {
    checkouts.push(Checkout { stamp: at(time), cart: ann, lines })
  }

  find(checkouts)
}

test "buying the same item again isn't buying the same units" {
  expect find_in([[line(1, 2, "milk")], [line(2, 2, "milk")]]).is_empty()
}

test "a unit that one device had removed was bought only by the other" {
  expect find_in([[line(1, 3, "milk"), line(2, 1, "tea")], [line(1, 3, "milk", gone: 1)]])
    == [line(1, 3, "milk", gone: 1)]
}

test "units in three checkouts are flagged once" {
  baskets: List<List<Line>> = [
    [line(1, 5, "milk", gone: 4)],
    [line(1, 5, "milk")],
    [line(1, 5, "milk", gone: 2)],
  ]
  expect find_in(baskets) == [line(1, 5, "milk", gone: 2)]
}
