const ann: Cart = :shopper("ann")

const milk = Addition {
  stamp: Stamp { time: 1, device: "phone" },
  cart: ann,
  item: "milk",
  count: 3,
}

fn tally_of(gone_counts: [Int]) -> Tally {
  var tally = Tally.new()
  for gone in gone_counts { tally.merge(Line { addition: milk, gone }) }
  tally
}

test "an addition shows only in its own cart" {
  expect tally_of([0]).lines(ann) == [Line { addition: milk, gone: 0 }]
  expect tally_of([0]).lines(:guest("ann")).is_empty()
}

test "two reports of the same unit going count once" {
  expect tally_of([0, 1, 1]).lines(ann) == [Line { addition: milk, gone: 1 }]
}

test "a late addition doesn't bring units back" {
  expect tally_of([2, 0]).gone_if_given(milk) == 2
  expect tally_of([3, 0]).lines(ann).is_empty()
}

test "hearsay adds no units to a cart, and keeps those that are gone out of it" {
  var tally = Tally.new()
  for gone in [2, 1] { tally.note_gone(Line { addition: milk, gone }) }
  expect tally.lines(ann).is_empty()
  tally.merge(Line { addition: milk, gone: 0 })
  expect tally.lines(ann) == [Line { addition: milk, gone: 2 }]
  tally.note_gone(Line { addition: milk, gone: 3 })
  expect tally.lines(ann).is_empty()
}
