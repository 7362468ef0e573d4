import ./samples { line }

const screen: List<Line> = [line(1, 3, "milk", gone: 1), line(2, 6, "eggs"), line(3, 2, "milk")]

test "a quantity adds up what's left of each addition" {
  expect quantity(screen, "milk") == 4 and quantity(screen, "tea") == 0
}

test "a quantity can be larger than any one addition" {
  most = Int.max_value()
  expect quantity([line(1, most, "rice"), line(2, most, "rice")], "rice") == i128(most) * 2
}

test "lowering a quantity takes units from the top of the screen" {
  expect choose_units(screen, "milk", 1) == [Cut { line: screen[0], count: 1 }]
  expect choose_units(screen, "milk", 3)
    == [Cut { line: screen[0], count: 2 }, Cut { line: screen[2], count: 1 }]
}

test "a quantity can't go below zero" { expect choose_units(screen, "milk", 5) is none }
