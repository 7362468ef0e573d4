// Lemmas that lead from facts about single units to facts about lines and quantities.
part of promises

spec fn agree_on(a: Carts, b: Carts, unit: Unit) -> Bool {
  a.knows(unit) == b.knows(unit) and a.is_gone(unit) == b.is_gone(unit)
}

proof fn same_units_same_count(a: Carts, b: Carts, addition: Addition) {
  require every unit: Unit {
    if unit.addition == addition { agree_on(a, b, unit) }
  }

  claim a.tally.gone_if_given(addition) == b.tally.gone_if_given(addition)

  // If the counts differed, so would the unit just past the smaller one.
  index = min(a.tally.gone_if_given(addition) else 0, b.tally.gone_if_given(addition) else 0)
  prove agree_on(a, b, Unit { addition, index: min(index, addition.count - 1) })
}

proof fn same_lines_same_quantity(a: [Line], b: [Line], item: Str) {
  require has_no_repeats(a), has_no_repeats(b)
  require every line in a { b.has(line) }
  require every line in b { a.has(line) }
  decreases a.size

  claim shown_quantity(a, item) == shown_quantity(b, item)

  if a.last() is some(last) and b.find(last) is some(at) {
    same_lines_same_quantity(a[..a.size - 1], b.without(at), item)
  }
}

// `b` is `a`, but for one unit less in the line `top`.
proof fn one_line_lowered(a: [Line], b: [Line], top: Line) {
  require has_no_repeats(a), has_no_repeats(b), a.has(top), top.gone < top.addition.count
  require every line in a { line.addition == top.addition or b.has(line) }
  require every line in b {
    if line.addition == top.addition { line.gone == top.gone + 1 } else { a.has(line) }
  }

  require top.gone + 1 == top.addition.count or any line in b { line.addition == top.addition }

  spec item = top.addition.item
  claim shown_quantity(b, item) == shown_quantity(a, item) - 1

  if a.find(top) is some(at) {
    if b.find_where(line => line.addition == top.addition) is some(lowered) {
      same_lines_same_quantity(a.without(at), b.without(lowered), item)
    } else {
      same_lines_same_quantity(a.without(at), b, item)
    }
  }
}

proof fn one_unit_gone(before: Carts, after: Carts, cart: Cart, top: Line) {
  require before.shows(cart, top)
  require every guest: Text { before.guests.winner(guest) == after.guests.winner(guest) }
  require every unit: Unit {
    if unit.addition == top.addition {
      after.knows(unit) and after.is_gone(unit) == (unit.index <= top.gone)
    } else {
      agree_on(before, after, unit)
    }
  }

  spec item = top.addition.item
  claim shown_quantity(after.screen(cart), item) == shown_quantity(before.screen(cart), item) - 1

  prove every addition: Addition {
    if addition != top.addition {
      before.tally.gone_if_given(addition) == after.tally.gone_if_given(addition)
    }
  } by {
    same_units_same_count(before, after, addition)
  }

  prove after.is_gone(Unit { addition: top.addition, index: top.gone })
  if top.gone + 1 < top.addition.count {
    prove not after.is_gone(Unit { addition: top.addition, index: top.gone + 1 })
    prove after.screen(cart).has(Line { ..top, gone: top.gone + 1 })
  }

  one_line_lowered(before.screen(cart), after.screen(cart), top)
}
