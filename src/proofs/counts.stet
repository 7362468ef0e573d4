// A lemma that leads from facts about single units to the count of those that are gone.
part of promises

spec fn agree_on(a: Carts, b: Carts, unit: Unit) -> Bool {
  a.knows(unit) == b.knows(unit) and a.is_gone(unit) == b.is_gone(unit)
}

proof fn same_units_same_count(a: Carts, b: Carts, addition: Addition) {
  require every unit: Unit {
    if unit.addition == addition { agree_on(a, b, unit) }
  }

  claim a.tally.gone_if_given(addition) == b.tally.gone_if_given(addition)

  // If the counts differed, so would the unit just past the smaller one.
  index = min(a.tally.gone_if_given(addition) else 0, b.tally.gone_if_given(addition) else 0)
  prove agree_on(a, b, Unit { addition, index: min(index, addition.count - 1) })
}
