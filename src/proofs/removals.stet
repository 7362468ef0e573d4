// Lemmas that count the units which removals take.
part of promises

spec fn removes_top_units(change: Change, seen: [Line], item: Str, count: Int) -> Bool {
  change is :remove(cuts, _)
    and changes.takes_top_units(cuts, seen, item, count)
    and every cut in cuts { seen.has(cut.line) }
}

spec fn is_distinct(listed: [Unit]) -> Bool { listed.all_distinct(unit => unit) }

proof fn units_are_listed_once(lines: [Line], item: Str) {
  require has_no_repeats(lines)
  decreases lines.size

  claim is_distinct(shown_units(lines, item))

  if lines.size > 0 { units_are_listed_once(lines[..lines.size - 1], item) }
}

proof fn same_units_same_size(a: [Unit], b: [Unit]) {
  require is_distinct(a), is_distinct(b)
  require every unit in a { b.has(unit) }
  require every unit in b { a.has(unit) }
  decreases a.size

  claim a.size == b.size

  if a.last() is some(last) and b.find(last) is some(at) {
    same_units_same_size(a[..a.size - 1], b.without(at))
  }
}

proof fn only_top_units_go(
  before: Carts,
  after: Carts,
  change: Change,
  device: Device,
  asked_at: Size,
  item: Str,
  count: Int,
) {
  require before.covers(device.carts), after.follows(before, change)
  require removes_top_units(change, device.seen_lines(asked_at), item, count)

  spec chosen = shown_units(device.seen_lines(asked_at), item)[..count]
  claim every unit: Unit {
    every holder: Cart {
      after.holds(holder, unit) == (before.holds(holder, unit) and not chosen.has(unit))
    }
  }

  claim every other: Carts {
    if before.covers(other) { after.covers(other) }
  }
}

proof fn quantity_drops(before: Carts, after: Carts, cart: Cart, item: Str, a: [Unit], b: [Unit]) {
  require is_distinct(a), is_distinct(b)
  require every unit: Unit {
    after.holds(cart, unit) == (before.holds(cart, unit) and not a.has(unit) and not b.has(unit))
  }

  spec held = shown_units(before.screen(cart), item)
  spec left = shown_units(after.screen(cart), item)
  claim held.size - left.size == held.count(unit => a.has(unit) or b.has(unit))
  claim if (a + b).all(unit => held.has(unit)) {
    held.size - left.size == a.size + b.size - a.count(unit => b.has(unit))
  }

  // Neither screen lists a unit twice, so each quantity is the size of a set.
  units_are_listed_once(before.screen(cart), item)
  units_are_listed_once(after.screen(cart), item)
  count_taken(held, left, a, b)
}

proof fn count_taken(held: [Unit], left: [Unit], a: [Unit], b: [Unit]) {
  require is_distinct(held), is_distinct(left), is_distinct(a), is_distinct(b)
  require every unit: Unit {
    left.has(unit) == (held.has(unit) and not a.has(unit) and not b.has(unit))
  }

  claim held.size - left.size == held.count(unit => a.has(unit) or b.has(unit))
  claim if (a + b).all(unit => held.has(unit)) {
    held.size - left.size == a.size + b.size - a.count(unit => b.has(unit))
  }

  same_units_same_size(left, held.filter(unit => not (a.has(unit) or b.has(unit))))
  if (a + b).all(unit => held.has(unit)) {
    same_units_same_size(
      held.filter(unit => a.has(unit) or b.has(unit)),
      a.filter(unit => not b.has(unit)) + b,
    )
  }
}
