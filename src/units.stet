// The units in carts, and a tally of which ones are gone.
//
// Every unit has an identity: the addition that made it, and its index in that addition. Removals
// and checkouts use up an addition from index 0 upward, so one number says which of its units are
// gone, and two such numbers merge by taking the larger.

// When and where a change was made. A device never uses the same time twice.
pub data Stamp { time: Int, device: Text }
pub Stamp is Ordered

pub type Cart = shopper(Text) | guest(Text)
pub type Count = Int where it > 0

// One press of "add to cart".
pub data Addition { stamp: Stamp, cart: Cart, item: Text, count: Count }

pub data Unit { addition: Addition, index: Int } where 0 <= index < addition.count

// An addition as somebody saw it: the units below `gone` had been removed or bought.
pub data Line { addition: Addition, gone: Int } where 0 <= gone <= addition.count

pub fn Line.quantity(self) -> Int { @addition.count - @gone }

pub spec fn Line.holds(self, unit: Unit) -> Bool {
  unit.addition == @addition and unit.index >= @gone
}

pub spec fn Line.has_lost(self, unit: Unit) -> Bool {
  unit.addition == @addition and unit.index < @gone
}

// The units that the line holds, one by one.
pub spec fn Line.units(self) -> [Unit] {
  claim result.size == @addition.count - @gone
  claim every i, unit in result { unit.addition == @addition and unit.index == @gone + i }
  claim every unit: Unit { result.has(unit) == @holds(unit) }

  listed = range_list(@gone, @addition.count).map(index => Unit { addition: @addition, index })
  prove every unit: Unit {
    if @holds(unit) { listed[unit.index - @gone] == unit }
  }

  listed
}

pub spec fn has_no_repeats(lines: [Line]) -> Bool {
  every j in 0..lines.size {
    every i in 0..j { lines[i].addition != lines[j].addition }
  }
}

// A set of units. A checkout buys each addition from some index to its end, so that index is
// enough.
pub type UnitSet { pub readonly starts: Map<Addition, Int> = Map() }
  claim every addition, start in @starts { 0 <= start <= addition.count }

pub fn UnitSet.new() -> UnitSet {
  claim every unit: Unit { not result.holds(unit) }

  UnitSet {}
}

pub spec fn UnitSet.holds(self, unit: Unit) -> Bool {
  @starts.get(unit.addition) is some(start) and unit.index >= start
}

pub fn UnitSet.add(edit self, line: Line) {
  claim every unit: Unit { @holds(unit) == ((old self).holds(unit) or line.holds(unit)) }

  edit start = @starts.get_or_insert(line.addition, line.gone)
  start = min(start, line.gone)
}

// Additions that are used up are kept apart, so that showing a cart doesn't read its whole history.
// `hearsay` says how many units are gone from additions that the tally hasn't been given.
pub type Tally {
  open: Map<Cart, Map<Addition, Int>> = Map(),
  spent: Set<Addition> = Set(),
  hearsay: Map<Addition, Int> = Map(),
}
  claim every cart, additions in @open {
    every addition, gone in additions {
      addition.cart == cart and 0 <= gone < addition.count and not @spent.has(addition)
    }
  }

  claim every addition, gone in @hearsay { 0 <= gone <= addition.count }

pub fn Tally.new() -> Tally {
  claim every addition: Addition {
    result.gone_if_given(addition) is none and result.gone_with_hearsay(addition) == 0
  }

  Tally {}
}

// How many of the addition's units are gone, or none if the tally hasn't been given it.
pub fn Tally.gone_if_given(self, addition: Addition) -> Int? {
  claim if result is some(gone) { 0 <= gone <= addition.count }

  if @spent.has(addition) { return addition.count }
  (try @open.get(addition.cart)).get(addition)
}

// The same, but for an addition that it hasn't been given, it goes by hearsay, or else says 0.
pub fn Tally.gone_with_hearsay(self, addition: Addition) -> Int {
  claim 0 <= result <= addition.count
  claim if @gone_if_given(addition) is some(gone) { result == gone }

  @gone_if_given(addition) else @hearsay.get(addition) else 0
}

// A line carries its whole addition, so a removal can arrive before the addition does.
pub fn Tally.merge(edit self, line: Line) {
  claim @gone_if_given(line.addition) == max((old self).gone_with_hearsay(line.addition), line.gone)
  claim every other: Addition {
    other == line.addition
      or (@gone_if_given(other) == (old self).gone_if_given(other)
        and @gone_with_hearsay(other) == (old self).gone_with_hearsay(other))
  }

  addition = line.addition
  gone = max(@gone_with_hearsay(addition), line.gone)
  edit additions = @open.get_or_insert(addition.cart, Map())
  if gone < addition.count {
    additions[addition] = gone
  } else {
    additions.swap_remove(addition)
    @spent.add(addition)
  }
}

// Takes in which of the line's units are gone, and adds none of the rest to any cart.
pub fn Tally.note_gone(edit self, line: Line) {
  claim @gone_with_hearsay(line.addition)
    == max((old self).gone_with_hearsay(line.addition), line.gone)
  claim every other: Addition {
    (@gone_if_given(other) is none) == ((old self).gone_if_given(other) is none)
      and (other == line.addition
        or @gone_with_hearsay(other) == (old self).gone_with_hearsay(other))
  }

  if line.gone <= @gone_with_hearsay(line.addition) { return }
  if @gone_if_given(line.addition) is none {
    @hearsay[line.addition] = line.gone
  } else {
    @merge(line)
  }
}

// What's left of the additions that were made to this cart, in no particular order.
pub fn Tally.lines(self, cart: Cart) -> List<Line> {
  claim every line: Line {
    result.has(line)
      == (line.addition.cart == cart
        and @gone_if_given(line.addition) == line.gone
        and line.quantity() > 0)
  }

  claim has_no_repeats(result)

  additions = @open.get(cart) else return []
  additions.map((addition, gone) => Line { addition, gone })
}

// How each of these additions stands, leaving out those that the tally hasn't been given.
pub fn Tally.lines_of(self, additions: Set<Addition>) -> List<Line> {
  claim every line: Line {
    result.has(line)
      == (additions.has(line.addition) and @gone_if_given(line.addition) == line.gone)
  }

  additions.filter_map(addition => Line { addition, gone: try @gone_if_given(addition) })
}

// The additions that have units left, in every cart.
pub fn Tally.open_additions(self) -> List<Addition> {
  claim every addition: Addition {
    result.has(addition) == (@gone_if_given(addition) is some(gone) and gone < addition.count)
  }

  var all = List<Addition>()
  for _, additions in @open {
    invariant every addition: Addition {
      all.has(addition)
        == (@open.get(addition.cart) is some(listed)
          and listed.has(addition)
          and not _rest.has(addition.cart))
    }

    all.append(additions.keys())
  }

  all
}
