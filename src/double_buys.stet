// Finds the units that were bought in more than one checkout.
import ./changes { Checkout }
import ./units { Addition, Line, Unit }

// A set of units. A checkout buys each addition from some index to its end, so that index is
// enough.
type UnitSet { starts: Map<Addition, Int> = Map() }
  claim every addition, start in @starts { 0 <= start <= addition.count }

spec fn UnitSet.holds(self, unit: Unit) -> Bool {
  @starts.get(unit.addition) is some(start) and unit.index >= start
}

fn UnitSet.add(edit self, line: Line) {
  claim every unit: Unit { @holds(unit) == ((old self).holds(unit) or line.holds(unit)) }

  edit start = @starts.get_or_insert(line.addition, line.gone)
  start = min(start, line.gone)
}

fn UnitSet.add_bought(edit self, checkout: Checkout) {
  claim every unit: Unit {
    @holds(unit) == ((old self).holds(unit) or checkout.buys(unit))
  }

  for line in checkout.lines { @add(line) }
}

fn UnitSet.add_bought_again(edit self, bought: UnitSet, checkout: Checkout) {
  claim every unit: Unit {
    @holds(unit) == ((old self).holds(unit) or (bought.holds(unit) and checkout.buys(unit)))
  }

  for line in checkout.lines {
    if bought.starts.get(line.addition) is some(start) {
      @add(Line { ..line, gone: max(start, line.gone) })
    }
  }
}

pub spec fn is_bought_twice(checkouts: [Checkout], unit: Unit) -> Bool {
  checkouts.count(checkout => checkout.buys(unit)) >= 2
}

// Each checkout has to be listed once.
pub fn find(checkouts: [Checkout]) -> List<Line> {
  claim every unit: Unit {
    is_bought_twice(checkouts, unit) == any line in result { line.holds(unit) }
  }

  claim units.has_no_repeats(result)

  var once = UnitSet {}, twice = UnitSet {}
  for at, checkout in checkouts {
    invariant every unit: Unit {
      once.holds(unit) == (checkouts[..at].count(earlier => earlier.buys(unit)) >= 1)
    }

    invariant every unit: Unit { twice.holds(unit) == is_bought_twice(checkouts[..at], unit) }

    twice.add_bought_again(once, checkout)
    once.add_bought(checkout)
  }

  twice.starts.map((addition, gone) => Line { addition, gone })
}
