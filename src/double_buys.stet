// Finds the units that were bought in more than one checkout.
import ./changes { Checkout }
import ./units { Line, Unit, UnitSet }

fn add_bought(edit bought: UnitSet, checkout: Checkout) {
  claim every unit: Unit {
    bought.holds(unit) == ((old bought).holds(unit) or checkout.buys(unit))
  }

  for line in checkout.lines { bought.add(line) }
}

fn add_bought_again(edit again: UnitSet, bought: UnitSet, checkout: Checkout) {
  claim every unit: Unit {
    again.holds(unit) == ((old again).holds(unit) or (bought.holds(unit) and checkout.buys(unit)))
  }

  for line in checkout.lines {
    if bought.starts.get(line.addition) is some(start) {
      again.add(Line { ..line, gone: max(start, line.gone) })
    }
  }
}

pub spec fn is_bought_twice(checkouts: [Checkout], unit: Unit) -> Bool {
  checkouts.count(checkout => checkout.buys(unit)) >= 2
}

// Each checkout has to be listed once.
pub fn find(checkouts: [Checkout]) -> List<Line> {
  claim every unit: Unit {
    is_bought_twice(checkouts, unit) == any line in result { line.holds(unit) }
  }

  claim units.has_no_repeats(result)

  var once = UnitSet.new(), twice = UnitSet.new()
  for at, checkout in checkouts {
    invariant every unit: Unit {
      once.holds(unit) == (checkouts[..at].count(earlier => earlier.buys(unit)) >= 1)
    }

    invariant every unit: Unit { twice.holds(unit) == is_bought_twice(checkouts[..at], unit) }

    add_bought_again(edit twice, once, checkout)
    add_bought(edit once, checkout)
  }

  twice.starts.map((addition, gone) => Line { addition, gone })
}
