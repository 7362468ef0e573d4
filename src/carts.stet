// One replica of the carts. Changes can be applied in any order, and any number of times.
import ./changes { Change }
import ./units { Cart, Line, Tally, Unit }

pub type Carts { tally: Tally }
  // A unit that was bought or removed stays gone.
  claim every method {
    every unit: Unit {
      if (old self).is_gone(unit) { @is_gone(unit) }
    }
  }

pub spec fn Carts.knows(self, unit: Unit) -> Bool { @tally.gone(unit.addition) is not none }

pub spec fn Carts.is_gone(self, unit: Unit) -> Bool {
  @tally.gone(unit.addition) is some(gone) and unit.index < gone
}

pub spec fn Carts.holds(self, cart: Cart, unit: Unit) -> Bool {
  @knows(unit) and not @is_gone(unit) and unit.addition.cart == cart
}

pub fn Carts.new() -> Carts {
  claim every unit: Unit { not result.knows(unit) }

  Carts { tally: Tally.new() }
}

pub fn Carts.apply(edit self, change: Change) {
  claim every unit: Unit {
    @knows(unit) == ((old self).knows(unit) or change.mentions(unit))
  }

  claim every unit: Unit {
    @is_gone(unit) == ((old self).is_gone(unit) or change.ends(unit))
  }

  @merge_lines(change.lines_after())
}

fn Carts.merge_lines(edit self, lines: [Line]) {
  claim every unit: Unit {
    @knows(unit) == ((old self).knows(unit) or any line in lines { line.addition == unit.addition })
  }

  claim every unit: Unit {
    @is_gone(unit) == ((old self).is_gone(unit) or any line in lines { line.has_lost(unit) })
  }

  for line in lines { @tally.merge(line) }
}

// What the cart holds, with its oldest additions first.
pub fn Carts.screen(self, cart: Cart) -> List<Line> {
  claim every unit: Unit {
    @holds(cart, unit) == any line in result { line.holds(unit) }
  }

  claim every line in result {
    line.quantity() > 0 and @tally.gone(line.addition) == line.gone
  }

  claim units.has_no_repeats(result)
  claim every i in 1..result.size { result[i - 1].addition.stamp <= result[i].addition.stamp }

  var lines = @tally.lines(cart)
  lines.sort_by(line => line.addition.stamp)
  lines
}
