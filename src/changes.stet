// What can happen to a cart, an order or the warehouse. A removal or a checkout names the units
// that it had seen, so it means the same thing in every region, whenever it arrives.
import ./guests { SignIn }
import ./units { Addition, Cart, Count, Line, Stamp, Unit }

// The first `count` units of a line.
pub data Cut { line: Line, count: Count } where count <= line.quantity()

// Buys all that's left of each line. With a warehouse it's an order, and has its device's count.
pub data Checkout { stamp: Stamp, cart: Cart, lines: List<Line>, number: Count? = none }

pub data OrderName { device: Text, number: Count }

// The stamp tells a repeat of a request that was accepted from a new one that comes too late.
pub data Cancel { stamp: Stamp, order: OrderName }

// What the warehouse did with an order. Every order runs to the end of its additions, so the units
// that earlier ones have shipped are the last of a line.
pub data Settlement { order: OrderName, shipped: List<Cut>, refunded: List<Line> }

// The region that had the warehouse gives it up to another. Moves are numbered from 1, so the
// greatest says where it is.
pub data Handover { number: Count, to: Text }
pub Handover is Ordered

pub type Change =
  | add(Addition)
  | remove(List<Cut>, from: Cart)
  | checkout(Checkout)
  | sign_in(SignIn)
  | cancel(Cancel)
  | settle(Settlement)
  | hand_over(Handover)

pub fn Checkout.order_name(self) -> OrderName? {
  OrderName { device: @stamp.device, number: try @number }
}

// Whether it's a removal or a checkout from a screen of this cart. A region that's behind on
// sign-ins may have the units in another.
pub fn Change.takes_from(self, cart: Cart) -> Bool {
  match self {
    :remove(_, from) => from == cart
    :checkout(checkout) => checkout.cart == cart
    :add(_) | :sign_in(_) | :cancel(_) | :settle(_) | :hand_over(_) => false
  }
}

pub spec fn Cut.holds(self, unit: Unit) -> Bool {
  @line.holds(unit) and unit.index < @line.gone + @count
}

pub spec fn Checkout.buys(self, unit: Unit) -> Bool {
  any line in @lines { line.holds(unit) }
}

pub spec fn Settlement.ships(self, unit: Unit) -> Bool {
  any cut in @shipped { cut.holds(unit) }
}

pub spec fn Settlement.refunds(self, unit: Unit) -> Bool {
  any line in @refunded { line.holds(unit) }
}

// Whether it ships this unit, or an earlier one of the same addition.
pub spec fn Settlement.reaches(self, unit: Unit) -> Bool {
  any cut in @shipped { cut.line.holds(unit) }
}

// Whether each unit of the checkout is either shipped or refunded, and no other unit is.
pub spec fn Settlement.divides(self, checkout: Checkout) -> Bool {
  every unit: Unit {
    checkout.buys(unit) == (@ships(unit) or @refunds(unit))
      and not (@ships(unit) and @refunds(unit))
  }
}

// Whether the change tells a replica that this unit was added.
pub spec fn Change.mentions(self, unit: Unit) -> Bool {
  match self {
    :add(addition) => addition == unit.addition
    :remove(cuts, _) => any cut in cuts { cut.line.addition == unit.addition }
    :checkout(checkout) => any line in checkout.lines { line.addition == unit.addition }
    :sign_in(_) | :cancel(_) | :settle(_) | :hand_over(_) => false
  }
}

// Whether the change takes this unit out of its cart, or had seen that it was already gone.
pub spec fn Change.ends(self, unit: Unit) -> Bool {
  match self {
    :add(_) | :sign_in(_) | :cancel(_) | :settle(_) | :hand_over(_) => false
    :remove(cuts, _) => any cut in cuts { cut.holds(unit) or cut.line.has_lost(unit) }
    :checkout(checkout) => any line in checkout.lines { line.holds(unit) or line.has_lost(unit) }
  }
}

pub spec fn Change.cancels(self, order: OrderName) -> Bool {
  self is :cancel(cancel) and cancel.order == order
}

// Whether a journal that has the change has all of `earlier` before it.
pub spec fn Change.comes_after(self, earlier: [Change], journal: [Change]) -> Bool {
  every at in 0..journal.size {
    if journal[at] == self {
      every change in earlier { journal[..at].has(change) }
    }
  }
}

// How each addition that the change names stands after it.
pub fn Change.lines_after(self) -> List<Line> {
  claim every unit: Unit {
    @mentions(unit) == any line in result { line.addition == unit.addition }
  }

  claim every unit: Unit {
    @ends(unit) == any line in result { line.has_lost(unit) }
  }

  match self {
    :add(addition) => [Line { addition, gone: 0 }]
    :remove(cuts, _) => cuts.map(cut => Line { ..cut.line, gone: cut.line.gone + cut.count })
    :checkout(checkout) => checkout.lines.map(line => Line { ..line, gone: line.addition.count })
    :sign_in(_) | :cancel(_) | :settle(_) | :hand_over(_) => []
  }
}

pub spec fn shown_quantity(lines: [Line], item: Str) -> Int {
  lines.sum(line => if line.addition.item == item { line.addition.count - line.gone } else { 0 })
}

// The units of an item on a screen, one by one from the top.
pub spec fn shown_units(lines: [Line], item: Str) -> [Unit] {
  claim result.size == shown_quantity(lines, item)
  claim every unit: Unit {
    result.has(unit) == (unit.addition.item == item and any line in lines { line.holds(unit) })
  }

  last = lines.last() else return []
  above = shown_units(lines[..lines.size - 1], item)
  if last.addition.item == item { above + last.units() } else { above }
}

// Whether the cuts take the first `count` units of the item on the screen, and no others.
pub spec fn takes_top_units(cuts: [Cut], screen: [Line], item: Str, count: Int) -> Bool {
  0 <= count <= shown_quantity(screen, item) and every unit: Unit {
    shown_units(screen, item)[..count].has(unit) == any cut in cuts { cut.holds(unit) }
  }
}

pub fn quantity(lines: [Line], item: Str) -> i128 {
  claim result == shown_quantity(lines, item)

  var total: i128 = 0
  for line in lines {
    if line.addition.item == item { total += line.quantity() }
  }

  total
}

// Chooses `count` units of an item from a screen, from the top. Screens list their oldest lines
// first, so two devices that lower a quantity choose the same units, even if one has seen newer
// additions than the other. Returns none if the screen shows too few.
pub fn choose_units(screen: [Line], item: Str, count: Count) -> List<Cut>? {
  claim (result is none) == (shown_quantity(screen, item) < count)
  claim if result is some(cuts) { cuts.sum(cut => cut.count) == count }
  claim if result is some(cuts) {
    every cut in cuts { screen.has(cut.line) and cut.line.addition.item == item }
  }

  claim if result is some(cuts) { takes_top_units(cuts, screen, item, count) }
  claim if screen.first_where(line => line.addition.item == item) is some(top) {
    if count <= top.quantity() { result == [Cut { line: top, count }] }
  }

  var cuts = List<Cut>(), missing: Int = count
  for at, line in screen {
    invariant missing == max(count - shown_quantity(screen[..at], item), 0)
    invariant cuts.sum(cut => cut.count) + missing == count
    invariant takes_top_units(cuts, screen[..at], item, count - missing)

    taken = min(missing, line.quantity())
    if line.addition.item != item or taken == 0 { continue }
    cuts.push(Cut { line, count: taken })
    missing -= taken
  }

  if missing == 0 { cuts } else { none }
}
