// One replica of the carts. Changes can be applied in any order, and any number of times.
import ./changes { Change }
import ./guests { Guests, SignIn }
import ./units { Addition, Cart, Line, Tally, Unit }

pub type Carts { pub readonly tally: Tally, pub readonly guests: Guests }
  // A unit that was bought or removed stays gone.
  claim every method {
    every unit: Unit {
      if (old self).is_gone(unit) { @is_gone(unit) }
    }
  }

pub spec fn Carts.knows(self, unit: Unit) -> Bool {
  @tally.gone_if_given(unit.addition) is not none
}

pub spec fn Carts.is_gone(self, unit: Unit) -> Bool {
  unit.index < @tally.gone_with_hearsay(unit.addition)
}

pub spec fn Carts.holds(self, cart: Cart, unit: Unit) -> Bool {
  @knows(unit) and not @is_gone(unit) and @guests.home(unit.addition.cart) == cart
}

// The replica knows what these changes say, and nothing else. Their order and repeats don't matter.
pub spec fn Carts.reflects(self, history: [Change]) -> Bool {
  (every unit: Unit {
    @knows(unit) == any change in history { change.mentions(unit) }
  })
    and (every unit: Unit {
      @is_gone(unit) == any change in history { change.ends(unit) }
    })
    and (every guest: Text {
      if @guests.winner(guest) is some(first) {
        history.has(:sign_in(first)) and first.guest == guest
      }
    })
    and every change in history {
      if change is :sign_in(sign_in) {
        @guests.winner(sign_in.guest) is some(first)
          and first <= sign_in
          and @guests.was_folded_into(:guest(sign_in.guest), :shopper(sign_in.shopper))
      }
    }
}

// The replica has heard all that `other` has.
pub spec fn Carts.covers(self, other: Carts) -> Bool {
  (every unit: Unit {
    if other.knows(unit) { @knows(unit) }
  })
    and (every unit: Unit {
      if other.is_gone(unit) { @is_gone(unit) }
    })
    and every guest: Text {
      if other.guests.winner(guest) is some(sign_in) { @guests.has_heard(sign_in) }
    }
}

pub fn Carts.new() -> Carts {
  claim every unit: Unit { not result.knows(unit) and not result.is_gone(unit) }
  claim every guest: Text { result.guests.winner(guest) is none }

  Carts { tally: Tally.new(), guests: Guests.new() }
}

pub fn Carts.of(history: [Change]) -> Carts {
  claim result.reflects(history)

  var carts = Carts.new()
  for at, change in history {
    invariant carts.reflects(history[..at])

    carts.apply(change)
  }

  carts
}

// The replica is `before` with this one change applied.
pub spec fn Carts.follows(self, before: Carts, change: Change) -> Bool {
  (every unit: Unit {
    @knows(unit) == (before.knows(unit) or change.mentions(unit))
  })
    and (every unit: Unit {
      @is_gone(unit) == (before.is_gone(unit) or change.ends(unit))
    })
    and (if change is :sign_in(sign_in) {
      @guests.has_recorded(before.guests, sign_in)
    } else {
      identical(@guests, before.guests)
    })
    and every guest: Text {
      if change is :sign_in(sign_in) and sign_in.guest == guest {
        @guests.winner(guest) == guests.earlier(before.guests.winner(guest), sign_in)
      } else {
        @guests.winner(guest) == before.guests.winner(guest)
      }
    }
}

pub fn Carts.apply(edit self, change: Change) {
  claim @follows(old self, change)

  if change is :sign_in(sign_in) { @guests.fold(sign_in) }
  @merge_lines(change.lines_after())
}

fn Carts.merge_lines(edit self, lines: [Line]) {
  claim every unit: Unit {
    @knows(unit) == ((old self).knows(unit) or any line in lines { line.addition == unit.addition })
  }

  claim every unit: Unit {
    @is_gone(unit) == ((old self).is_gone(unit) or any line in lines { line.has_lost(unit) })
  }

  claim identical(@guests, old @guests)

  for line in lines { @tally.merge(line) }
}

pub spec fn Carts.shows(self, cart: Cart, line: Line) -> Bool {
  @guests.home(line.addition.cart) == cart
    and @tally.gone_if_given(line.addition) == line.gone
    and line.gone < line.addition.count
}

fn Carts.unsorted_lines(self, cart: Cart) -> List<Line> {
  claim every line: Line { result.has(line) == @shows(cart, line) }
  claim units.has_no_repeats(result)

  var lines = List<Line>()
  sources = @guests.sources(cart).keys()
  for at, source in sources {
    invariant every line: Line {
      lines.has(line) == (@shows(cart, line) and sources[..at].has(line.addition.cart))
    }

    invariant units.has_no_repeats(lines)

    lines.append(@tally.lines(source))
  }

  lines
}

// What the cart holds, with its oldest additions first.
pub fn Carts.screen(self, cart: Cart) -> List<Line> {
  claim every line: Line { result.has(line) == @shows(cart, line) }
  claim every unit: Unit {
    @holds(cart, unit) == any line in result { line.holds(unit) }
  }

  claim units.has_no_repeats(result)
  claim every i in 1..result.size { result[i - 1].addition.stamp <= result[i].addition.stamp }
  claim every i in 1..result.size {
    result[i - 1].addition.stamp.time <= result[i].addition.stamp.time
  }

  var lines = @unsorted_lines(cart)
  lines.sort_by(line => line.addition.stamp)
  prove every unit: Unit {
    if @holds(cart, unit) and @tally.gone_if_given(unit.addition) is some(gone) {
      lines.has(Line { addition: unit.addition, gone })
    }
  }

  lines
}

// Who is asking about a cart: a device that shows `cart` now, and may have begun as a guest's. It
// may yet see that guest cart's units, as any shopper's.
pub data Viewpoint { cart: Cart, opened_with: Cart }

// Whether a region that's behind could offer the device units that were added to `source`.
pub fn Carts.concerns(self, viewpoint: Viewpoint, source: Cart) -> Bool {
  source == viewpoint.cart
    or source == viewpoint.opened_with
    or @guests.was_folded_into(source, viewpoint.cart)
}

// Whether one of the changes took the unit from the device's cart, or from one that concerns it.
pub spec fn Carts.was_taken_from(self, viewpoint: Viewpoint, unit: Unit, recent: [Change]) -> Bool {
  any change in recent {
    change.ends(unit)
      and (change.takes_from(viewpoint.cart) or @concerns(viewpoint, unit.addition.cart))
  }
}

// Leaves out the additions that a summary has `listed` anyway.
fn Carts.taken_from(
  self,
  viewpoint: Viewpoint,
  recent: [Change],
  listed: Set<Addition>,
) -> List<Line> {
  claim every unit: Unit {
    (@was_taken_from(viewpoint, unit, recent) and not listed.has(unit.addition))
      == any line in result { line.has_lost(unit) }
  }

  recent.flat_map(change => change.lines_after().filter(line => {
    line.gone > 0
      and (change.takes_from(viewpoint.cart) or @concerns(viewpoint, line.addition.cart))
      and not listed.has(line.addition)
  }))
}

// The part of a replica that a device needs in order to show one cart. `taken` says only which
// units are gone, since the rest of those lines may be in another cart.
pub data Summary { lines: List<Line>, taken: List<Line>, sign_ins: List<SignIn> }

// Whether the summary gives the replica's own line for each addition that's in the cart or is
// remembered, tells of the other units that recent changes took, and makes nothing up. It also
// gives the winner for each guest cart that the device may have to show units from, or that its
// shopper lost.
pub spec fn Summary.describes(
  self,
  replica: Carts,
  viewpoint: Viewpoint,
  remembered: [Addition],
  recent: [Change],
) -> Bool {
  (every line: Line {
    @lines.has(line)
      == (replica.shows(viewpoint.cart, line)
        or (replica.tally.gone_if_given(line.addition) == line.gone
          and remembered.has(line.addition)))
  })
    and (every unit: Unit {
      is_listed = remembered.has(unit.addition)
        or any line in @lines { line.addition == unit.addition }
      @takes(unit) == (replica.was_taken_from(viewpoint, unit, recent) and not is_listed)
    })
    and (every sign_in in @sign_ins { replica.guests.winner(sign_in.guest) == sign_in })
    and @names_winner(replica, viewpoint.cart)
    and @names_lost_carts(replica, viewpoint.cart)
    and (every addition in remembered { @names_winner(replica, addition.cart) })
    and every line in @lines { @names_winner(replica, line.addition.cart) }
}

pub spec fn Summary.takes(self, unit: Unit) -> Bool {
  any line in @taken { line.has_lost(unit) }
}

pub spec fn Summary.names_winner(self, replica: Carts, cart: Cart) -> Bool {
  if cart is :guest(name) and replica.guests.winner(name) is some(winner) {
    @sign_ins.has(winner)
  } else {
    true
  }
}

pub spec fn Summary.names_lost_carts(self, replica: Carts, cart: Cart) -> Bool {
  every source: Cart {
    if replica.guests.was_folded_into(source, cart) and replica.guests.home(source) != cart {
      @names_winner(replica, source)
    }
  }
}

// Covers what the cart holds, the `remembered` additions, which may have left it, and the units
// that the `recent` changes took.
pub fn Carts.summary(
  self,
  viewpoint: Viewpoint,
  remembered: [Addition],
  recent: [Change],
) -> Summary {
  claim result.describes(self, viewpoint, remembered, recent)

  cart = viewpoint.cart
  var additions = Set.of(remembered)
  shown = @unsorted_lines(cart)
  for line in shown { additions.add(line.addition) }
  prove every addition: Addition {
    additions.has(addition)
      == (remembered.has(addition) or any line in shown { line.addition == addition })
  }

  prove every line: Line {
    if @tally.gone_if_given(line.addition) == line.gone {
      additions.has(line.addition) == (remembered.has(line.addition) or @shows(cart, line))
    }
  }

  var sources = Set.of(@guests.lost_by(cart))
  sources.add(cart)
  for addition in additions { sources.add(addition.cart) }
  prove sources.has(cart)
  prove every source: Cart {
    if @guests.was_folded_into(source, cart) and @guests.home(source) != cart {
      sources.has(source)
    }
  }

  prove every addition in additions { sources.has(addition.cart) }

  Summary {
    lines: @tally.lines_of(additions),
    taken: @taken_from(viewpoint, recent, additions),
    sign_ins: @guests.winners_of(sources),
  }
}

// The replica knows what `before` did and what the summary says, and nothing else.
pub spec fn Carts.has_merged(self, before: Carts, summary: Summary) -> Bool {
  (every unit: Unit {
    @knows(unit)
      == (before.knows(unit) or any line in summary.lines { line.addition == unit.addition })
  })
    and (every unit: Unit {
      @is_gone(unit)
        == (before.is_gone(unit)
          or summary.takes(unit)
          or any line in summary.lines { line.has_lost(unit) })
    })
    and @guests.has_folded(before.guests, summary.sign_ins)
}

pub fn Carts.merge(edit self, summary: Summary) {
  claim @has_merged(old self, summary)

  @guests.fold_all(summary.sign_ins)
  @merge_lines(summary.lines)
  for line in summary.taken { @tally.note_gone(line) }
}
