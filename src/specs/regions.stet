// The terms that a region's claims use. They're written apart from the code, and never run.
part of regions

pub type DiskPart = journal | refused_cancels | copied(peer: Text) | acknowledged(peer: Text)

// Apart from these parts, the disk is as it was `before`.
pub spec fn Disk.changed_only(self, before: Disk, parts: [DiskPart]) -> Bool {
  @name == before.name
    and @first_warehouse == before.first_warehouse
    and (parts.has(:journal) or @journal == before.journal)
    and (parts.has(:refused_cancels) or identical(@refused_cancels, before.refused_cancels))
    and (every peer: Text {
      parts.has(:copied(peer)) or @copied_from(peer) == before.copied_from(peer)
    })
    and every peer: Text {
      parts.has(:acknowledged(peer)) or @acknowledged_by(peer) == before.acknowledged_by(peer)
    }
}

// Why the region has to refuse the request, or none if it has to accept it. It never refuses a
// look, a listing, an addition, a removal, or a repeat of anything that it has saved.
pub spec fn Region.due_refusal(self, request: Request) -> Refusal? {
  if request.change() is some(change) and @disk.journal.has(change) { return none }
  match request.operation {
    :look | :list_orders(_) | :add(_) | :remove(_, _) => none
    :checkout(checkout) => @due_checkout_refusal(checkout)
    :sign_in(sign_in, known_owner) => @due_sign_in_refusal(sign_in, known_owner)
    :cancel(cancel, known) => @due_cancel_refusal(cancel, known)
  }
}

// A new checkout is refused just if the region knows that one of its units is gone.
pub spec fn Region.due_checkout_refusal(self, checkout: Checkout) -> Refusal? {
  is_stale = any unit: Unit { checkout.buys(unit) and @carts.is_gone(unit) }
  if is_stale { :out_of_date } else { none }
}

// A new sign-in is refused just if the region knows whose the guest cart is, or else the device has
// heard that it's another shopper's. The refusal says whose.
pub spec fn Region.due_sign_in_refusal(self, sign_in: SignIn, known_owner: SignIn?) -> Refusal? {
  match @carts.guests.winner(sign_in.guest) {
    some(first) => :already_folded(first)
    none if known_owner is some(known) and known.shopper != sign_in.shopper =>
      :already_folded(known)
    none => none
  }
}

// A new cancel is refused if the device or the region has heard that the order is settled, and a
// device that hadn't is told how. Otherwise it's refused just if it has been before, or the region
// knows that another shopper signed in before the device's did. That refusal names the sign-in.
pub spec fn Region.due_cancel_refusal(self, cancel: Cancel, known: KnownOfOrder) -> Refusal? {
  if known.is_settled {
    :already_settled(none)
  } else if @orders.settlements.get(cancel.order) is some(settlement) {
    :already_settled(settlement)
  } else if @disk.refused_cancels.get(cancel) is some(first) {
    :not_own_order(first)
  } else if known.own_sign_in is some(own)
      and @carts.guests.winner(own.guest) is some(first)
      and first < own
      and first.shopper != own.shopper {
    :not_own_order(first)
  } else {
    none
  }
}

// A change that's accepted is saved and applied, once. A cancel of another shopper's order is
// marked as refused. Nothing else is saved.
pub spec fn Region.has_saved(self, before: Region, request: Request, refusal: Refusal?) -> Bool {
  journal = before.disk.journal
  (if request.change() is some(change) and refusal is none and not journal.has(change) {
    @disk.journal == journal + [change] and @carts.follows(before.carts, change)
  } else {
    @disk.journal == journal and identical(@carts, before.carts)
  })
    and every cancel: Cancel {
      @disk.refused_cancels.has(cancel)
        == (before.disk.refused_cancels.has(cancel)
          or (request.change() == :cancel(cancel) and refusal is some(:not_own_order(_))))
    }
}

// The region hasn't just sold a unit that it had heard that another checkout bought.
pub spec fn Region.resells_nothing(self, before: Region, request: Request) -> Bool {
  :checkout(checkout) = request.operation else return true
  @disk.journal == before.disk.journal or every unit: Unit {
    every change in before.disk.journal {
      if change is :checkout(earlier) { not (earlier.buys(unit) and checkout.buys(unit)) }
    }
  }
}

// The reply names the sign-in that was accepted or that its refusal gives, and those that have the
// guest carts of the orders that it lists, and no others.
pub spec fn Region.names_just_the_owners(self, request: Request, reply: Reply) -> Bool {
  every sign_in: SignIn {
    reply.owners.has(sign_in)
      == (reply.refusal == :already_folded(sign_in)
        or reply.refusal == :not_own_order(sign_in)
        or (reply.refusal is none and request.change() == :sign_in(sign_in))
        or (@carts.guests.winner(sign_in.guest) == sign_in
          and any order in reply.orders { order.checkout.cart == :guest(sign_in.guest) }))
  }
}

pub spec fn Region.has_settled_every_order(self) -> Bool {
  every change in @disk.journal {
    if change is :checkout(checkout) and checkout.order_name() is some(name) {
      @orders.settlements.has(name)
    }
  }
}

// All that's new in the journal is settlements, and one ships nothing if `before` had a cancel.
pub spec fn adds_only_settlements(journal: [Change], before: [Change]) -> Bool {
  every change in journal {
    before.has(change)
      or (change is :settle(settlement)
        and (settlement.shipped.is_empty() or not has_cancel(before, settlement.order)))
  }
}

// Whether this is a peer, and all that the region counts as acknowledged is really in its journal.
pub spec fn Region.has_delivered(self, peer: Str, journal: [Change]) -> Bool {
  @disk.acknowledged_by(peer) is some(size)
    and size <= @disk.journal.size
    and every i in 0..size { journal.has(@disk.journal[i]) }
}

// Whether all that the region counts as copied from this peer's journal is really in its own.
pub spec fn Region.has_copied(self, peer: Str, journal: [Change]) -> Bool {
  @disk.copied_from(peer) <= journal.size
    and every i in 0..@disk.copied_from(peer) { @disk.journal.has(journal[i]) }
}

// Whether each change from `start` on is in the source, and follows all that it follows there.
pub spec fn keeps_order(journal: [Change], start: Size, source: [Change]) -> Bool {
  every at in start..journal.size {
    any origin in 0..source.size {
      source[origin] == journal[at] and every i in 0..origin { journal[..at].has(source[i]) }
    }
  }
}
