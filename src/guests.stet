// Which shopper each guest cart has been folded into.
//
// Folding copies nothing. It only says that the guest's units now count as the shopper's, so they
// keep their identities, and those that arrive after the sign-in follow the rest.
import ./units { Cart, Stamp }

// Of two sign-ins from one guest cart, the lesser wins.
pub data SignIn { stamp: Stamp, shopper: Text, guest: Text }
pub SignIn is Ordered

pub spec fn earlier(known: SignIn?, other: SignIn) -> SignIn {
  if known is some(sign_in) and sign_in <= other { sign_in } else { other }
}

// `by_shopper` lists every guest cart that a shopper has signed in from, even if the sign-in lost.
pub type Guests { winners: Map<Text, SignIn> = Map(), by_shopper: Map<Text, Set<Text>> = Map() }
  claim every guest, sign_in in @winners {
    sign_in.guest == guest and @by_shopper.get(sign_in.shopper) is some(names) and names.has(guest)
  }

pub fn Guests.new() -> Guests {
  claim every guest: Text { result.winner(guest) is none }

  Guests {}
}

pub fn Guests.winner(self, guest: Str) -> SignIn? {
  claim if result is some(sign_in) { sign_in.guest == guest }

  @winners.get(guest)
}

// The winning sign-in for each of these carts that has one.
pub fn Guests.winners_of(self, carts: Set<Cart>) -> List<SignIn> {
  claim every sign_in: SignIn {
    result.has(sign_in) == (carts.has(:guest(sign_in.guest)) and @winner(sign_in.guest) == sign_in)
  }

  carts.filter_map(cart => if cart is :guest(name) { @winner(name) } else { none })
}

// Whether a sign-in is known from `source` to `cart`, even one that has lost.
pub fn Guests.was_folded_into(self, source: Cart, cart: Cart) -> Bool {
  source is :guest(guest)
    and cart is :shopper(shopper)
    and @by_shopper.get(shopper) is some(names)
    and names.has(guest)
}

// The guest carts that were folded into this one, but are another shopper's.
pub fn Guests.lost_by(self, cart: Cart) -> List<Cart> {
  claim every source: Cart {
    result.has(source) == (@was_folded_into(source, cart) and @home(source) != cart)
  }

  :shopper(shopper) = cart else return []
  names = @by_shopper.get(shopper) else return []
  names.filter(name => @winners.get(name)?.shopper != shopper).map(name => Cart.guest(name))
}

// The sign-ins that are known, winners or not, are those that `before` had and this one.
pub spec fn Guests.has_recorded(self, before: Guests, sign_in: SignIn) -> Bool {
  every source: Cart {
    every cart: Cart {
      @was_folded_into(source, cart)
        == (before.was_folded_into(source, cart)
          or (source == :guest(sign_in.guest) and cart == :shopper(sign_in.shopper)))
    }
  }
}

pub fn Guests.fold(edit self, sign_in: SignIn) {
  claim @has_recorded(old self, sign_in)
  claim @winner(sign_in.guest) == earlier((old self).winner(sign_in.guest), sign_in)
  claim every other: Text {
    other == sign_in.guest or @winner(other) == (old self).winner(other)
  }

  @by_shopper.get_or_insert(sign_in.shopper, Set()).add(sign_in.guest)
  if @winner(sign_in.guest) is some(winner) and winner <= sign_in { return }
  @winners[sign_in.guest] = sign_in
}

// Whether a sign-in from the same guest cart is known that is this one, or beats it.
pub spec fn Guests.has_heard(self, sign_in: SignIn) -> Bool {
  @winner(sign_in.guest) is some(first) and first <= sign_in
}

// Each winner is the earliest of the one in `before` and these sign-ins.
pub spec fn Guests.has_folded(self, before: Guests, sign_ins: [SignIn]) -> Bool {
  (every guest: Text {
    if @winner(guest) is some(first) { before.winner(guest) == first or sign_ins.has(first) }
  })
    and (every guest: Text {
      if before.winner(guest) is some(known) { @has_heard(known) }
    })
    and every sign_in in sign_ins { @has_heard(sign_in) }
}

pub fn Guests.fold_all(edit self, sign_ins: [SignIn]) {
  claim @has_folded(old self, sign_ins)

  for at, sign_in in sign_ins {
    invariant @has_folded(old self, sign_ins[..at])

    @fold(sign_in)
  }
}

// The cart that shows the units that were added to this one.
pub fn Guests.home(self, cart: Cart) -> Cart {
  if cart is :guest(name) and @winner(name) is some(sign_in) { return :shopper(sign_in.shopper) }

  cart
}

// The carts whose units this one shows.
pub fn Guests.sources(self, cart: Cart) -> Set<Cart> {
  claim every source: Cart { result.has(source) == (@home(source) == cart) }

  var sources = Set<Cart>()
  if @home(cart) == cart { sources.add(cart) }
  if cart is :shopper(shopper) and @by_shopper.get(shopper) is some(names) {
    for name in names {
      invariant every source in sources { @home(source) == cart }
      invariant sources.has(cart)
      invariant every done in names {
        if not _rest.has(done) and @home(:guest(done)) == cart { sources.has(:guest(done)) }
      }

      if @home(:guest(name)) == cart { sources.add(:guest(name)) }
    }
  }

  sources
}
