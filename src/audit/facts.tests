// The audit's own account of the rules: what follows from the things that somebody has heard.
import ../changes { Checkout, OrderName, Settlement }
import ../guests { SignIn }
import ../protocol { Refusal }
import ../units { Cart, Unit }
import ../world { Answer }
import ./unit_lists { units_taken }

// What one change says, or what a region or a device has heard.
pub data Facts {
  added: Set<Unit> = Set(),
  gone: Set<Unit> = Set(),
  taken: Set<(Cart, Unit)> = Set(),  // With the cart that the shopper took each from.
  sign_ins: Set<SignIn> = Set(),
  orders: Map<OrderName, Checkout> = Map(),
  cancels: Set<OrderName> = Set(),
  settlements: Map<OrderName, Settlement> = Map(),
}

pub fn Facts.include(edit self, other: Facts) {
  @added.add_all(other.added)
  @gone.add_all(other.gone)
  @taken.add_all(other.taken)
  @sign_ins.add_all(other.sign_ins)
  for name, checkout in other.orders { @orders[name] = checkout }
  @cancels.add_all(other.cancels)
  for name, settlement in other.settlements { @settlements[name] = settlement }
}

pub fn Facts.first_sign_in(self, guest: Str) -> SignIn? {
  @sign_ins.keys().filter(sign_in => sign_in.guest == guest).min_by(sign_in => sign_in.stamp)
}

pub fn Facts.home(self, cart: Cart) -> Cart {
  :guest(guest) = cart else return cart
  :shopper(@first_sign_in(guest)?.shopper else return cart)
}

fn Facts.owner(self, unit: Unit) -> Cart { @home(unit.addition.cart) }

fn Facts.left(self) -> List<Unit> { @added.difference(@gone).keys() }

pub fn Facts.cart(self, cart: Cart) -> List<Unit> {
  @left().filter(unit => @owner(unit) == cart).sorted_by(unit => (unit.addition.stamp, unit.index))
}

// The guest carts that have ever been folded into this one.
fn Facts.folded_into(self, cart: Cart) -> List<Cart> {
  @sign_ins.keys()
    .filter(sign_in => cart == :shopper(sign_in.shopper))
    .map(sign_in => Cart.guest(sign_in.guest))
}

// Those of them that another shopper has won.
pub fn Facts.lost_by(self, cart: Cart) -> List<Cart> {
  @folded_into(cart).filter(source => @home(source) != cart)
}

// What has left the device's cart, or a guest cart that was its own, whoever has that now.
pub fn Facts.gone_from(self, cart: Cart, opened_with: Cart) -> Set<Unit> {
  sources = @folded_into(cart) + [cart, opened_with]
  @gone.filter(unit => sources.has(unit.addition.cart) or @taken.has((cart, unit)))
}

// The part that a reply tells: about the cart, and about what the device had been shown.
pub fn Facts.news_for(self, device: Facts, cart: Cart, opened_with: Cart) -> Facts {
  additions = Set.of((@cart(cart) + device.left()).map(unit => unit.addition))
  sources = Set.of(additions.map(addition => addition.cart) + [cart] + @lost_by(cart))
  Facts {
    added: @added.filter(unit => additions.has(unit.addition)),
    gone: @gone.filter(unit => additions.has(unit.addition)).union(@gone_from(cart, opened_with)),
    sign_ins: @sign_ins.filter(sign_in => sources.has(:guest(sign_in.guest))),
  }
}

// Why a region that has heard this has to refuse a new request, from a device that `knows` that.
pub fn Facts.refusal(self, answer: Answer, seen: Set<Unit>, knows: Facts) -> Refusal? {
  if answer.action is :checkout and units_taken(answer, seen).any(unit => @gone.has(unit)) {
    return :out_of_date
  }

  if answer.request.change() is some(:cancel(cancel)) {
    if knows.settlements.has(cancel.order) { return :already_settled(none) }
    if @settlements.get(cancel.order) is some(settlement) { return :already_settled(settlement) }
    :guest(guest) = knows.orders[cancel.order].cart else return none
    :shopper(shopper) = answer.request.viewpoint.cart else return none
    first = try Facts { sign_ins: @sign_ins.union(knows.sign_ins) }.first_sign_in(guest)
    return if first.shopper == shopper { none } else { :not_own_order(first) }
  }

  :sign_in(sign_in) = try answer.request.change() else return none
  if @first_sign_in(sign_in.guest) is some(first) { return :already_folded(first) }
  known = try knows.first_sign_in(sign_in.guest)
  if known.shopper != sign_in.shopper { :already_folded(known) } else { none }
}
