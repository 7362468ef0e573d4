// The rules that a phone or a laptop follows. It has one request open at a time.
part specs/devices

import ./carts { Carts, Viewpoint }
import ./changes { Cancel, Checkout, OrderName }
import ./guests { Guests, SignIn }
import ./orders { Order, Orders }
import ./protocol { KnownOfOrder, Operation, OrderQuery, Refusal, Reply, Request }
import ./screens { Screens }
import ./units { Addition, Cart, Count, Line, Stamp, Unit }

pub type Action =
  | look
  | add(count: Count, item: Text)
  | remove(count: Count, item: Text)
  | checkout
  | sign_in(shopper: Text)
  | move_to(region: Text)
  | orders
  | cancel(OrderName)

// An action, with a mark of what the device had shown when the shopper asked for it.
pub data Intent { action: Action, asked_at: Size }

// Why a device turns an action down without asking its region.
pub type Mistake =
  | too_few(shown: i128)
  | empty_cart
  | changed_while_waiting
  | no_guest_cart
  | no_such_order

// A device merges each reply into a replica of its own. If it just showed the latest reply, units
// would come back when it moved to a region that hadn't heard they were gone.
//
// It keeps sign-ins for two jobs, which need different ones:
// - `carts.guests` decides which units it shows. That has only those that came in a summary.
// - `owners` decides who it may fold its guest cart in for, and whose an order is. That has every
//   one that any reply has told of, since a summary may say nothing of an empty guest cart.
//
// With `carts.guests` alone, it could fold its guest cart in for a second shopper. With `owners`
// alone, a refusal or a listing in one region would hide units that another has in the cart.
pub type Device {
  pub readonly name: Text,
  pub readonly opened_with: Cart,
  pub readonly cart: Cart,
  pub readonly region: Text,
  pub readonly carts: Carts,
  pub readonly owners: Guests,
  pub readonly orders: Orders,  // Those that it has placed or listed.
  pub readonly screens: Screens,
  pub readonly clock: Int = 0,
  pub readonly pending: Request? = none,
  pub readonly has_warehouse: Bool,       // With one, its checkouts are orders, and have numbers.
  pub readonly next_checkout: Count = 1,  // Only those that are accepted count.
}
  claim @screens.latest == @carts.screen(@cart)

  // What counts as shown is just what has been on the screen, and since when.
  claim every method {
    @screens.extends(old @screens) and every addition: Addition {
      @screens.has_shown(addition)
        == ((old @screens).has_shown(addition)
          or any line in @screens.latest { line.addition == addition })
    }
  }

  // An open request asks about the device's cart, and about all that the device could be showing.
  claim if @pending is some(request) {
    request.viewpoint == @viewpoint() and every addition: Addition {
      request.remembered.has(addition)
        == (@carts.tally.gone_if_given(addition) is some(gone) and gone < addition.count)
    }
  }

  // It removes or buys only units that the device knows of, so the reply will cover them.
  claim if @pending?.change() is some(change) {
    every unit: Unit {
      if change.ends(unit) { @carts.knows(unit) }
    }
  }

  claim every method {
    every unit: Unit {
      if (old @carts).is_gone(unit) { @carts.is_gone(unit) }
    }
  }

  // An order's row never goes back to an earlier state.
  claim every method { @orders.extends(old @orders) }

  // It never forgets an owner, and an open sign-in names the earliest that it has heard of.
  claim every method {
    every sign_in: SignIn {
      if (old @owners).has_heard(sign_in) { @owners.has_heard(sign_in) }
    }
  }

  claim if @pending is some(request) and request.operation is :sign_in(sign_in, known_owner) {
    known_owner == @owners.winner(sign_in.guest)
  }

  // An open cancel is of an order that the device takes for its cart's, and says on what grounds.
  claim if @pending is some(request) and request.operation is :cancel(cancel, known) {
    @orders.placed.get(cancel.order) is some(checkout)
      and @owners.home(checkout.cart) == @cart
      and known.is_settled == @orders.settlements.has(cancel.order)
      and known.own_sign_in
        == if checkout.cart is :guest(guest) { @owners.winner(guest) } else { none }
  }

  // `owners` covers any sign-in that has had a say in its screens.
  claim every guest: Text {
    if @carts.guests.winner(guest) is some(sign_in) { @owners.has_heard(sign_in) }
  }

pub fn Device.new(name: Str, cart: Cart, region: Str, has_warehouse: Bool = false) -> Device {
  claim result.pending is none and result.cart == cart and result.region == region
  claim result.name == name and result.opened_with == cart
  claim every unit: Unit {
    not result.carts.knows(unit) and not result.carts.is_gone(unit)
  }

  claim every guest: Text { result.carts.guests.winner(guest) is none }
  claim every guest: Text { result.owners.winner(guest) is none }
  claim every addition: Addition { not result.screens.has_shown(addition) }
  claim result.has_warehouse == has_warehouse and result.next_checkout == 1

  Device {
    name,
    opened_with: cart,
    cart,
    region,
    carts: Carts.new(),
    owners: Guests.new(),
    orders: Orders.new(),
    screens: Screens.new(),
    has_warehouse,
  }
}

pub fn Device.viewpoint(self) -> Viewpoint { Viewpoint { cart: @cart, opened_with: @opened_with } }
pub fn Device.screen(self) -> List<Line> { @screens.latest }
pub fn Device.can_sign_in(self) -> Bool { @opened_with is :guest(_) }

// The orders that it knows and that are its present cart's, oldest first.
pub fn Device.listed_orders(self) -> List<Order> {
  claim every order in result {
    @orders.describes(order) and @owners.home(order.checkout.cart) == @cart
  }

  @orders.placed_from(@owners.sources(@cart))
}

// None unless the device holds the order as its present cart's.
fn Device.known_of_own_order(self, order: OrderName) -> KnownOfOrder? {
  checkout = try @orders.placed.get(order)
  if @owners.home(checkout.cart) != @cart { return none }
  KnownOfOrder {
    own_sign_in: if checkout.cart is :guest(guest) { @owners.winner(guest) } else { none },
    is_settled: @orders.settlements.has(order),
  }
}

// To be called when the shopper asks, even if the action has to wait for its turn.
pub fn Device.intent(self, action: Action) -> Intent {
  claim result.action == action and result.asked_at == @screens.mark()

  Intent { action, asked_at: @screens.mark() }
}

// The lines on the screen that the device had shown by `asked_at`, or that were added on it.
pub fn Device.seen_lines(self, asked_at: Size) -> List<Line> {
  claim every line: Line {
    result.has(line)
      == (@carts.screen(@cart).has(line)
        and (@screens.had_shown(line.addition, asked_at) or line.addition.stamp.device == @name))
  }

  claim units.has_no_repeats(result)
  claim every i in 1..result.size {
    result[i - 1].addition.stamp.time <= result[i].addition.stamp.time
  }

  // An action that didn't wait has seen the whole screen.
  claim if asked_at == @screens.mark() { result == @screen() }

  @screens.latest.filter(line => {
    line.addition.stamp.device == @name or @screens.had_shown(line.addition, asked_at)
  })
}

fn Device.operation_for(self, intent: Intent, stamp: Stamp) -> Operation {
  match intent.action {
    :look | :move_to(_) => :look
    :orders =>
      :list_orders(OrderQuery { carts: @owners.sources(@cart).keys(), known: @orders.all() })
    :add(count, item) => :add(Addition { stamp, cart: @cart, item, count })
    :remove(count, item) => {
      cuts = changes.choose_units(@seen_lines(intent.asked_at), item, count) else {
        shown = changes.quantity(@screen(), item)
        fail if shown < count { Mistake.too_few(shown) } else { Mistake.changed_while_waiting }
      }

      :remove(cuts, @cart)
    }
    :checkout => {
      lines = @seen_lines(intent.asked_at)
      if lines.is_empty() {
        fail if @screen().is_empty() { Mistake.empty_cart } else { Mistake.changed_while_waiting }
      }

      number: Count? = if @has_warehouse { @next_checkout } else { none }
      :checkout(Checkout { stamp, cart: @cart, lines, number })
    }
    :sign_in(shopper) => {
      :guest(guest) = @opened_with else fail Mistake.no_guest_cart
      :sign_in(SignIn { stamp, shopper, guest }, @owners.winner(guest))
    }
    :cancel(order) => {
      known = @known_of_own_order(order) else fail Mistake.no_such_order
      :cancel(Cancel { stamp, order }, known)
    }
  }
}

// Opens a request, which is to be sent to the device's region until `finish` takes a reply. The
// units are chosen here, once, so that a repeat can't take any others.
pub fn Device.begin(edit self, intent: Intent, now: Int) {
  require @pending is none

  spec screen = (old @carts).screen(old @cart)
  spec seen = (old self).seen_lines(intent.asked_at)
  claim fails == (old self).turns_down(intent.action, seen)
  claim (fails Mistake.changed_while_waiting) == (fails and shows_enough(screen, intent.action))
  claim if fails { identical(self, old self) }
  claim if succeeds {
    @has_begun(old self, intent.action) and @has_new_time(old self, now)
  }

  claim if succeeds {
    @asks_for(intent.action, seen) and @buys_just_what_was_seen(old self, intent)
  }

  time = max(now, @clock + 1)
  operation = @operation_for(intent, Stamp { time, device: @name })
  if intent.action is :sign_in(shopper) {
    @cart = :shopper(shopper)
    @screens.record(@carts.screen(@cart))
  }

  if intent.action is :move_to(region) { @region = region }
  @clock = time
  @pending = Request {
    number: time,
    viewpoint: @viewpoint(),
    remembered: @carts.tally.open_additions(),
    operation,
  }
}

// Returns the request that the reply answers, or none if the reply is a late or repeated one.
pub fn Device.finish(edit self, reply: Reply) -> Request? {
  claim result == if (old @pending)?.number == reply.number { old @pending } else { none }
  claim if result is none { identical(self, old self) }
  claim if result is some(request) {
    @has_finished(old self)
      and @carts.has_merged(old @carts, reply.summary)
      and @shows_its_cart()
      and @has_heard_owners(old self, reply)
      and @has_noted_orders(old self, request, reply.refusal)
  }

  if @pending?.number != reply.number { return none }
  request = try @pending.take()
  @carts.merge(reply.summary)
  @owners.fold_all(reply.summary.sign_ins)
  @owners.fold_all(reply.owners)
  @screens.record(@carts.screen(@cart))
  if reply.refusal is none and request.change() is some(change) {
    @orders.apply(change)
    if change is :checkout(_) { @next_checkout += 1 }
  }

  if reply.refusal is some(:already_settled(some(settlement))) {
    @orders.apply(:settle(settlement))
  }

  for order in reply.orders {
    if @owners.home(order.checkout.cart) == @cart { @orders.merge(order) }
  }

  request
}
