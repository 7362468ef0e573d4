// The terms that a device's claims use. They're written apart from the code, and never run.
part of devices

// Device's first claim says this too, but a proof can use that only if it sees `Carts.screen`
// return.
pub spec fn Device.shows_its_cart(self) -> Bool {
  (every line: Line { @screens.latest.has(line) == @carts.shows(@cart, line) })
    and every unit: Unit {
      @carts.holds(@cart, unit) == any line in @screens.latest { line.holds(unit) }
    }
}

// An action is turned down just when too little was seen, the kind of device rules it out, or the
// order isn't one that it knows as its present cart's.
pub spec fn Device.turns_down(self, action: Action, seen: [Line]) -> Bool {
  match action {
    :remove(count, item) => changes.shown_quantity(seen, item) < count
    :checkout => seen.is_empty()
    :sign_in(_) => @opened_with is :shopper(_)
    :cancel(order) =>
      not (@orders.placed.get(order) is some(checkout) and @owners.home(checkout.cart) == @cart)
    :look | :add(_, _) | :move_to(_) | :orders => false
  }
}

// Whether it's a removal or a checkout that the whole screen has enough for.
pub spec fn shows_enough(screen: [Line], action: Action) -> Bool {
  match action {
    :remove(count, item) => changes.shown_quantity(screen, item) >= count
    :checkout => not screen.is_empty()
    else => false
  }
}

// A sign-in switches the cart at once, and a move the region. The device hears nothing until
// there's an answer.
pub spec fn Device.has_begun(self, before: Device, action: Action) -> Bool {
  @cart == (if action is :sign_in(shopper) { :shopper(shopper) } else { before.cart })
    and @region == (if action is :move_to(region) { region } else { before.region })
    and identical(self, Device {
      ..before,
      cart: @cart,
      region: @region,
      screens: @screens,
      clock: @clock,
      pending: @pending,
    })
}

// No two requests share a time, even if the device's clock stops or goes back. Otherwise a request
// has the real time, which decides what counts as oldest and as first.
pub spec fn Device.has_new_time(self, before: Device, now: Int) -> Bool {
  @clock > before.clock and @pending?.number == @clock and (now <= before.clock or @clock == now)
}

// The open request says what the shopper asked for, under the device's latest stamp. A removal is
// for the oldest of the units that were `seen`, and a checkout for all of them.
pub spec fn Device.asks_for(self, action: Action, seen: [Line]) -> Bool {
  change = @pending?.change()
  stamp = Stamp { time: @clock, device: @name }
  match action {
    :look | :move_to(_) | :orders => change is none
    :add(count, item) => change == :add(Addition { stamp, cart: @cart, item, count })
    :remove(count, item) => change is some(:remove(cuts, from))
      and from == @cart
      and changes.takes_top_units(cuts, seen, item, count)
      and every cut in cuts { seen.has(cut.line) }
    :checkout => change is some(:checkout(checkout))
      and checkout.stamp == stamp
      and checkout.cart == @cart
      and checkout.lines == seen
      and checkout.number == if @has_warehouse { @next_checkout } else { none }
    :sign_in(shopper) =>
      @opened_with is :guest(guest) and change == :sign_in(SignIn { stamp, shopper, guest })
    :cancel(order) => change == :cancel(Cancel { stamp, order })
  }
}

// A checkout is for exactly the units in the cart that count as seen.
pub spec fn Device.buys_just_what_was_seen(self, before: Device, intent: Intent) -> Bool {
  if intent.action is not :checkout { return true }
  @pending?.change() is some(:checkout(checkout)) and every unit: Unit {
    checkout.buys(unit)
      == (before.carts.holds(before.cart, unit)
        and (before.screens.had_shown(unit.addition, intent.asked_at)
          or unit.addition.stamp.device == @name))
  }
}

// The request is closed, and nothing else has changed but what the device has heard and shown.
pub spec fn Device.has_finished(self, before: Device) -> Bool {
  @pending is none and identical(self, Device {
    ..before,
    carts: @carts,
    owners: @owners,
    orders: @orders,
    screens: @screens,
    pending: @pending,
    next_checkout: @next_checkout,
  })
}

// The device has heard of the sign-ins that the reply tells of, and has made up no others.
pub spec fn Device.has_heard_owners(self, before: Device, reply: Reply) -> Bool {
  every sign_in: SignIn {
    if reply.summary.sign_ins.has(sign_in) or reply.owners.has(sign_in) {
      @owners.has_heard(sign_in)
    } else {
      @owners.winner(sign_in.guest) != sign_in or before.owners.winner(sign_in.guest) == sign_in
    }
  }
}

// It keeps an order or a cancel that was accepted, and a settlement that a refusal tells of. Only a
// checkout that's accepted uses up a number.
pub spec fn Device.has_noted_orders(
  self,
  before: Device,
  request: Request,
  refusal: Refusal?,
) -> Bool {
  has_bought = request.operation is :checkout(_) and refusal is none
  @next_checkout == before.next_checkout + (if has_bought { 1 } else { 0 })
    and match (refusal, request.operation) {
      (none, :checkout(checkout)) if checkout.order_name() is some(name) => @orders.placed.has(name)
      (none, :cancel(cancel, _)) => @orders.cancelled.has(cancel.order)
      (some(:already_settled(some(settlement))), _) => @orders.settlements.has(settlement.order)
      else => true
    }
}
