// What a region or a device has heard of orders. It can hear things in any order, and again.
import ./changes { Change, Checkout, OrderName, Settlement }
import ./units { Cart, Unit, UnitSet }

// An order as somebody knows it.
pub data Order { name: OrderName, checkout: Checkout, is_cancelled: Bool, settlement: Settlement? }

// `unsettled` and `shipped` save each `ship` from reading all the earlier ones.
pub type Orders {
  pub readonly placed: Map<OrderName, Checkout> = Map(),
  pub readonly cancelled: Set<OrderName> = Set(),  // It may name orders that haven't arrived yet.
  pub readonly settlements: Map<OrderName, Settlement> = Map(),
  unsettled: Set<OrderName> = Set(),
  pub readonly shipped: UnitSet = UnitSet.new(),
}
  claim every name: OrderName {
    @unsettled.has(name) == (@placed.has(name) and not @settlements.has(name))
  }

  claim every method { @extends(old self) }

// Nothing that `earlier` had heard has been forgotten or changed.
pub spec fn Orders.extends(self, earlier: Orders) -> Bool {
  (every name, checkout in earlier.placed { @placed.get(name) == checkout })
    and (every name in earlier.cancelled { @cancelled.has(name) })
    and every name, settlement in earlier.settlements { @settlements.get(name) == settlement }
}

// It knows what these changes say, and nothing else.
pub spec fn Orders.reflects(self, history: [Change]) -> Bool {
  (every name, checkout in @placed {
    history.has(:checkout(checkout)) and checkout.order_name() == name
  })
    and (every name: OrderName {
      @cancelled.has(name) == any change in history { change.cancels(name) }
    })
    and (every name, settlement in @settlements {
      history.has(:settle(settlement)) and settlement.order == name
    })
    and (every change in history {
      match change {
        :checkout(checkout) => not (checkout.order_name() is some(name) and not @placed.has(name))
        :settle(settlement) => @settlements.has(settlement.order)
        else => true
      }
    })
    and every unit: Unit {
      @shipped.holds(unit)
        == any change in history { change is :settle(settlement) and settlement.reaches(unit) }
    }
}

pub fn Orders.new() -> Orders {
  claim result.placed.is_empty() and result.cancelled.is_empty() and result.settlements.is_empty()
  claim every unit: Unit { not result.shipped.holds(unit) }

  Orders {}
}

pub fn Orders.of(history: [Change]) -> Orders {
  claim result.reflects(history)

  var orders = Orders.new()
  for at, change in history {
    invariant orders.reflects(history[..at])

    orders.apply(change)
  }

  orders
}

// It's `before` with this one change applied.
pub spec fn Orders.follows(self, before: Orders, change: Change) -> Bool {
  (every name: OrderName {
    if change is :checkout(checkout) and checkout.order_name() == name {
      @placed.get(name) == (before.placed.get(name) else checkout)
    } else {
      @placed.get(name) == before.placed.get(name)
    }
  })
    and (every name: OrderName {
      @cancelled.has(name) == (before.cancelled.has(name) or change.cancels(name))
    })
    and (every name: OrderName {
      if change is :settle(settlement) and settlement.order == name {
        @settlements.get(name) == (before.settlements.get(name) else settlement)
      } else {
        @settlements.get(name) == before.settlements.get(name)
      }
    })
    and every unit: Unit {
      @shipped.holds(unit)
        == (before.shipped.holds(unit)
          or (change is :settle(settlement) and settlement.reaches(unit)))
    }
}

pub fn Orders.apply(edit self, change: Change) {
  claim @follows(old self, change)

  match change {
    :checkout(checkout) => if checkout.order_name() is some(name) { @place(name, checkout) }
    :cancel(cancel) => @cancelled.add(cancel.order)
    :settle(settlement) => @settle(settlement)
    :add(_) | :remove(_, _) | :sign_in(_) | :hand_over(_) => {}
  }
}

pub fn Orders.merge(edit self, order: Order) {
  @place(order.name, order.checkout)
  if order.is_cancelled { @cancelled.add(order.name) }
  if order.settlement is some(settlement) { @settle(settlement) }
}

fn Orders.place(edit self, name: OrderName, checkout: Checkout) {
  if @placed.has(name) { return }
  @placed[name] = checkout
  if not @settlements.has(name) { @unsettled.add(name) }
}

fn Orders.settle(edit self, settlement: Settlement) {
  claim identical(@placed, old @placed) and identical(@cancelled, old @cancelled)
  claim @settlements.get(settlement.order)
    == ((old @settlements).get(settlement.order) else settlement)
  claim every other: OrderName {
    other == settlement.order or @settlements.get(other) == (old @settlements).get(other)
  }

  claim every unit: Unit {
    @shipped.holds(unit) == ((old @shipped).holds(unit) or settlement.reaches(unit))
  }

  for cut in settlement.shipped { @shipped.add(cut.line) }
  if @settlements.has(settlement.order) { return }
  @settlements[settlement.order] = settlement
  @unsettled.swap_remove(settlement.order)
}

// Whether the order has been heard of, and this is just what's known of it.
pub spec fn Orders.describes(self, order: Order) -> Bool {
  @placed.get(order.name) == order.checkout
    and order.is_cancelled == @cancelled.has(order.name)
    and order.settlement == @settlements.get(order.name)
}

// The order, with all that has been heard of it.
pub fn Orders.order(self, name: OrderName, checkout: Checkout) -> Order {
  Order { name, checkout, is_cancelled: @cancelled.has(name), settlement: @settlements.get(name) }
}

fn Orders.oldest_first(self, names: [OrderName]) -> List<Order> {
  var listed = names.map(name => @order(name, @placed[name]))
  listed.sort_by(order => order.checkout.stamp)
  listed
}

pub fn Orders.all(self) -> List<Order> { @oldest_first(@placed.keys()) }

// The orders that aren't settled.
pub fn Orders.waiting(self) -> List<Order> {
  claim every order in result { @describes(order) and order.settlement is none }
  claim every name, _ in @placed {
    @settlements.has(name) or any order in result { order.name == name }
  }

  claim result.all_distinct(order => order.name)

  @oldest_first(@unsettled.keys())
}

// The orders that were checked out from any of these carts.
pub fn Orders.placed_from(self, carts: Set<Cart>) -> List<Order> {
  claim every order in result { @describes(order) and carts.has(order.checkout.cart) }

  @oldest_first(@placed.keys().filter(name => carts.has(@placed[name].cart)))
}
