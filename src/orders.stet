// What a region or a device has heard of orders. It can hear things in any order, and again.
import ./changes { Change, Checkout, OrderName, Settlement }
import ./units { Cart, Unit, UnitSet }

// An order as somebody knows it.
pub data Order { name: OrderName, checkout: Checkout, is_cancelled: Bool, settlement: Settlement? }

// `unsettled` and `shipped` save each `ship` from reading all the earlier ones.
pub type Orders {
  pub readonly placed: Map<OrderName, Checkout> = Map(),
  pub readonly cancelled: Set<OrderName> = Set(),  // It may name orders that haven't arrived yet.
  pub readonly settlements: Map<OrderName, Settlement> = Map(),
  unsettled: Set<OrderName> = Set(),
  pub readonly shipped: UnitSet = UnitSet.new(),
}
  claim every name: OrderName {
    @unsettled.has(name) == (@placed.has(name) and not @settlements.has(name))
  }

  claim every method { @extends(old self) }

// Nothing that `earlier` had heard has been forgotten or changed.
pub spec fn Orders.extends(self, earlier: Orders) -> Bool {
  (every name, checkout in earlier.placed { @placed.get(name) == checkout })
    and (every name in earlier.cancelled { @cancelled.has(name) })
    and every name, settlement in earlier.settlements { @settlements.get(name) == settlement }
}

// It knows what these changes say, and nothing else.
pub spec fn Orders.reflects(self, history: [Change]) -> Bool {
  (every name, checkout in @placed {
    history.has(:checkout(checkout)) and checkout.order_name() == name
  })
    and (every name: OrderName {
      @cancelled.has(name)
        == any change in history { change is :cancel(cancel) and cancel.order == name }
    })
    and (every name, settlement in @settlements {
      history.has(:settle(settlement)) and settlement.order == name
    })
    and (every change in history {
      match change {
        :checkout(checkout) => not (checkout.order_name() is some(name) and not @placed.has(name))
        :settle(settlement) => @settlements.has(settlement.order)
        else => true
      }
    })
    and every unit: Unit {
      @shipped.holds(unit)
        == any change in history { change is :settle(settlement) and settlement.reaches(unit) }
    }
}

pub fn Orders.new() -> Orders { Orders {} }

pub fn Orders.of(history: [Change]) -> Orders {
  claim result.reflects(history)

  var orders = Orders.new()
  for at, change in history {
    invariant orders.reflects(history[..at])

    orders.apply(change)
  }

  orders
}

pub fn Orders.apply(edit self, change: Change) {
  match change {
    :checkout(checkout) => if checkout.order_name() is some(name) { @place(name, checkout) }
    :cancel(cancel) => @cancelled.add(cancel.order)
    :settle(settlement) => @settle(settlement)
    :add(_) | :remove(_) | :sign_in(_) => {}
  }
}

pub fn Orders.merge(edit self, order: Order) {
  @place(order.name, order.checkout)
  if order.is_cancelled { @cancelled.add(order.name) }
  if order.settlement is some(settlement) { @settle(settlement) }
}

fn Orders.place(edit self, name: OrderName, checkout: Checkout) {
  if @placed.has(name) { return }
  @placed[name] = checkout
  if not @settlements.has(name) { @unsettled.add(name) }
}

fn Orders.settle(edit self, settlement: Settlement) {
  for cut in settlement.shipped { @shipped.add(cut.line) }
  if @settlements.has(settlement.order) { return }
  @settlements[settlement.order] = settlement
  @unsettled.swap_remove(settlement.order)
}

// The order, with all that has been heard of it.
pub fn Orders.order(self, name: OrderName, checkout: Checkout) -> Order {
  Order { name, checkout, is_cancelled: @cancelled.has(name), settlement: @settlements.get(name) }
}

fn Orders.oldest_first(self, names: [OrderName]) -> List<Order> {
  var listed = names.map(name => @order(name, @placed[name]))
  listed.sort_by(order => order.checkout.stamp)
  listed
}

pub fn Orders.all(self) -> List<Order> { @oldest_first(@placed.keys()) }
pub fn Orders.waiting(self) -> List<Order> { @oldest_first(@unsettled.keys()) }

// The orders that were checked out from any of these carts.
pub fn Orders.placed_from(self, carts: Set<Cart>) -> List<Order> {
  @oldest_first(@placed.keys().filter(name => carts.has(@placed[name].cart)))
}
