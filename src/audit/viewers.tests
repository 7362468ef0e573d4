// Checks each answer, screen and listing against what its device and region had heard.
import ../devices { Action, Mistake }
import ../guests { SignIn }
import ../orders { Order }
import ../stories { Story }
import ../units { Cart, Unit }
import ../world { Answer }
import ./facts { Facts }
import ./unit_lists { units_in, units_taken }

// A device as the story and its answers have left it. `actions` are those that it has yet to do.
// `told` has the sign-ins that refusals, listings or its own have named. `regions_knew` has
// every sign-in that a region had when it answered, and `lost_to` those that had beaten one for
// the device's cart.
pub data Viewer {
  opened_with: Cart,
  cart: Cart,
  region: Text,
  actions: Deque<Action> = Deque(),
  heard: Facts = Facts {},
  told: Set<SignIn> = Set(),
  answered_at: Size = 0,
  gone_for_good: Set<Unit> = Set(),
  regions_knew: Set<SignIn> = Set(),
  lost_to: Set<(Cart, SignIn)> = Set(),
}

pub fn viewers_in(story: Story) -> Map<Text, Viewer> {
  var viewers = Map<Text, Viewer>()
  for step in story.steps {
    if step is :open(device, cart, region) {
      viewers[device] = Viewer { opened_with: cart, cart, region }
      viewers[device].actions.push_back(:look)
    }

    if step is :act(device, action, _) { viewers[device].actions.push_back(action) }
  }

  // Every device looks when the story is over.
  for _, edit viewer in viewers { viewer.actions.push_back(:look) }
  viewers
}

fn Viewer.screen(self) -> List<Unit> { @heard.cart(@cart) }

pub fn Viewer.sign_ins(self) -> Facts { Facts { sign_ins: @heard.sign_ins.union(@told) } }

fn Viewer.check_sign_in(edit self, answer: Answer, sign_in: SignIn, region: Facts) {
  if answer.refusal is none {
    // If the device has heard of any owner, it has heard of this one.
    owners = @sign_ins().sign_ins.keys().filter(known => known.guest == sign_in.guest)
    expect owners.is_empty() or owners.any(known => known.shopper == sign_in.shopper)
    @told.add(sign_in)
  } else if region.first_sign_in(sign_in.guest) is some(first) {
    @told.add(first)
  }
}

// The device keeps all that it's told, so its rows can only move on.
fn Viewer.check_listing(edit self, answer: Answer, region: Facts) {
  named = @heard.orders.values() + region.orders.values().filter(checkout => {
    region.home(checkout.cart) == @cart or @sign_ins().home(checkout.cart) == @cart
  })

  for checkout in named {
    if checkout.cart is :guest(guest) and region.first_sign_in(guest) is some(first) {
      @told.add(first)
    }
  }

  own = Set.of(named).keys().filter(checkout => @sign_ins().home(checkout.cart) == @cart)
  var rows = List<Order>()
  for checkout in own.sorted_by(checkout => checkout.stamp) {
    name = checkout.order_name() else panic("an order has a name")
    @heard.orders[name] = checkout
    if region.cancels.has(name) { @heard.cancels.add(name) }
    if region.settlements.get(name) is some(settlement) { @heard.settlements[name] = settlement }
    rows.push(Order {
      name,
      checkout,
      is_cancelled: @heard.cancels.has(name),
      settlement: @heard.settlements.get(name),
    })
  }

  expect answer.listed == rows
}

fn Viewer.check_orders(edit self, answer: Answer, region: Facts) {
  if answer.action is :orders { @check_listing(answer, region) }
  if answer.action is :cancel(name) {
    expect answer.request.change() is some(:cancel(cancel)) and cancel.order == name
  }

  match (answer.request.change(), answer.refusal) {
    (some(:checkout(checkout)), none) => if checkout.order_name() is some(name) {
      @heard.orders[name] = checkout
    }
    (some(:cancel(cancel)), none) => @heard.cancels.add(cancel.order)
    (_, some(:not_own_order(first))) => @told.add(first)
    (some(:cancel(cancel)), some(_)) if not @heard.settlements.has(cancel.order) =>
      @heard.settlements[cancel.order] = region.settlements[cancel.order]
    else => {}
  }
}

pub fn Viewer.mistake(self, action: Action, seen: Set<Unit>) -> Mistake? {
  match action {
    :remove(count, item) => {
      shown = @screen().filter(unit => unit.addition.item == item)
      if shown.size < count { return :too_few(shown.size) }
      if shown.count(unit => seen.has(unit)) < count { :changed_while_waiting } else { none }
    }
    :checkout if @screen().is_empty() => :empty_cart
    :checkout if not seen.has_any(Set.of(@screen())) => :changed_while_waiting
    :sign_in(_) if @opened_with is :shopper(_) => :no_guest_cart
    :cancel(name) => {
      checkout = @heard.orders.get(name) else return :no_such_order
      if @sign_ins().home(checkout.cart) == @cart { none } else { :no_such_order }
    }
    else => none
  }
}

// Only an even earlier sign-in brings back a guest cart that a region knew the shopper had lost.
fn Viewer.check_lost_carts(edit self, answer: Answer, region: Facts) {
  @regions_knew.add_all(region.sign_ins)
  for source in region.lost_by(@cart) {
    if source is :guest(guest) and region.first_sign_in(guest) is some(first) {
      @lost_to.add((@cart, first))
    }
  }

  for (loser, first) in @lost_to {
    if loser == @cart and answer.after.any(line => line.addition.cart == :guest(first.guest)) {
      expect @regions_knew.any(own => {
        own.guest == first.guest and @cart == :shopper(own.shopper) and own.stamp < first.stamp
      })
    }
  }
}

pub fn Viewer.check_answer(edit self, answer: Answer, seen: Set<Unit>, region: Facts) {
  expect @actions.pop_front() == answer.action and @mistake(answer.action, seen) is none
  if answer.action is :sign_in(shopper) { @cart = :shopper(shopper) }
  if answer.action is :move_to(name) { @region = name }
  expect answer.region == @region and answer.request.viewpoint.cart == @cart
  expect units_in(answer.before) == @screen()
  if answer.request.change() is some(:sign_in(sign_in)) { @check_sign_in(answer, sign_in, region) }

  @answered_at = answer.journal_size
  @check_orders(answer, region)

  // Whatever the replies are meant to tell, nothing may come back that this device took, or that
  // had left its cart in any region that has answered it.
  if answer.refusal is none { @gone_for_good.extend(units_taken(answer, seen)) }
  @gone_for_good.add_all(region.gone_from(@cart, @opened_with))
  expect not units_in(answer.after).any(unit => @gone_for_good.has(unit))

  @check_lost_carts(answer, region)

  @heard.include(region.news_for(@heard, @cart, @opened_with))
  expect units_in(answer.after) == @screen()
}
