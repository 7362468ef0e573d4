// Compares the whole system with a model that is written from the spec, and keeps every unit in a
// plain set. The three regions are apart except during an `exchange` or a move of the warehouse, so
// the model can predict every screen and refusal without knowing what the network lost or repeated.
import random
import ./changes { OrderName }
import ./devices { Action }
import ./double_buys
import ./orders { Order }
import ./units { Cart, Line, Stamp }
import ./world { Faults, World }

type Item = milk | tea
type Shopper = ann | bob
type Place = east | west | north
type Amount = Int where 1 <= it <= 3
type Links = List<(Place, Place)> where it.size <= 3

table Gadget | opens_in: Place | is_guest: Bool {
  phone      | :east           | false
  laptop     | :west           | false
  east_tab   | :east           | true
  west_tab   | :west           | true
  north_tab  | :north          | true
}

const everyone: List<Shopper?> = [:ann, :bob, none]
const first_warehouse: Place = :east
const all_links: Links = [(:east, :west), (:west, :north), (:north, :east)]

type Move =
  | add(Gadget, Amount, Item)
  | remove(Gadget, Amount, Item)
  | checkout(Gadget)
  | look(Gadget)
  | sign_in(Gadget, Shopper)
  | move_to(Gadget, Place)
  | power_cut(Place)
  | exchange(Links)

type Name = (Gadget, Int)
type Deal = ship | orders(Gadget) | cancel(Gadget, Name) | move_warehouse(Place, Links)

// `press` counts the presses of "add to cart". An owner of none is the guest.
data ModelUnit { press: Size, index: Int, item: Item, owner: Shopper? }

data ModelOrder { name: Name, time: Int, owner: Shopper?, units: List<ModelUnit> }

// What a region or a device has heard.
data Heard {
  added: Set<ModelUnit> = Set(),
  gone: Set<ModelUnit> = Set(),
  taken: Set<(Shopper?, ModelUnit)> = Set(),  // With the user who took each, or saw it gone.
  first_sign_in: (Int, Shopper)? = none,      // With its time.
  signed_in: Set<Shopper> = Set(),
  sales: Set<(Int, ModelUnit)> = Set(),  // With the time of each checkout.
  orders: Set<ModelOrder> = Set(),
  cancels: Set<Name> = Set(),
  shipped: Map<Name, List<ModelUnit>> = Map(),  // For each order that's settled.
}

fn Heard.left(self) -> List<ModelUnit> { @added.difference(@gone).keys() }

fn Heard.owner(self, unit: ModelUnit) -> Shopper? {
  unit.owner else @first_sign_in.map(((_, shopper)) => shopper)
}

fn Heard.cart(self, user: Shopper?) -> List<ModelUnit> {
  @left().filter(unit => @owner(unit) == user).sorted_by(unit => (unit.press, unit.index))
}

// Hears what `teller` knows of these units, and of the others that were added with them.
fn Heard.hear_about(edit self, teller: Heard, named: [ModelUnit]) {
  presses = Set.of(named.map(unit => unit.press))
  @added.extend(teller.added.keys().filter(unit => presses.has(unit.press)))
  @gone.extend(teller.gone.keys().filter(unit => presses.has(unit.press)))
}

fn earliest(a: (Int, Shopper)?, b: (Int, Shopper)?) -> (Int, Shopper)? {
  [a, b].filter_map(known => known).min_by(((time, _)) => time)
}

fn Heard.hear_sign_in(edit self, teller: Heard) {
  @first_sign_in = earliest(@first_sign_in, teller.first_sign_in)
}

fn Heard.hear_all(edit self, teller: Heard) {
  @added.add_all(teller.added)
  @gone.add_all(teller.gone)
  @taken.add_all(teller.taken)
  @signed_in.add_all(teller.signed_in)
  @sales.add_all(teller.sales)
  @orders.add_all(teller.orders)
  @cancels.add_all(teller.cancels)
  for name, shipped in teller.shipped { @shipped[name] = shipped }
  @hear_sign_in(teller)
}

fn Heard.bought_twice(self) -> Set<ModelUnit> {
  var times = Map<ModelUnit, Int>()
  for (_, unit) in @sales { times.increment(unit) }
  Set.of(times.filter((_, count) => count > 1).keys())
}

// `told` is the earliest sign-in that refusals, listings or the device's own have named.
data ModelDevice {
  place: Place,
  user: Shopper?,
  heard: Heard = Heard {},
  told: (Int, Shopper)? = none,
  order_count: Int = 0,
}

fn ModelDevice.screen(self) -> List<ModelUnit> { @heard.cart(@user) }

data Model {
  regions: List<Heard> = Place.all.map(_ => Heard {}),
  devices: List<ModelDevice> = Gadget.all.map(gadget => ModelDevice {
    place: gadget.opens_in,
    user: if gadget.is_guest { none } else { :ann },
  }),
  warehouse: Place = first_warehouse,
  presses: Size = 0,
  time: Int = 0,
}

type Outcome =
  | done
  | out_of_date
  | already_folded(owner: Text)
  | already_settled
  | order_of(owner: Text)
  | turned_down

fn Model.act(edit self, gadget: Gadget, move: Move) -> Outcome {
  @time += 1
  edit device = @devices[Int(gadget)]
  if move is :move_to(_, place) { device.place = place }
  edit region = @regions[Int(device.place)]
  screen = device.screen()
  var outcome = Outcome.done, taken = List<ModelUnit>()
  match move {
    :add(_, amount, item) => {
      for index in 0..amount {
        region.added.add(ModelUnit { press: @presses, index, item, owner: device.user })
      }

      @presses += 1
    }
    :remove(_, amount, item) => {
      shown = screen.filter(unit => unit.item == item)
      if shown.size < amount { return :turned_down }
      taken = shown[..amount]
    }
    :checkout(_) => {
      if screen.is_empty() { return :turned_down }
      if screen.any(unit => region.gone.has(unit)) {
        outcome = :out_of_date
      } else {
        taken = screen
        for unit in screen { region.sales.add((@time, unit)) }
        device.order_count += 1
        name = (gadget, device.order_count)
        order = ModelOrder { name, time: @time, owner: device.user, units: screen }
        region.orders.add(order)
        device.heard.orders.add(order)
      }
    }
    :sign_in(_, shopper) => {
      if not gadget.is_guest { return :turned_down }
      device.user = shopper
      if region.first_sign_in is some((_, owner)) {
        outcome = :already_folded(owner.name)
      } else if earliest(device.told, device.heard.first_sign_in) is some((_, owner))
          and owner != shopper {
        outcome = :already_folded(owner.name)
      } else {
        region.first_sign_in = (@time, shopper)
        region.signed_in.add(shopper)
      }

      device.told = earliest(device.told, region.first_sign_in)
    }
    :look(_) | :move_to(_, _) | :power_cut(_) | :exchange(_) => {}
  }

  // A device that has moved may take units that its new region hadn't heard of.
  region.hear_about(device.heard, taken)
  region.gone.extend(taken)
  for unit in taken {
    for index in 0..=unit.index { region.taken.add((device.user, ModelUnit { ..unit, index })) }
  }

  // It's told what's in its cart, and what has become of the units that it had been shown.
  news = region.cart(device.user) + device.heard.left()
  device.heard.hear_about(region, news)
  was_folded_in = device.user is some(shopper) and region.signed_in.has(shopper)
  is_lost = was_folded_in and region.first_sign_in.map(((_, owner)) => owner) != device.user
  if device.user is none or is_lost or news.any(unit => unit.owner is none) {
    device.heard.hear_sign_in(region)
  }

  // What had left the cart by then stays off its screen, whether or not it was ever there.
  // So does what had left the guest cart, if the device was opened with that or its shopper had it.
  device.heard.gone.add_all(region.gone.filter(unit => {
    region.owner(unit) == device.user
      or region.taken.has((device.user, unit))
      or (unit.owner is none and (gadget.is_guest or was_folded_in))
  }))

  outcome
}

// `shipped` and `refunded` are none until the order is settled.
data Row {
  name: Name,
  units: List<ModelUnit>,
  is_cancelled: Bool,
  shipped: List<ModelUnit>?,
  refunded: List<ModelUnit>?,
}

fn Heard.rows(self, listed: [ModelOrder]) -> List<Row> {
  listed.sorted_by(order => order.time).map(order => Row {
    name: order.name,
    units: order.units,
    is_cancelled: @cancels.has(order.name),
    shipped: @shipped.get(order.name),
    refunded: @shipped.get(order.name).map(sent => order.units.filter(unit => not sent.has(unit))),
  })
}

fn Model.ship(edit self) -> List<Row> {
  edit region = @regions[Int(@warehouse)]
  waiting = region.orders.keys().filter(order => not region.shipped.has(order.name))
  for order in waiting.sorted_by(order => order.time) {
    sent = order.units.filter(unit => {
      not region.cancels.has(order.name) and not region.shipped.any((_, others) => others.has(unit))
    })

    region.shipped[order.name] = sent
  }

  region.rows(waiting)
}

fn ModelDevice.owns(self, order: ModelOrder) -> Bool {
  (order.owner else earliest(@told, @heard.first_sign_in).map(((_, shopper)) => shopper)) == @user
}

fn Model.list(edit self, gadget: Gadget) -> List<Row> {
  _ = @act(gadget, :look(gadget))
  edit device = @devices[Int(gadget)]
  region = @regions[Int(device.place)]

  // The answer is about the orders that the device knows, and those that either takes for its
  // cart's.
  named = device.heard.orders.union(region.orders.filter(order => {
    device.owns(order)
      or (order.owner else region.first_sign_in.map(((_, shopper)) => shopper)) == device.user
  }))

  if named.any(order => order.owner is none) {
    device.told = earliest(device.told, region.first_sign_in)
  }

  listed = named.keys().filter(order => device.owns(order))
  for order in listed {
    device.heard.orders.add(order)
    if region.cancels.has(order.name) { device.heard.cancels.add(order.name) }
    if region.shipped.get(order.name) is some(sent) { device.heard.shipped[order.name] = sent }
  }

  device.heard.rows(listed)
}

fn Model.cancel(edit self, gadget: Gadget, name: Name) -> Outcome {
  asker = @devices[Int(gadget)]
  order = copy asker.heard.orders.keys()
      .first_where(known => known.name == name and asker.owns(known))
    else return :turned_down

  _ = @act(gadget, :look(gadget))
  edit device = @devices[Int(gadget)]
  edit region = @regions[Int(device.place)]
  if region.shipped.get(name) is some(sent) { device.heard.shipped[name] = sent }
  if device.heard.shipped.has(name) { return :already_settled }
  if order.owner is none
      and device.user is some(shopper)
      and earliest(earliest(device.told, device.heard.first_sign_in), region.first_sign_in)
        is some((time, owner))
      and owner != shopper {
    device.told = (time, owner)
    return :order_of(owner.name)
  }

  region.cancels.add(name)
  device.heard.cancels.add(name)
  :done
}

fn Model.exchange(edit self, links: Links) {
  // The second round passes on what was heard in the first.
  for (a, b) in links + links {
    var both = copy @regions[Int(a)]
    both.hear_all(@regions[Int(b)])
    for place in [a, b] { @regions[Int(place)] = both }
  }
}

// Returns whether the warehouse is then there. Among three regions, any two links join them all.
fn Model.move_warehouse(edit self, to: Place, links: Links) -> Bool {
  if to == @warehouse { return true }
  is_direct = links.has((@warehouse, to)) or links.has((to, @warehouse))
  if not is_direct and links.size < 2 { return false }
  @exchange(links)
  @warehouse = to
  true
}

fn cart_of(user: Shopper?) -> Cart {
  if user is some(shopper) { :shopper(shopper.name) } else { :guest("visitor") }
}

// The real system beside the model. `presses` numbers the real additions as the model does.
type Trial { real: World, model: Model = Model {}, presses: Map<Stamp, Size> = Map() }

fn Trial.new(seed: Int, has_warehouse: Bool = false) -> Trial {
  names: List<Text> = Place.all.map(place => "{place.name}")
  faults = Faults { loss: 30, repeats: 30, crashes: 10 }
  var trial = Trial {
    real: World(names, faults, seed, if has_warehouse { first_warehouse.name } else { none }),
  }

  for (a, b) in all_links { trial.real.cut(a.name, b.name) }
  for gadget in Gadget.all {
    trial.real.open(
      gadget.name,
      cart_of(trial.model.devices[Int(gadget)].user),
      gadget.opens_in.name,
    )
  }

  trial.real.sync()
  trial
}

fn Trial.unit_by_unit(self, lines: [Line]) -> List<ModelUnit> {
  lines.flat_map(line => List.filled_by(line.addition.count - line.gone, offset => ModelUnit {
    press: @presses[line.addition.stamp],
    index: line.gone + offset,
    item: Item.from_name(line.addition.item) else panic("nobody added that item"),
    owner: if line.addition.cart is :shopper(name) { Shopper.from_name(name) } else { none },
  }))
}

fn Trial.rows(self, listed: [Order]) -> List<Row> {
  listed.map(order => Row {
    name: (Gadget.from_name(order.name.device) else panic("no such device"), order.name.number),
    units: @unit_by_unit(order.checkout.lines),
    is_cancelled: order.is_cancelled,
    shipped: order.settlement.map(settlement => {
      settlement.shipped.flat_map(cut => copy @unit_by_unit([cut.line])[..cut.count])
    }),
    refunded: order.settlement.map(settlement => @unit_by_unit(settlement.refunded)),
  })
}

// Has the real device do an action. Returns its outcome, and the rows that it listed.
fn Trial.perform(edit self, gadget: Gadget, action: Action) -> (Outcome, List<Row>) {
  _ = @real.take_events()
  @real.start(gadget.name, action)
  expect @real.wait_for(gadget.name)

  var outcomes = List<Outcome>(), rows = List<Row>()
  for event in @real.take_events() {
    match event {
      :answered(answer) => {
        if answer.request.change() is some(:add(added)) { @presses[added.stamp] = @model.presses }
        rows = @rows(answer.listed)
        outcomes.push(match answer.refusal {
          none => :done
          some(:out_of_date) => :out_of_date
          some(:already_folded(first)) => :already_folded(first.shopper)
          some(:already_settled(_)) => :already_settled
          some(:not_own_order(first)) => :order_of(first.shopper)
        })
      }
      :turned_down(_, _, _) => outcomes.push(:turned_down)
      :crashed(_) => {}
    }
  }

  expect outcomes.size == 1
  (outcomes[0], rows)
}

fn Trial.check_screen(self, gadget: Gadget) {
  expect @unit_by_unit(@real.device(gadget.name).screen()) == @model.devices[Int(gadget)].screen()
}

fn Trial.act(edit self, gadget: Gadget, move: Move, action: Action) {
  expect @perform(gadget, action) == (@model.act(gadget, move), [])
  @check_screen(gadget)
}

fn Trial.deal(edit self, deal: Deal) {
  match deal {
    :ship => {
      settled = @real.ship() else panic("the warehouse is never held down")
      expect @rows(settled) == @model.ship()
    }
    :orders(gadget) => {
      expect @perform(gadget, :orders) == (Outcome.done, @model.list(gadget))
      @check_screen(gadget)
    }
    :cancel(gadget, (buyer, number)) => {
      action = Action.cancel(OrderName { device: buyer.name, number })
      expect @perform(gadget, action) == (@model.cancel(gadget, (buyer, number)), [])
      @check_screen(gadget)
    }
    :move_warehouse(place, links) => {
      for (a, b) in links { @real.heal(a.name, b.name) }
      if @model.move_warehouse(place, links) {
        @real.move_warehouse(place.name)
      } else {
        expect @real.move_warehouse(place.name) fails :out_of_reach
      }

      for (a, b) in links { @real.cut(a.name, b.name) }
      expect @real.warehouse == @model.warehouse.name
    }
  }
}

fn Trial.exchange(edit self, links: Links) {
  for (a, b) in links { @real.heal(a.name, b.name) }
  @real.sync()
  for (a, b) in links { @real.cut(a.name, b.name) }
  @model.exchange(links)
  for place in Place.all {
    region = @real.region(place.name) else panic("a sync waits for restarts")
    heard = @model.regions[Int(place)]
    for user in everyone {
      expect @unit_by_unit(region.carts.screen(cart_of(user))) == heard.cart(user)
    }

    flagged = @unit_by_unit(double_buys.find(region.checkouts()))
    expect Set.of(flagged) == heard.bought_twice() and flagged.size == heard.bought_twice().size
  }
}

fn Trial.make(edit self, move: Move) {
  match move {
    :add(gadget, amount, item) => @act(gadget, move, :add(amount, item.name))
    :remove(gadget, amount, item) => @act(gadget, move, :remove(amount, item.name))
    :checkout(gadget) => @act(gadget, move, :checkout)
    :look(gadget) => @act(gadget, move, :look)
    :sign_in(gadget, shopper) => @act(gadget, move, :sign_in(shopper.name))
    :move_to(gadget, place) => @act(gadget, move, :move_to(place.name))
    :power_cut(place) => {
      @real.crash(place.name)
      @real.restart(place.name)
    }
    :exchange(links) => @exchange(links)
  }
}

fn compare(moves: [Move], seed: Int) {
  var trial = Trial(seed)
  for move in moves { trial.make(move) }

  // Once the regions can talk again, one look shows each device the cart that they all have.
  trial.exchange(all_links)
  for gadget in Gadget.all {
    trial.make(:look(gadget))
    device = trial.model.devices[Int(gadget)]
    expect trial.model.regions.all(region => region.cart(device.user) == device.screen())
  }
}

test "screens, refusals, carts and flags match the model" (moves: List<Move>, seed: Int) {
  compare(moves, seed)
}

// Generated lists seldom get two regions to fight over the same units, so these start there.
test "the model matches from a cart that every device has seen" (moves: List<Move>, seed: Int) {
  start: List<Move> = [
    :add(:phone, 3, :milk),
    :add(:west_tab, 3, :milk),
    :add(:laptop, 2, :tea),
    :exchange(all_links),
  ]
  compare(start + Gadget.all.map(gadget => Move.look(gadget)) + moves, seed)
}

// Mostly, devices go from region to region with news that those haven't heard.
fn roaming_move(edit rng: random.Rng) -> Move {
  gadget = Gadget.all[rng.below(Gadget.all.size)]
  place = Place.all[rng.below(Place.all.size)]
  item = Item.all[rng.below(Item.all.size)]
  match rng.below(20) {
    0..=4 => :add(gadget, rng.below(3) + 1, item)
    5..=8 => :remove(gadget, rng.below(3) + 1, item)
    9..=10 => :checkout(gadget)
    11..=12 => :sign_in(gadget, Shopper.all[rng.below(Shopper.all.size)])
    13 => :exchange([all_links[Int(place)]])
    else => :move_to(gadget, place)
  }
}

test "the model matches while devices roam between regions that seldom meet" (seed: Int) {
  var rng = random.new(seed), moves = List<Move>()
  for _ in 0..40 { moves.push(roaming_move(edit rng)) }
  compare(moves, seed)
}

// Most cancels name an order that the device knows, though that may be another cart's by now.
fn Model.any_deal(self, edit rng: random.Rng) -> Deal {
  gadget = Gadget.all[rng.below(Gadget.all.size)]
  known = @devices[Int(gadget)].heard.orders.keys()
  match rng.below(10) {
    0 => :ship
    1..=3 if not known.is_empty() => :cancel(gadget, known[rng.below(known.size)].name)
    4 => :cancel(gadget, (Gadget.all[rng.below(Gadget.all.size)], 1))
    else => :orders(gadget)
  }
}

// The links are healed only for the move, so nothing else tells the new region what the old one
// knew.
fn any_warehouse_move(edit rng: random.Rng) -> Deal {
  place = Place.all[rng.below(Place.all.size)]
  var links = List<(Place, Place)>()
  for link in all_links {
    if rng.below(2) == 0 { links.push(link) }
  }

  :move_warehouse(place, links)
}

fn compare_deals(seed: Int, moves_warehouse: Bool) {
  var rng = random.new(seed), trial = Trial(seed, has_warehouse: true)
  for gadget in [Gadget.phone, :west_tab] { trial.make(:add(gadget, 3, :milk)) }
  trial.exchange(all_links)
  for gadget in Gadget.all { trial.make(:look(gadget)) }
  for _ in 0..80 {
    if moves_warehouse and rng.below(8) == 0 {
      trial.deal(any_warehouse_move(edit rng))
      if rng.below(2) == 0 { trial.deal(:ship) }
    }

    match rng.below(20) {
      0..=7 => trial.deal(trial.model.any_deal(edit rng))
      8..=10 => trial.make(:checkout(Gadget.all[rng.below(Gadget.all.size)]))
      11 => trial.make(:power_cut(Place.all[rng.below(Place.all.size)]))
      else => trial.make(roaming_move(edit rng))
    }
  }

  trial.exchange(all_links)
  trial.deal(:ship)
  trial.exchange(all_links)
  for gadget in Gadget.all { trial.deal(:orders(gadget)) }
}

test "listings, cancels and settlements match the model" (seed: Int) {
  compare_deals(seed, moves_warehouse: false)
}

test "the model matches while the warehouse moves between regions that seldom meet" (seed: Int) {
  compare_deals(seed, moves_warehouse: true)
}
