// Compares the whole system with a model that is written from the spec, and keeps every unit in a
// plain set. The two regions are apart except during an `exchange`, so the model can predict every
// screen and refusal without knowing what the network lost or repeated.
import ./devices { Action }
import ./double_buys
import ./units { Cart, Line }
import ./world { Faults, World }

type Item = milk | tea
type Shopper = ann | bob
type Amount = Int where 1 <= it <= 3

table Gadget | region: Size | is_guest: Bool {
  phone      | 0            | false
  laptop     | 1            | false
  east_tab   | 0            | true
  west_tab   | 1            | true
}

const region_names: List<Text> = ["east", "west"]
const everyone: List<Shopper?> = [:ann, :bob, none]

type Move =
  | add(Gadget, Amount, Item)
  | remove(Gadget, Amount, Item)
  | checkout(Gadget)
  | look(Gadget)
  | sign_in(Gadget, Shopper)
  | power_cut(Gadget)
  | exchange

// An owner of none is the guest.
data ModelUnit { serial: Int, item: Item, owner: Shopper? }

data ModelRegion {
  added: Set<ModelUnit> = Set(),
  gone: Set<ModelUnit> = Set(),
  first_sign_in: (Int, Shopper)? = none,
}

fn ModelRegion.cart(self, user: Shopper?) -> List<ModelUnit> {
  guest_owner = @first_sign_in.map(((_, shopper)) => shopper)
  @added.keys()
    .filter(unit => not @gone.has(unit) and (unit.owner else guest_owner) == user)
    .sorted_by(unit => unit.serial)
}

data Model {
  regions: List<ModelRegion> = [ModelRegion {}, ModelRegion {}],
  users: List<Shopper?> = [:ann, :ann, none, none],
  screens: List<List<ModelUnit>> = [[], [], [], []],
  sales: Map<ModelUnit, Int> = Map(),
  serial: Int = 0,
}

type Outcome = done | refused | turned_down

fn Model.act(edit self, gadget: Gadget, move: Move) -> Outcome {
  edit region = @regions[gadget.region]
  edit user = @users[Int(gadget)]
  edit screen = @screens[Int(gadget)]
  var outcome = Outcome.done
  match move {
    :add(_, amount, item) => for _ in 0..amount {
      @serial += 1
      region.added.add(ModelUnit { serial: @serial, item, owner: user })
    }
    :remove(_, amount, item) => {
      shown = screen.filter(unit => unit.item == item)
      if shown.size < amount { return :turned_down }
      region.gone.extend(shown[..amount])
    }
    :checkout(_) => {
      if screen.is_empty() { return :turned_down }
      if screen.any(unit => region.gone.has(unit)) {
        outcome = :refused
      } else {
        region.gone.extend(screen)
        for unit in screen { @sales.increment(unit) }
      }
    }
    :sign_in(_, shopper) => {
      if not gadget.is_guest { return :turned_down }
      user = shopper
      @serial += 1
      if region.first_sign_in is none {
        region.first_sign_in = (@serial, shopper)
      } else {
        outcome = :refused
      }
    }
    :look(_) | :power_cut(_) | :exchange => {}
  }

  screen = region.cart(user)
  outcome
}

fn Model.exchange(edit self) {
  both = ModelRegion {
    added: @regions[0].added.union(@regions[1].added),
    gone: @regions[0].gone.union(@regions[1].gone),
    first_sign_in: @regions.filter_map(region => region.first_sign_in).min_by(((time, _)) => time),
  }

  @regions = [both, both]
}

fn unit_by_unit(lines: [Line]) -> List<Text> {
  lines.flat_map(line => List.filled(line.addition.count - line.gone, line.addition.item))
}

fn item_names(listed: [ModelUnit]) -> List<Text> { listed.map(unit => "{unit.item.name}") }

fn cart_of(user: Shopper?) -> Cart {
  if user is some(shopper) { :shopper(shopper.name) } else { :guest("visitor") }
}

fn act_in_both(edit real: World, edit model: Model, gadget: Gadget, move: Move, action: Action) {
  _ = real.take_events()
  real.start(gadget.name, action)
  expect real.wait_for(gadget.name)
  outcomes = real.take_events().filter_map(event => match event {
    :answered(answer) => if answer.refusal is none { Outcome.done } else { Outcome.refused }
    :turned_down(_, _, _) => Outcome.turned_down
    :crashed(_) => none
  })

  expect outcomes == [model.act(gadget, move)]
  expect unit_by_unit(real.device(gadget.name).screen()) == item_names(model.screens[Int(gadget)])
}

fn exchange_in_both(edit real: World, edit model: Model) {
  real.heal_all()
  real.sync()
  real.cut("east", "west")
  model.exchange()
  for at, name in region_names {
    region = real.region(name) else panic("a sync waits for restarts")
    for user in everyone {
      expect unit_by_unit(region.carts.screen(cart_of(user)))
        == item_names(model.regions[at].cart(user))
    }

    flagged = unit_by_unit(double_buys.find(region.checkouts())).sorted()
    expect flagged == item_names(model.sales.filter((_, times) => times > 1).keys()).sorted()
  }
}

fn compare(moves: [Move], seed: Int) {
  var real = World(region_names, Faults { loss: 30, repeats: 30, crashes: 10 }, seed)
  var model = Model {}
  real.cut("east", "west")
  for gadget in Gadget.all {
    real.open(gadget.name, cart_of(model.users[Int(gadget)]), region_names[gadget.region])
  }

  real.sync()
  for move in moves {
    match move {
      :add(gadget, amount, item) =>
        act_in_both(edit real, edit model, gadget, move, :add(amount, item.name))
      :remove(gadget, amount, item) =>
        act_in_both(edit real, edit model, gadget, move, :remove(amount, item.name))
      :checkout(gadget) => act_in_both(edit real, edit model, gadget, move, :checkout)
      :look(gadget) => act_in_both(edit real, edit model, gadget, move, :look)
      :sign_in(gadget, shopper) =>
        act_in_both(edit real, edit model, gadget, move, :sign_in(shopper.name))
      :power_cut(gadget) => {
        real.crash(region_names[gadget.region])
        real.restart(region_names[gadget.region])
      }
      :exchange => exchange_in_both(edit real, edit model)
    }
  }

  exchange_in_both(edit real, edit model)
}

test "screens, refusals, carts and flags match the model" (moves: List<Move>, seed: Int) {
  compare(moves, seed)
}

// Generated lists seldom get two regions to fight over the same units, so these start there.
test "they match from a cart that every device has seen" (moves: List<Move>, seed: Int) {
  start: List<Move> = [
    :add(:phone, 3, :milk),
    :add(:west_tab, 3, :milk),
    :add(:laptop, 2, :tea),
    :exchange,
  ]
  compare(start + Gadget.all.map(gadget => Move.look(gadget)) + moves, seed)
}
