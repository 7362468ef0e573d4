import ./changes
import ./samples { ann }

const stormy = Faults { loss: 40, repeats: 40, crashes: 20 }

fn three_regions(seed: Int) -> World {
  var world = World(["east", "west", "north"], stormy, seed)
  world.open("phone", ann, "east")
  world.open("laptop", ann, "west")
  world
}

fn World.milk_in(self, name: Str) -> i128 {
  region = @region(name) else panic("the region is down")
  changes.quantity(region.carts.screen(ann), "milk")
}

test "each addition counts once, through losses, repeats and crashes" (seed: Int) {
  var world = three_regions(seed)
  for _ in 0..10 {
    world.start("phone", :add(1, "milk"))
    world.start("laptop", :add(100, "milk"))
  }

  world.recover()
  expect world.region_names.all(name => world.milk_in(name) == 1010)
  expect changes.quantity(world.device("phone").screen(), "milk") == 1010
}

test "a change goes around one cut link, and waits behind two" (seed: Int) {
  var world = three_regions(seed)
  world.cut("east", "west")
  world.start("phone", :add(1, "milk"))
  world.sync()
  expect world.milk_in("west") == 1

  world.cut("west", "north")
  world.start("phone", :add(1, "milk"))
  world.sync()
  expect world.milk_in("west") == 1 and world.milk_in("north") == 2
}

fn World.shared_by(self, name: Str) -> Size {
  region = @region(name) else panic("the region is down")
  region.disk.shared_size()
}

test "a change counts as shared only once it has reached every region" {
  var world = World(["east", "west", "north"], Faults {}, 1)
  for peer in ["east", "west"] { world.cut("north", peer) }
  world.open("phone", ann, "east")
  world.start("phone", :add(1, "milk"))
  for _ in 0..100 { world.tick() }
  expect world.milk_in("west") == 1 and world.shared_by("east") == 0

  world.heal_all()
  for _ in 0..100 { world.tick() }
  expect world.region_names.all(name => world.shared_by(name) == 1)
}

test "a batch is dropped if its link was cut while it was on the way" {
  var world = World(["east", "west"], Faults {}, 1)
  batch = Batch { start: 0, changes: [:add(samples.addition(1, 3, "milk"))] }
  world.cut("east", "west")
  world.deliver(:batch("west", "east", batch))
  expect world.milk_in("west") == 0

  world.heal("east", "west")
  world.deliver(:batch("west", "east", batch))
  expect world.milk_in("west") == 3
}

test "a device waits for a region that's held down" (seed: Int) {
  var world = three_regions(seed)
  world.crash("east")
  world.start("phone", :add(1, "milk"))
  expect not world.wait_for("phone")
  world.sync()
  expect world.milk_in("west") == 0

  world.restart("east")
  world.sync()
  expect world.wait_for("phone") and world.milk_in("west") == 1
}

test "of two checkouts that race in one region, just one goes through" (seed: Int) {
  var world = three_regions(seed)
  world.start("phone", :add(1, "milk"))
  world.sync()
  world.start("laptop", :move_to("east"))
  world.sync()
  for device in ["phone", "laptop"] { world.start(device, :checkout) }
  world.recover()

  answers =
    world.take_events().filter_map(event => if event is :answered(answer) { answer } else { none })
  expect answers.count(answer => answer.action is :checkout and answer.refusal is none) == 1
  expect answers.count(answer => answer.refusal == :out_of_date) == 1
}

test "a random crash only delays a ship, and the settlement then spreads" (seed: Int) {
  var world = World(["east", "west"], stormy, seed, warehouse: "east")
  world.open("phone", ann, "east")
  for action in [Action.add(1, "milk"), :checkout] { world.start("phone", action) }
  world.sync()
  world.crash("east")
  expect world.ship() is none

  world.crash("east", restart_at: world.network.now + max_downtime)
  settled = world.ship() else panic("the region comes back by itself")
  world.sync()
  west = world.region("west") else panic("a sync waits for restarts")
  expect settled.size == 1 and west.orders.all() == settled
}

// An order is waiting in east, which has the warehouse. No other region need have heard of it.
fn with_an_order(seed: Int) -> World {
  var world = World(["east", "west", "north"], stormy, seed, warehouse: "east")
  world.open("phone", ann, "east")
  for action in [Action.add(1, "milk"), :checkout] { world.start("phone", action) }
  expect world.wait_for("phone")
  world
}

// The regions that would have the warehouse if they all restarted now.
fn World.holders(self) -> List<Text> {
  var restarted = copy self
  @region_names.filter(name => {
    restarted.crash(name)
    restarted.restart(name)
    restarted.region(name) is some(region) and region.has_warehouse()
  })
}

test "a move goes around a cut link, and takes the waiting orders along" (seed: Int) {
  var world = with_an_order(seed)
  world.cut("east", "west")
  world.move_warehouse("west")
  expect world.holders() == ["west"]

  world.crash("east")
  expect world.ship()?.size == 1
}

test "a random crash at either end, or on the way, only delays a move" (seed: Int) {
  var world = with_an_order(seed)
  world.cut("east", "west")
  world.crash(each("east", "west", "north"), restart_at: world.network.now + max_downtime)
  world.move_warehouse("west")
  expect world.holders() == ["west"] and world.ship()?.size == 1
}

test "a move that can't be made says why, and isn't made once it could be" (seed: Int) {
  var world = with_an_order(seed)
  world.cut("east", "west")
  world.crash("north")
  expect world.move_warehouse("west") fails :out_of_reach
  world.crash("east")
  expect world.move_warehouse("west") fails :down("east")
  world.crash("west")
  expect world.move_warehouse("west") fails :down("west")

  world.recover()
  expect world.holders() == ["east"] and world.warehouse == "east"
}
