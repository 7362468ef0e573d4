import ./carts { Viewpoint }
import ./changes { Cut }
import ./guests { SignIn }
import ./samples { addition, ann, at, line }

const milk: Change = :add(addition(1, 3, "milk"))

fn checkout(time: Int) -> Change {
  :checkout(Checkout { stamp: at(time), cart: ann, lines: [line(1, 3, "milk")] })
}

fn Region.ask(edit self, change: Change?) -> Reply {
  @serve(Request {
    number: 1,
    viewpoint: Viewpoint { cart: ann, opened_with: ann },
    remembered: [addition(1, 3, "milk")],
    change,
  })
}

// One of three regions. The warehouse starts in east.
fn region_named(name: Str) -> Region {
  names: List<Text> = ["east", "west", "north"]
  Region.start(Disk.new(name, names.filter(peer => peer != name), first_warehouse: "east"))
}

fn region_after(history: [Change]) -> Region {
  var region = region_named("east")
  for change in history { expect region.ask(change).refusal is none }
  region
}

test "a repeated request counts once, even after a crash" {
  var region = Region.start(region_after([milk, milk]).disk)
  expect region.ask(milk).summary.lines == [line(1, 3, "milk")]
  expect region.disk.journal == [milk]
}

test "a repeated checkout is done, and a second one of the same units is refused" {
  var region = Region.start(region_after([milk, checkout(2)]).disk)
  expect region.ask(checkout(2)).refusal is none
  expect region.ask(checkout(3)).refusal == :out_of_date
}

test "a checkout of a unit that has been removed is refused, with the cart as it is now" {
  var region = region_after([milk, :remove([Cut { line: line(1, 3, "milk"), count: 1 }], ann)])
  reply = region.ask(checkout(3))
  expect reply.refusal == :out_of_date and reply.summary.lines == [line(1, 3, "milk", gone: 1)]
}

test "a reply says that a remembered addition is used up" {
  var region = region_after([milk, checkout(2)])
  expect region.ask(none).summary.lines == [line(1, 3, "milk", gone: 3)]
}

test "a reply tells of an addition that left the cart, until every peer knows that" {
  var region = region_after([milk, checkout(2)])
  look = Request {
    number: 1,
    viewpoint: Viewpoint { cart: ann, opened_with: ann },
    remembered: [],
    change: none,
  }

  region.note_fetch("west", Fetch { start: 2 })
  expect region.serve(look).summary.taken == [line(1, 3, "milk", gone: 3)]
  bob = Cart.shopper("bob")
  expect region.serve(Request {
    ..look,
    viewpoint: Viewpoint { cart: bob, opened_with: bob },
  }).summary.taken == []

  region.note_fetch("north", Fetch { start: 2 })
  expect region.serve(look).summary.taken == []
}

test "a sign-in is accepted, and again when it's repeated, but a second one is refused" {
  first = SignIn { stamp: at(2), shopper: "ann", guest: "visitor" }
  guest_milk = addition(1, 2, "milk", :guest("visitor"))
  var region = region_after([:add(guest_milk)])
  for _ in 0..2 {
    reply = region.ask(:sign_in(first))
    expect reply.refusal is none and reply.summary.sign_ins == [first]
    expect reply.summary.lines == [units.Line { addition: guest_milk, gone: 0 }]
  }

  expect region.ask(:sign_in(SignIn { ..first, stamp: at(3) })).refusal == :already_folded(first)
}

test "a device with a slow clock can't take a guest cart that's already folded in" {
  first = SignIn { stamp: at(9), shopper: "ann", guest: "visitor" }
  var region = region_after([:sign_in(first)])
  expect region.ask(:sign_in(SignIn { stamp: at(1), shopper: "bob", guest: "visitor" })).refusal
    == :already_folded(first)
}

test "a sign-in that's refused on the device's word saves nothing, however often it comes" {
  first = SignIn { stamp: at(2), shopper: "ann", guest: "visitor" }
  request = Request {
    number: 3,
    viewpoint: Viewpoint { cart: :shopper("bob"), opened_with: :guest("visitor") },
    remembered: [],
    change: :sign_in(SignIn { ..first, stamp: at(3), shopper: "bob" }),
    known_sign_in: first,
  }

  var region = region_after([])
  for _ in 0..2 {
    expect region.serve(request).refusal == :already_folded(first)
  }

  expect region.disk.journal.is_empty()
}

fn Region.batch_for(self, name: Str, asker: Region) -> Batch {
  @answer(asker.fetch_from(name)) else panic("there's nothing to send")
}

test "late and repeated batches change nothing" {
  var east = region_after([milk]), west = region_after([])
  early = east.batch_for("east", west)
  _ = east.ask(checkout(2))
  late = east.batch_for("east", west)
  for batch in [early, late, early, late] { west.learn("east", batch) }
  expect west.disk.journal == [milk, checkout(2)]
  expect east.answer(west.fetch_from("east")) is none
}

test "a region passes on what it learned, and carries on from there after a crash" {
  var west = region_after([]), north = region_after([])
  west.learn("east", region_after([milk]).batch_for("east", west))
  west = Region.start(west.disk)
  north.learn("west", west.batch_for("west", north))
  expect north.disk.journal == [milk] and west.fetch_from("east") == Fetch { start: 1 }
}

test "a batch that would leave a gap is left to be fetched again" {
  var west = region_after([])
  west.learn("east", Batch { start: 1, changes: [milk] })
  expect west.fetch_from("east") == Fetch { start: 0 }
}

test "a change counts as shared once every peer has asked for what follows it" {
  var east = region_after([milk, checkout(2)])
  east.note_fetch("west", Fetch { start: 2 })
  expect east.disk.shared_size() == 0

  east.note_fetch("north", Fetch { start: 1 })
  east.note_fetch("west", Fetch { start: 0 })  // This one is late.
  expect Region.start(east.disk).disk.shared_size() == 1
}

// An order for what's left of the 3 milk.
fn order(time: Int, number: units.Count, gone: Int = 0) -> Change {
  :checkout(Checkout { stamp: at(time), cart: ann, lines: [line(1, 3, "milk", gone)], number })
}

// For each order that's settled, its number and how many units it ships.
fn Region.ship_counts(edit self) -> List<(Int, Int)> {
  @ship().map(settled => {
    settlement = settled.settlement else panic("ship returns settled orders")
    (Int(settled.name.number), settlement.shipped.sum(cut => Int(cut.count)))
  })
}

test "orders are settled oldest first, in whatever order the region heard of them" {
  var east = region_after([])
  east.learn("west", Batch { start: 0, changes: [order(5, 2), order(4, 1, gone: 1)] })
  expect east.ship_counts() == [(1, 2), (2, 1)]
  expect east.ship_counts() == []
}

test "what was shipped before a crash isn't shipped again" {
  var east = region_after([order(5, 2, gone: 1)])
  expect east.ship_counts() == [(2, 2)]
  east = Region.start(east.disk)
  east.learn("west", Batch { start: 0, changes: [order(4, 1), order(6, 3)] })
  expect east.ship_counts() == [(1, 1), (3, 0)]
}

test "a repeat of a cancel is accepted after the order is settled, and a new one is refused" {
  cancel = changes.Cancel { stamp: at(6), order: changes.OrderName { device: "phone", number: 1 } }
  var east = region_after([:cancel(cancel), order(5, 1)])
  expect east.ship_counts() == [(1, 0)]
  expect east.ask(:cancel(cancel)).refusal is none
  expect east.ask(:cancel(changes.Cancel { ..cancel, stamp: at(7) })).refusal
    is some(:already_settled(_))
}

fn Region.copy_from(edit self, peer: Region) {
  @learn(peer.disk.name, peer.batch_for(peer.disk.name, self))
}

test "a region gives the warehouse up at once, and its peer has it on hearing of that" {
  var east = region_named("east"), west = region_named("west")
  expect east.has_warehouse() and not west.has_warehouse()
  east.hand_over("west")
  expect not east.has_warehouse() and not west.has_warehouse()
  west.copy_from(east)
  expect not east.has_warehouse() and west.has_warehouse()
  expect not Region.start(east.disk).has_warehouse() and Region.start(west.disk).has_warehouse()
}

test "a handover brings what was shipped, cancelled and waiting, even through a third region" {
  cancel = changes.Cancel { stamp: at(7), order: changes.OrderName { device: "phone", number: 2 } }
  var east = region_after([order(4, 1, gone: 1)])
  expect east.ship_counts() == [(1, 2)]
  east.learn("west", Batch { start: 0, changes: [order(5, 2), order(6, 3), :cancel(cancel)] })
  east.hand_over("west")

  var north = region_named("north"), west = region_named("west")
  north.copy_from(east)
  west.copy_from(north)
  expect not north.has_warehouse() and west.ship_counts() == [(2, 0), (3, 1)]
}

test "old news of a handover doesn't bring the warehouse back" {
  var east = region_named("east"), west = region_named("west"), north = region_named("north")
  east.hand_over("west")
  west.copy_from(east)
  north.copy_from(east)
  west.hand_over("east")
  west.copy_from(north)
  east.copy_from(west)
  east.copy_from(north)
  expect east.has_warehouse() and not west.has_warehouse()
}

fn signed_in(time: Int, shopper: Str) -> SignIn {
  SignIn { stamp: at(time), shopper, guest: "visitor" }
}

// Bob's device knows only of his sign-in at time 5, and cancels the guest's order at `time`.
fn Region.cancel_as_bob(edit self, time: Int) -> Refusal? {
  cancel = Cancel { stamp: at(time), order: changes.OrderName { device: "phone", number: 1 } }
  request = Request {
    number: time,
    viewpoint: Viewpoint { cart: :shopper("bob"), opened_with: :shopper("bob") },
    remembered: [],
    change: :cancel(cancel),
    known_sign_in: signed_in(5, "bob"),
  }

  @serve(request).refusal
}

test "a cancel goes by the earliest sign-in, even if the region hasn't heard of the order" {
  var earlier = region_after([:sign_in(signed_in(4, "ann"))])
  var later = region_after([:sign_in(signed_in(6, "ann"))])
  expect earlier.cancel_as_bob(7) == :not_own_order(signed_in(4, "ann"))
  expect later.cancel_as_bob(7) is none
}

test "a refused cancel stays refused, after a crash and a still earlier sign-in" {
  var east = region_after([:sign_in(signed_in(4, "ann"))])
  expect east.cancel_as_bob(7) is some(:not_own_order(_))
  east = Region.start(east.disk)
  east.learn("west", Batch { start: 0, changes: [:sign_in(signed_in(3, "bob"))] })
  expect east.cancel_as_bob(7) is some(:not_own_order(_)) and east.orders.cancelled.is_empty()
  expect east.cancel_as_bob(8) is none
}

test "that an order is settled is said before whose it is" {
  var east = region_after([:sign_in(signed_in(4, "ann")), order(2, 1)])
  expect east.ship_counts() == [(1, 3)]
  expect east.cancel_as_bob(7) is some(:already_settled(_))
}
