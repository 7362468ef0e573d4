import ./changes { Cut }
import ./samples { addition, ann, bob, cancel, line, region_named, request, sign_in, visitor }

const milk = addition(1, 3, "milk")

// A checkout of what's left of the 3 milk. With a number, it's an order.
fn buy_milk(time: Int, number: units.Count? = none, gone: Int = 0) -> Checkout {
  samples.checkout(time, [line(1, 3, "milk", gone)], number)
}

// Asks as a device of Ann's that has been shown the milk.
fn Region.ask(edit self, operation: Operation) -> Reply {
  @serve(request(operation, remembered: [milk]))
}

fn region_after(operations: [Operation]) -> Region {
  var region = region_named("east")
  for operation in operations { expect region.ask(operation).refusal is none }
  region
}

test "a repeated request counts once, even after a crash" {
  var region = Region.start(region_after([:add(milk), :add(milk)]).disk)
  expect region.ask(:add(milk)).summary.lines == [line(1, 3, "milk")]
  expect region.disk.journal == [:add(milk)]
}

test "a repeated checkout is done, and a second one of the same units is refused" {
  var region = Region.start(region_after([:add(milk), :checkout(buy_milk(2))]).disk)
  expect region.ask(:checkout(buy_milk(2))).refusal is none
  expect region.ask(:checkout(buy_milk(3))).refusal == :out_of_date
}

test "a checkout of a unit that has been removed is refused, with the cart as it is now" {
  var region =
    region_after([:add(milk), :remove([Cut { line: line(1, 3, "milk"), count: 1 }], ann)])
  reply = region.ask(:checkout(buy_milk(3)))
  expect reply.refusal == :out_of_date and reply.summary.lines == [line(1, 3, "milk", gone: 1)]
}

test "a reply says that a remembered addition is used up" {
  var region = region_after([:add(milk), :checkout(buy_milk(2))])
  expect region.ask(:look).summary.lines == [line(1, 3, "milk", gone: 3)]
}

test "a reply tells of an addition that left the cart, until every peer knows that" {
  var region = region_after([:add(milk), :checkout(buy_milk(2))])
  look = request(:look)
  region.note_fetch("west", Fetch { start: 2 })
  expect region.serve(look).summary.taken == [line(1, 3, "milk", gone: 3)]
  expect region.serve(request(:look, bob)).summary.taken == []

  region.note_fetch("north", Fetch { start: 2 })
  expect region.serve(look).summary.taken == []
}

test "a sign-in is accepted, and again when it's repeated, but a second one is refused" {
  first = sign_in(2, "ann")
  guest_milk = addition(1, 2, "milk", visitor)
  var region = region_after([:add(guest_milk)])
  for _ in 0..2 {
    reply = region.ask(:sign_in(first, none))
    expect reply.refusal is none and reply.summary.sign_ins == [first]
    expect reply.summary.lines == [units.Line { addition: guest_milk, gone: 0 }]
  }

  expect region.ask(:sign_in(sign_in(3, "ann"), none)).refusal == :already_folded(first)
}

test "a device with a slow clock can't take a guest cart that's already folded in" {
  first = sign_in(9, "ann")
  var region = region_after([:sign_in(first, none)])
  expect region.ask(:sign_in(sign_in(1, "bob"), none)).refusal == :already_folded(first)
}

test "a sign-in that's refused on the device's word saves nothing, however often it comes" {
  first = sign_in(2, "ann")
  as_bob = Request {
    ..request(:sign_in(sign_in(3, "bob"), known_owner: first)),
    viewpoint: carts.Viewpoint { cart: bob, opened_with: visitor },
  }

  var region = region_after([])
  for _ in 0..2 {
    expect region.serve(as_bob).refusal == :already_folded(first)
  }

  expect region.disk.journal.is_empty()
}

fn Region.batch_for(self, name: Str, asker: Region) -> Batch {
  @answer(asker.fetch_from(name)) else panic("there's nothing to send")
}

test "late and repeated batches change nothing" {
  var east = region_after([:add(milk)]), west = region_after([])
  early = east.batch_for("east", west)
  _ = east.ask(:checkout(buy_milk(2)))
  late = east.batch_for("east", west)
  for batch in [early, late, early, late] { west.learn("east", batch) }
  expect west.disk.journal == [:add(milk), :checkout(buy_milk(2))]
  expect east.answer(west.fetch_from("east")) is none
}

test "a region passes on what it learned, and carries on from there after a crash" {
  var west = region_after([]), north = region_after([])
  west.learn("east", region_after([:add(milk)]).batch_for("east", west))
  west = Region.start(west.disk)
  north.learn("west", west.batch_for("west", north))
  expect north.disk.journal == [:add(milk)] and west.fetch_from("east") == Fetch { start: 1 }
}

test "a batch that would leave a gap is left to be fetched again" {
  var west = region_after([])
  west.learn("east", Batch { start: 1, changes: [:add(milk)] })
  expect west.fetch_from("east") == Fetch { start: 0 }
}

test "a change counts as shared once every peer has asked for what follows it" {
  var east = region_after([:add(milk), :checkout(buy_milk(2))])
  east.note_fetch("west", Fetch { start: 2 })
  expect east.disk.shared_size() == 0

  east.note_fetch("north", Fetch { start: 1 })
  east.note_fetch("west", Fetch { start: 0 })  // This one is late.
  expect Region.start(east.disk).disk.shared_size() == 1
}

// For each order that's settled, its number and how many units it ships.
fn Region.ship_counts(edit self) -> List<(Int, Int)> {
  @ship().map(settled => {
    settlement = settled.settlement else panic("ship returns settled orders")
    (Int(settled.name.number), settlement.shipped.sum(cut => Int(cut.count)))
  })
}

test "orders are settled oldest first, in whatever order the region heard of them" {
  var east = region_after([])
  east.learn("west", Batch {
    start: 0,
    changes: [:checkout(buy_milk(5, 2)), :checkout(buy_milk(4, 1, gone: 1))],
  })

  expect east.ship_counts() == [(1, 2), (2, 1)]
  expect east.ship_counts() == []
}

test "what was shipped before a crash isn't shipped again" {
  var east = region_after([:checkout(buy_milk(5, 2, gone: 1))])
  expect east.ship_counts() == [(2, 2)]
  east = Region.start(east.disk)
  east.learn("west", Batch {
    start: 0,
    changes: [:checkout(buy_milk(4, 1)), :checkout(buy_milk(6, 3))],
  })

  expect east.ship_counts() == [(1, 1), (3, 0)]
}

test "a repeat of a cancel is accepted after the order is settled, and a new one is refused" {
  var east = region_after([:cancel(cancel(6, 1), KnownOfOrder {}), :checkout(buy_milk(5, 1))])
  expect east.ship_counts() == [(1, 0)]
  expect east.ask(:cancel(cancel(6, 1), KnownOfOrder {})).refusal is none
  expect east.ask(:cancel(cancel(7, 1), KnownOfOrder {})).refusal is some(:already_settled(some(_)))
}

fn Region.copy_from(edit self, peer: Region) {
  @learn(peer.disk.name, peer.batch_for(peer.disk.name, self))
}

test "a region gives the warehouse up at once, and its peer has it on hearing of that" {
  var east = region_named("east"), west = region_named("west")
  expect east.has_warehouse() and not west.has_warehouse()
  east.hand_over("west")
  expect not east.has_warehouse() and not west.has_warehouse()
  west.copy_from(east)
  expect not east.has_warehouse() and west.has_warehouse()
  expect not Region.start(east.disk).has_warehouse() and Region.start(west.disk).has_warehouse()
}

test "a handover brings what was shipped, cancelled and waiting, even through a third region" {
  var east = region_after([:checkout(buy_milk(4, 1, gone: 1))])
  expect east.ship_counts() == [(1, 2)]
  east.learn("west", Batch {
    start: 0,
    changes: [:checkout(buy_milk(5, 2)), :checkout(buy_milk(6, 3)), :cancel(cancel(7, 2))],
  })

  east.hand_over("west")

  var north = region_named("north"), west = region_named("west")
  north.copy_from(east)
  west.copy_from(north)
  expect not north.has_warehouse() and west.ship_counts() == [(2, 0), (3, 1)]
}

test "old news of a handover doesn't bring the warehouse back" {
  var east = region_named("east"), west = region_named("west"), north = region_named("north")
  east.hand_over("west")
  west.copy_from(east)
  north.copy_from(east)
  west.hand_over("east")
  west.copy_from(north)
  east.copy_from(west)
  east.copy_from(north)
  expect east.has_warehouse() and not west.has_warehouse()
}

// Bob's device knows only of his sign-in at time 5, and cancels the guest's order at `time`.
fn Region.cancel_as_bob(edit self, time: Int) -> Refusal? {
  @serve(
    request(:cancel(cancel(time, 1), KnownOfOrder { own_sign_in: sign_in(5, "bob") }), bob)
  ).refusal
}

test "a cancel goes by the earliest sign-in, even if the region hasn't heard of the order" {
  var earlier = region_after([:sign_in(sign_in(4, "ann"), none)])
  var later = region_after([:sign_in(sign_in(6, "ann"), none)])
  expect earlier.cancel_as_bob(7) == :not_own_order(sign_in(4, "ann"))
  expect later.cancel_as_bob(7) is none
}

test "a refused cancel stays refused, after a crash and a still earlier sign-in" {
  var east = region_after([:sign_in(sign_in(4, "ann"), none)])
  expect east.cancel_as_bob(7) is some(:not_own_order(_))
  east = Region.start(east.disk)
  east.learn("west", Batch { start: 0, changes: [:sign_in(sign_in(3, "bob"))] })
  expect east.cancel_as_bob(7) is some(:not_own_order(_)) and east.orders.cancelled.is_empty()
  expect east.cancel_as_bob(8) is none
}

test "a cancel is told that the order is settled, even if it's another shopper's" {
  var east = region_after([:sign_in(sign_in(4, "ann"), none), :checkout(buy_milk(2, 1))])
  expect east.ship_counts() == [(1, 3)]
  expect east.cancel_as_bob(7) is some(:already_settled(some(_)))
}

test "a cancel is refused on the device's word that the order is settled, and nothing is saved" {
  var west = region_named("west")
  reply = west.ask(:cancel(cancel(7, 1), KnownOfOrder { is_settled: true }))
  expect reply.refusal == :already_settled(none)
  expect west.disk.journal.is_empty() and west.disk.refused_cancels.is_empty()
}
