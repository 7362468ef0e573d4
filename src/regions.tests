import ./changes { Cut }
import ./guests { SignIn }
import ./samples { addition, ann, at, line }

const milk: Change = :add(addition(1, 3, "milk"))

fn checkout(time: Int) -> Change {
  :checkout(Checkout { stamp: at(time), cart: ann, lines: [line(1, 3, "milk")] })
}

fn Region.ask(edit self, change: Change?) -> Reply {
  @serve(Request { number: 1, cart: ann, remembered: [addition(1, 3, "milk")], change })
}

fn region_after(history: [Change]) -> Region {
  var region = Region.start(Disk.new())
  for change in history { expect region.ask(change).refusal is none }
  region
}

test "a repeated request counts once, even after a crash" {
  var region = Region.start(region_after([milk, milk]).disk)
  expect region.ask(milk).summary.lines == [line(1, 3, "milk")]
  expect region.disk.journal == [milk]
}

test "a repeated checkout is done, and a second one of the same units is refused" {
  var region = Region.start(region_after([milk, checkout(2)]).disk)
  expect region.ask(checkout(2)).refusal is none
  expect region.ask(checkout(3)).refusal == :out_of_date
}

test "a checkout of a unit that has been removed is refused, with the cart as it is now" {
  var region = region_after([milk, :remove([Cut { line: line(1, 3, "milk"), count: 1 }])])
  reply = region.ask(checkout(3))
  expect reply.refusal == :out_of_date and reply.summary.lines == [line(1, 3, "milk", gone: 1)]
}

test "a reply says that a remembered addition is used up" {
  var region = region_after([milk, checkout(2)])
  expect region.ask(none).summary.lines == [line(1, 3, "milk", gone: 3)]
}

test "a device with a slow clock can't take a guest cart that's already folded in" {
  var region = region_after([:sign_in(SignIn { stamp: at(9), shopper: "ann", guest: "visitor" })])
  expect region.ask(:sign_in(SignIn { stamp: at(1), shopper: "bob", guest: "visitor" })).refusal
    == :already_folded("ann")
}
