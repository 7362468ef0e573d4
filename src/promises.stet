// The spec's promises, proved of the real replica. Nothing calls these functions.
//
// The promises are in promises/, by topic, and their lemmas are in proofs/. This file has the steps
// of a replica, a device and a region that several topics are about.
part promises/carts, promises/sign_ins, promises/replies, promises/copying
part promises/orders, promises/handovers
part proofs/counts, proofs/answers, proofs/removals

import ./carts { Carts, Summary }
import ./changes {
  Cancel, Change, Checkout, Handover, OrderName, choose_units, shown_quantity, shown_units,
}
import ./devices { Action, Device, Intent }
import ./guests { SignIn }
import ./protocol { Batch, Fetch, Reply, Request }
import ./regions { Disk, Region }
import ./units { Addition, Cart, Count, Line, Unit, has_no_repeats }
import ./warehouse { does_nothing_twice, has_cancel, has_shipped, is_sound }

fn applied(before: Carts, change: Change) -> Carts {
  var after = copy before
  after.apply(change)
  after
}

// The request that a device opens when an action's turn comes, or none if it turns that down.
fn opened(device: Device, intent: Intent, now: Int) -> Request? {
  require device.pending is none

  var sender = copy device
  sender.begin(intent, now) catch _ { return none }
  sender.pending
}

// A region just after it has served a request, and its reply.
data Served { region: Region, reply: Reply }

fn served(region: Region, request: Request) -> Served {
  var server = copy region
  reply = server.serve(request)
  Served { region: server, reply }
}

// A device and a region just after the region has answered the device's open request.
data Answered { device: Device, region: Region, reply: Reply }

// The region may be in any state, so it may have served this request before, or crashed since.
fn answered(device: Device, region: Region) -> Answered {
  require device.pending is not none

  claim result.device.pending is none and result.device.cart == device.cart
  claim is_answer(result.reply.summary, device.carts, device.cart, result.region.carts)
  claim every unit: Unit {
    if result.region.carts.was_taken_from(device.viewpoint(), unit, result.region.disk.unshared()) {
      result.reply.summary.takes(unit)
        or remembers(device.carts, unit.addition)
        or any line in result.reply.summary.lines { line.addition == unit.addition }
    }
  }

  claim result.reply.summary.names_lost_carts(result.region.carts, device.cart)
  claim result.device.carts.has_merged(device.carts, result.reply.summary)
  claim result.device.shows_its_cart()
  claim if device.pending?.change() is some(change) and result.reply.refusal is none {
    result.region.disk.journal.has(change)
  }

  var asker = copy device, server = copy region
  reply = server.serve(asker.pending else panic("a request is open"))
  _ = asker.finish(reply)
  Answered { device: asker, region: server, reply }
}
