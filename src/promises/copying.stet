// Regions that copy each other's journals come to agree.
part of promises

// Replicas that have heard the same changes, in any order and any number of times, show the same
// lines in every cart.
pub proof fn replicas_agree(
  a: Carts,
  a_heard: [Change],
  b: Carts,
  b_heard: [Change],
  cart: Cart,
  line: Line,
) {
  require a.reflects(a_heard), b.reflects(b_heard)
  require every change in a_heard { b_heard.has(change) }
  require every change in b_heard { a_heard.has(change) }

  claim a.screen(cart).has(line) == b.screen(cart).has(line)

  same_units_same_count(a, b, line.addition)
  if line.addition.cart is :guest(guest) { prove a.guests.winner(guest) == b.guests.winner(guest) }
}

// The region after one fetch from a peer gets through, and its answer gets back.
fn fetched(region: Region, peer_name: Text, peer: Region) -> Region {
  var asker = copy region
  if peer.answer(region.fetch_from(peer_name)) is some(batch) { asker.learn(peer_name, batch) }
  asker
}

// One fetch brings a region all that its peer has, however far behind it was.
pub proof fn one_fetch_catches_up(region: Region, peer_name: Text, peer: Region) {
  require region.has_copied(peer_name, peer.disk.journal)

  spec after = fetched(region, peer_name, peer)
  claim every change in peer.disk.journal { after.disk.journal.has(change) }
  claim after.carts.covers(peer.carts) and after.carts.covers(region.carts)
}

// Two regions that have each fetched from the other show the same lines in every cart.
pub proof fn regions_agree_after_fetching(
  east: Region,
  east_name: Text,
  west: Region,
  west_name: Text,
  cart: Cart,
  line: Line,
) {
  require east.has_copied(west_name, west.disk.journal),
    west.has_copied(east_name, east.disk.journal)

  spec east_after = fetched(east, west_name, west)
  spec west_after = fetched(west, east_name, east)
  claim east_after.carts.screen(cart).has(line) == west_after.carts.screen(cart).has(line)

  one_fetch_catches_up(east, west_name, west)
  one_fetch_catches_up(west, east_name, east)
  replicas_agree(
    east_after.carts, east_after.disk.journal, west_after.carts, west_after.disk.journal, cart,
    line,
  )
}

fn noted(region: Region, peer_name: Text, fetch: Fetch) -> Region {
  require region.disk.acknowledged_by(peer_name) is not none

  var told = copy region
  told.note_fetch(peer_name, fetch)
  told
}

// However late a fetch arrives, a region counts as acknowledged only what its sender really has.
pub proof fn acknowledgments_are_true(
  region: Region,
  name: Text,
  sender: Region,
  sender_name: Text,
  sender_has_now: [Change],
) {
  require sender.has_copied(name, region.disk.journal)
  require every change in sender.disk.journal { sender_has_now.has(change) }
  require region.has_delivered(sender_name, sender_has_now)

  claim noted(region, sender_name, sender.fetch_from(name))
    .has_delivered(sender_name, sender_has_now)
}
