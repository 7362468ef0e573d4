// The warehouse is in one region at a time, and takes everything along when it moves.
part of promises

// `trail` lists the regions that the warehouse has been given to, from the first. The disk has no
// handover but those, and it has every one by which its own region gave the warehouse up, or a
// later one.
pub spec fn is_on_trail(disk: Disk, trail: [Text]) -> Bool {
  trail.size > 0
    and disk.first_warehouse == trail[0]
    and (every change in disk.journal {
      if change is :hand_over(handover) {
        handover.number < trail.size and trail[handover.number] == handover.to
      }
    })
    and every stop in 0..trail.size - 1 {
      trail[stop] != disk.name
        or any change in disk.journal { change is :hand_over(handover) and handover.number > stop }
    }
}

pub proof fn regions_start_on_the_trail(name: Text, peers: [Text], first: Text) {
  claim is_on_trail(Disk.new(name, peers, first), [first])
}

// A region stays on the trail whatever it saves, if the handovers come from a peer that's on it.
pub proof fn regions_stay_on_the_trail(before: Disk, after: Disk, peer: Disk, trail: [Text]) {
  require is_on_trail(before, trail), is_on_trail(peer, trail)
  require after.name == before.name, after.first_warehouse == before.first_warehouse
  require every change in before.journal { after.journal.has(change) }
  require every change in after.journal {
    before.journal.has(change) or peer.journal.has(change) or change is not :hand_over(_)
  }

  claim is_on_trail(after, trail)
}

fn handed_over(region: Region, to: Text) -> Region {
  require region.has_warehouse(), to != region.disk.name

  var giver = copy region
  giver.hand_over(to)
  giver
}

// A handover adds one stop to the trail, and every other region is on that too, without being told.
pub proof fn handover_extends_the_trail(region: Region, to: Text, other: Disk, trail: [Text]) {
  require region.has_warehouse(), to != region.disk.name, other.name != region.disk.name
  require is_on_trail(region.disk, trail), is_on_trail(other, trail)

  claim is_on_trail(handed_over(region, to).disk, trail + [to])
  claim is_on_trail(other, trail + [to])

  warehouse_is_in_one_region(region, trail)
}

// Only the region at the end of the trail can have the warehouse, however far behind any other is.
// It does have it once it has heard of the last handover.
pub proof fn warehouse_is_in_one_region(region: Region, trail: [Text]) {
  require is_on_trail(region.disk, trail)

  spec moves = trail.size - 1
  claim region.has_warehouse()
    == (region.disk.name == trail[moves]
      and (moves == 0 or any change in region.disk.journal {
        change is :hand_over(handover) and handover.number == moves
      }))
}

// A crash neither takes the warehouse from a region, nor gives it back to one.
pub proof fn crash_leaves_the_warehouse(region: Region) {
  claim Region.start(region.disk).has_warehouse() == region.has_warehouse()
}

// A handover follows all that its region had heard, and no other journal has it yet.
pub proof fn handover_starts_last(region: Region, to: Text, other: Disk, trail: [Text]) {
  require region.has_warehouse(), to != region.disk.name
  require is_on_trail(region.disk, trail), is_on_trail(other, trail)

  spec giver = handed_over(region, to)
  claim giver.last_handover is some(handover)
    and Change.hand_over(handover).comes_after(region.disk.journal, giver.disk.journal)
    and not other.journal.has(:hand_over(handover))

  warehouse_is_in_one_region(region, trail)
}

fn learned(region: Region, peer_name: Text, batch: Batch) -> Region {
  var learner = copy region
  learner.learn(peer_name, batch)
  learner
}

// It still does in every region that it reaches, by any route, however late the batches come.
pub proof fn handover_overtakes_nothing(
  handover: Handover,
  heard_before: [Change],
  region: Region,
  peer_name: Text,
  peer: Disk,
  batch: Batch,
) {
  spec change = Change.hand_over(handover)

  require region.has_copied(peer_name, peer.journal), batch.is_part_of(peer.journal)
  require change.comes_after(heard_before, region.disk.journal)
  require change.comes_after(heard_before, peer.journal)

  claim if learned(region, peer_name, batch) returns learner {
    change.comes_after(heard_before, learner.disk.journal)
  }
}

// So the region that gets the warehouse has every order, cancel and settlement that the old one had
// when it gave it up. As nobody has settled anything since, its journal is sound in turn.
pub proof fn move_brings_everything(handover: Handover, heard_before: [Change], next: Region) {
  require heard_before.is_empty() or is_sound(heard_before)
  require next.last_handover == handover
  require Change.hand_over(handover).comes_after(heard_before, next.disk.journal)
  require every change in next.disk.journal { heard_before.has(change) or change is not :settle(_) }

  claim every change in heard_before { next.disk.journal.has(change) }
  claim is_sound(next.disk.journal)

  warehouse_stays_sound(heard_before, next.disk.journal)
}
