// Plays drawn stories, in which devices act at the same time and move between regions, and has the
// audit in audit/ check each run.
import ./audit/checks { Reached }
import ./audit/warehouse_watch { WarehouseWatch }
import ./audit/witness { Turn, Witness }
import ./drawn_stories {
  disputed_story, restless_story, restless_story_with_orders, restless_story_with_warehouse_moves,
}
import ./invent

// Plays the story as `run` does, with the audit looking on.
fn Play.watch(edit self, story: Story) -> List<Turn> {
  var witness = Witness {}, watch = WarehouseWatch { warehouse: story.warehouse }
  for step in story.steps {
    if step is :open(device, _, _) { witness.note_line(device, :look, []) }
    if step is :act(device, action, _) {
      witness.note_line(device, action, @world.device(device).screen())
    }

    notes = @perform(step)
    for event in @world.take_events() {
      witness.note_event(event)
      watch.note_event(event)
    }

    watch.check_step(step, notes, @world)
  }

  for device in @world.device_names() { witness.note_line(device, :look, []) }
  @world.recover()
  for event in @world.take_events() { witness.note_event(event) }
  if story.warehouse is not none {
    _ = @ship()
    @world.sync()
  }

  witness.turns
}

const stormy = Faults { loss: 25, repeats: 40, crashes: 5 }

fn audit(text: Str, seed: Int, edit reached: Reached) {
  story = stories.parse(text)
  var play = Play { world: World(story.regions, stormy, seed, story.warehouse) }
  turns = play.watch(story)
  for name in story.regions { expect play.agrees_with(play.recovered_region(name)) }
  checks.check_run(story, turns, play.world, play.carts.keys(), edit reached)
}

test "every refusal, screen and final cart follows from what the shoppers did" (seed: Int) {
  var reached = Reached {}
  audit(invent.story(3, 2, 120, seed), seed, edit reached)
}

test "invented stories do reach double buys, refusals, and devices that are ahead of a region" {
  var reached = Reached {}
  for seed in 1..=5 { audit(invent.story(3, 2, 120, seed), seed, edit reached) }
  expect reached.bought_twice > 0 and reached.ahead_of_region > 0
  expect reached.out_of_date > 0 and reached.already_folded > 0
}

test "the audit passes when devices are asked to act while they're busy" (seed: Int) {
  var reached = Reached {}
  audit(restless_story(seed), seed, edit reached)
}

test "restless stories do reach carts that change in a wait, and owners that only a device knows" {
  var reached = Reached {}
  for seed in 1..=20 { audit(restless_story(seed), seed, edit reached) }
  expect reached.left_unseen > 0 and reached.changed_while_waiting > 0
  expect reached.only_device_knew > 0
}

test "every listing, cancel and settlement follows from what the shoppers did" (seed: Int) {
  var reached = Reached {}
  audit(invent.story(3, 2, 120, seed, has_warehouse: true), seed, edit reached)
}

test "the audit passes when busy devices are asked to list and cancel orders" (seed: Int) {
  var reached = Reached {}
  audit(restless_story_with_orders(seed), seed, edit reached)
}

test "stories with a warehouse do reach early and late cancels, and partial refunds" {
  var reached = Reached {}
  for seed in 1..=8 {
    audit(invent.story(3, 2, 120, seed, has_warehouse: true), seed, edit reached)
    audit(restless_story_with_orders(seed), seed, edit reached)
  }

  expect reached.cancel_before_order > 0 and reached.cancelled_too_late > 0
  expect reached.already_settled > 0 and reached.partly_refunded > 0
}

test "the audit passes when the warehouse moves while devices are busy" (seed: Int) {
  var reached = Reached {}
  audit(restless_story_with_warehouse_moves(seed), seed, edit reached)
}

test "stories that move the warehouse do settle elsewhere, with double buys and late cancels" {
  var reached = Reached {}
  for seed in 1..=20 {
    audit(restless_story_with_warehouse_moves(seed), seed, edit reached)
  }

  expect reached.settled_after_move > 0 and reached.bought_twice > 0
  expect reached.cancelled_too_late > 0
}

test "the audit passes when new devices roam between regions that dispute a guest cart" (
  seed: Int,
) {
  var reached = Reached {}
  audit(disputed_story(seed), seed, edit reached)
}

test "disputed stories do reach lost guest carts, and cancels of another shopper's order" {
  var reached = Reached {}
  for seed in 1..=30 { audit(disputed_story(seed), seed, edit reached) }
  expect reached.lost_guest_cart > 0 and reached.not_own_order > 0
}

// The transcript and the report.
fn printed(text: Str, seed: Int) -> Text {
  var transcript = ""
  closing = run(stories.parse(text), stormy, seed, line => transcript.add("{line}\n"))
  transcript + closing
}

// The new names of a restless story's devices sort the other way round.
fn renamed(text: Str) -> Text {
  var changed: Text = text
  for (name, prefix) in [
    ("tab", "a"),
    ("phone", "b"),
    ("pad", "c"),
    ("laptop", "d"),
    ("kiosk", "e"),
  ] {
    changed = changed.replace(name, "{prefix}-{name}")
  }

  changed
}

test "renaming the devices changes nothing but their names" (seed: Int) {
  story = restless_story_with_orders(seed)
  expect printed(renamed(story), seed) == renamed(printed(story, seed))
}
