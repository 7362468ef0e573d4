// The audit, which checks a whole run unit by unit. It goes by what each shopper did, saw and was
// told, and takes from a region's journal only the order in which it heard of those things.
import ../double_buys
import ../regions { Region }
import ../stories { Story }
import ../units { Cart }
import ../world { World }
import ./books { Books, History }
import ./facts { Facts }
import ./unit_lists { units_in, units_named }
import ./viewers { viewers_in }
import ./witness { Turn }

// How often a story reached the cases that are easiest to get wrong.
pub data Reached {
  bought_twice: Int = 0,
  out_of_date: Int = 0,
  already_folded: Int = 0,
  ahead_of_region: Int = 0,
  left_unseen: Int = 0,
  changed_while_waiting: Int = 0,
  only_device_knew: Int = 0,
  already_settled: Int = 0,
  not_own_order: Int = 0,
  lost_guest_cart: Int = 0,
  cancel_before_order: Int = 0,
  cancelled_too_late: Int = 0,
  partly_refunded: Int = 0,
  settled_after_move: Int = 0,
}

fn check_events(story: Story, turns: [Turn], histories: Map<Text, History>, edit reached: Reached) {
  var viewers = viewers_in(story)
  for turn in turns {
    match turn.event {
      :answered(answer) => {
        history = histories[answer.region]
        edit viewer = viewers[answer.device]
        knows = Facts {
          ..viewer.sign_ins(),
          orders: viewer.heard.orders,
          settlements: viewer.heard.settlements,
        }

        history.check_refusal(answer, turn.seen, knows, viewer.answered_at)
        region = history.heard[answer.journal_size]
        viewer.check_answer(answer, turn.seen, region)

        if answer.refusal is some(:out_of_date) { reached.out_of_date += 1 }
        if answer.refusal is some(:already_folded(_)) { reached.already_folded += 1 }
        if answer.refusal is some(:already_folded(_)) and region.sign_ins.is_empty() {
          reached.only_device_knew += 1
        }

        if answer.action is :cancel(name) and not knows.settlements.has(name) {
          if answer.refusal is some(:already_settled(_)) { reached.already_settled += 1 }
          if not region.orders.has(name) { reached.cancel_before_order += 1 }
        }

        if answer.refusal is some(:not_own_order(_)) { reached.not_own_order += 1 }
        if not region.lost_by(answer.request.viewpoint.cart).is_empty() {
          reached.lost_guest_cart += 1
        }

        if units_in(answer.after) != region.cart(answer.request.viewpoint.cart) {
          reached.ahead_of_region += 1
        }

        if answer.action is :checkout and units_named(answer) != units_in(answer.before) {
          reached.left_unseen += 1
        }
      }
      :turned_down(device, action, mistake) => {
        edit viewer = viewers[device]
        expect viewer.actions.pop_front() == action and viewer.mistake(action, turn.seen) == mistake
        if mistake is :changed_while_waiting { reached.changed_while_waiting += 1 }
      }
      :crashed(_) => {}
    }
  }

  expect viewers.all((_, viewer) => viewer.actions.is_empty())
}

// The carts that regions were really asked about, in the order of the lines that first led to that.
fn carts_used(story: Story, turns: [Turn]) -> List<Cart> {
  // For each device, the cart of each of its actions, or none if that was turned down.
  var asked_about = Map<Text, Deque<Cart?>>()
  for turn in turns {
    match turn.event {
      :answered(answer) =>
        asked_about.get_or_insert(answer.device, Deque()).push_back(answer.request.viewpoint.cart)
      :turned_down(device, _, _) => asked_about[device].push_back(none)
      :crashed(_) => {}
    }
  }

  var used = Set<Cart>()
  for step in story.steps {
    if step is :open(device, _, _) | :act(device, _, _) {
      outcome = asked_about[device].pop_front() else panic("every action comes to an end")
      if outcome is some(cart) { used.add(cart) }
    }
  }

  used.keys()
}

// The rest of the audit goes by stamps, so they have to say which change was first sent earlier.
fn check_stamps(turns: [Turn]) {
  stamps = turns.sorted_by(turn => turn.sent).filter_map(turn => {
    :answered(answer) = turn.event else return none
    match try answer.request.change() {
      :add(addition) => addition.stamp
      :checkout(checkout) => checkout.stamp
      :sign_in(sign_in) => sign_in.stamp
      else => none
    }
  })

  expect stamps.is_sorted()
}

fn region_in(world: World, name: Str) -> read Region {
  world.region(name) else panic("every region is up when the story is over")
}

// Checks a story that has been played to its end. `carts` are those that its report lists.
pub fn check_run(story: Story, turns: [Turn], world: World, carts: [Cart], edit reached: Reached) {
  expect carts == carts_used(story, turns)
  check_stamps(turns)

  var books = Books { has_warehouse: story.warehouse is not none }
  for turn in turns {
    if turn.event is :answered(answer) { books.note(answer, turn.seen) }
  }

  if story.warehouse is some(first) {
    for name in story.regions {
      settled_before = books.all.settlements.size
      books.note_settlements(name, first, region_in(world, name).disk.journal)
      if name != first {
        reached.settled_after_move += books.all.settlements.size - settled_before
      }
    }

    books.check_nothing_is_owed()
  }

  for name, settlement in books.all.settlements {
    if settlement.shipped.is_empty() { continue }
    if books.all.cancels.has(name) { reached.cancelled_too_late += 1 }
    if not settlement.refunded.is_empty() { reached.partly_refunded += 1 }
  }

  bought_twice = Set.of(books.sales.filter((_, times) => times > 1).keys())
  reached.bought_twice += bought_twice.size
  var histories = Map<Text, History>()
  for name in story.regions {
    region = region_in(world, name)
    expect Set.of(units_in(double_buys.find(region.checkouts()))) == bought_twice
    for cart in carts {
      expect units_in(region.carts.screen(cart)) == books.all.cart(cart)
    }

    histories[name] = books.history(region.disk.journal)
  }

  check_events(story, turns, histories, edit reached)
}
