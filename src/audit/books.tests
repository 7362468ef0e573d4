// Checks the regions' journals against what the shoppers were told is done.
import ../changes { Change, OrderName }
import ../units { Line, Unit }
import ../world { Answer }
import ./facts { Facts }
import ./unit_lists { units_cut, units_in, units_named, units_taken }

// What the shoppers were told is done.
pub data Books {
  has_warehouse: Bool,
  changes: Map<Change, Facts> = Map(),
  all: Facts = Facts {},
  sales: Map<Unit, Int> = Map(),
  shipped: Set<Unit> = Set(),
}

pub fn Books.note(edit self, answer: Answer, seen: Set<Unit>) {
  expect units_named(answer).all(unit => seen.has(unit))
  expect units_named(answer) == units_taken(answer, seen)
  if answer.refusal is not none { return }
  var facts = Facts {}
  match (answer.action, answer.request.change()) {
    (:add(count, item), some(:add(addition))) => {
      expect addition.count == count and addition.item == item
      expect addition.cart == answer.request.viewpoint.cart and not @changes.has(:add(addition))
      facts.added.extend(units_in([Line { addition, gone: 0 }]))
    }
    (:remove(_, _), some(:remove(_, _))) | (:checkout, some(:checkout(_))) => {
      // The change also tells of the rest of each addition, as the screen had it.
      for unit in units_taken(answer, seen) {
        whole = units_in([Line { addition: unit.addition, gone: 0 }])
        facts.added.extend(whole)
        facts.gone.extend(whole[..=unit.index])
        facts.taken.extend(whole[..=unit.index].map(gone => (answer.request.viewpoint.cart, gone)))
        if answer.action is :checkout { @sales.increment(unit) }
      }

      if answer.request.change() is some(:checkout(checkout)) {
        earlier = @all.orders.count((name, _) => name.device == answer.device)
        name = OrderName { device: answer.device, number: earlier + 1 }
        expect checkout.order_name() == if @has_warehouse { name } else { none }
        if @has_warehouse { facts.orders[name] = checkout }
      }
    }
    (:sign_in(shopper), some(:sign_in(sign_in))) => {
      expect sign_in.shopper == shopper
      facts.sign_ins.add(sign_in)
    }
    (:cancel(order), some(:cancel(cancel))) => {
      expect cancel.order == order
      facts.cancels.add(order)
    }
    else =>
      expect answer.action is :look | :move_to(_) | :orders and answer.request.change() is none
  }

  @all.include(facts)
  if answer.request.change() is some(change) { @changes[change] = facts }
}

// Goes through a region's journal once the story is over, for what was settled while it had the
// warehouse. `history` then finds any other settlement.
pub fn Books.note_settlements(edit self, region: Str, first_warehouse: Str, journal: [Change]) {
  var cancelled = Set<OrderName>(), has_warehouse = region == first_warehouse
  for change in journal {
    if change is :cancel(cancel) { cancelled.add(cancel.order) }
    if change is :hand_over(handover) {
      has_warehouse = handover.to == region
      @changes[change] = Facts {}
    }

    if not has_warehouse { continue }
    :settle(settlement) = change else continue
    expect not @all.settlements.has(settlement.order)
    sent = units_cut(settlement.shipped)
    ordered = units_in(@all.orders[settlement.order].lines)
    split = sent + units_in(settlement.refunded)
    expect split.size == ordered.size and Set.of(split) == Set.of(ordered)
    expect sent.is_empty() or not cancelled.has(settlement.order)
    for unit in sent { expect @shipped.add(unit) }

    @changes[change] = Facts { settlements: Map.of_pairs([(settlement.order, settlement)]) }
    @all.include(@changes[change])
  }
}

pub fn Books.check_nothing_is_owed(self) {
  for name, checkout in @all.orders {
    expect @all.settlements.has(name)
    expect @all.cancels.has(name) or units_in(checkout.lines).all(unit => @shipped.has(unit))
  }
}

// `heard[n]` is what a region knew when its journal had n changes.
pub data History { journal: List<Change>, heard: List<Facts> }

pub fn Books.history(self, journal: [Change]) -> History {
  // All that was done is saved, and nothing that was refused.
  expect Set.of(journal) == Set.of(@changes.keys())

  var heard: List<Facts> = [Facts {}], facts = Facts {}
  for change in journal {
    facts.include(@changes[change])
    heard.push(facts)
  }

  History { journal, heard }
}

// A refusal needs a reason that the region had by the time that it replied. A change that was
// accepted must have had none when it was saved. `answered_at` is the size of the journal when the
// region last answered the device.
pub fn History.check_refusal(
  self,
  answer: Answer,
  seen: Set<Unit>,
  knows: Facts,
  answered_at: Size,
) {
  saved_at = @journal[..answer.journal_size].find_where(change => answer.request.change() == change)
  if answer.refusal is some(:not_own_order(_)) and answer.action is :cancel(name) {
    // The reason may have been true only for an earlier copy, whose reply was lost.
    since = @heard[answered_at..=answer.journal_size]
    expect since.any(region => region.refusal(answer, seen, knows) == answer.refusal)
    expect not @heard[answer.journal_size].settlements.has(name)
  } else {
    expect answer.refusal == @heard[saved_at else answer.journal_size].refusal(answer, seen, knows)
  }

  expect (saved_at is not none) == (answer.request.change() is not none and answer.refusal is none)

  // Between them, the device and the region had no reason to think the order another shopper's.
  if saved_at is some(at)
      and answer.action is :cancel(name)
      and answer.request.viewpoint.cart is :shopper(_) {
    both = Facts { sign_ins: knows.sign_ins.union(@heard[at].sign_ins) }
    expect both.home(knows.orders[name].cart) == answer.request.viewpoint.cart
  }
}
