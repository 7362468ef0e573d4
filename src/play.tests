// Plays invented stories, in which devices act at the same time and move between regions, and
// checks the rules unit by unit. It goes by what each shopper did, saw and was told, and takes from
// a region's journal only the order in which it heard of those things.
import ./changes { Change, Checkout, Cut, OrderName, Settlement }
import ./devices { Action, Mistake }
import ./double_buys
import ./drawn_stories {
  disputed_story, restless_story, restless_story_with_orders, restless_story_with_warehouse_moves,
}
import ./guests { SignIn }
import ./invent
import ./orders { Order }
import ./protocol { Refusal }
import ./units { Line, Unit }
import ./world { Answer, Event }

fn units_in(lines: [Line]) -> List<Unit> {
  var listed = List<Unit>()
  for line in lines {
    for index in line.gone..line.addition.count {
      listed.push(Unit { addition: line.addition, index })
    }
  }

  listed
}

fn units_cut(cuts: [Cut]) -> List<Unit> {
  cuts.flat_map(cut => copy units_in([cut.line])[..cut.count])
}

// An event, and for a removal or a checkout, the units that counted as seen at its line. `sent`
// numbers the actions in the order that they were first sent.
data Turn { event: Event, seen: Set<Unit>, sent: Int }

// `known` has the units that the device has shown, or has finished adding. `asked` has a copy for
// each removal or checkout that isn't over, which only the device's own additions can join. `sent`
// is the number of the first of its `unfinished` actions.
data Watched {
  known: Set<Unit> = Set(),
  asked: Deque<Set<Unit>> = Deque(),
  unfinished: Int = 0,
  sent: Int = 0,
}

// Watches the screens while a story is played.
data Witness { devices: Map<Text, Watched> = Map(), turns: List<Turn> = [], sent: Int = 0 }

fn takes_units(action: Action) -> Bool { action is :remove(_, _) | :checkout }

fn Witness.note_line(edit self, device: Text, action: Action, screen: [Line]) {
  edit watched = @devices.get_or_insert(device, Watched {})
  watched.known.extend(units_in(screen))
  if takes_units(action) { watched.asked.push_back(watched.known) }
  watched.unfinished += 1
  if watched.unfinished == 1 { @note_sent(device) }
}

// An action is first sent at its line, or else when its device finishes the one before.
fn Witness.note_sent(edit self, device: Text) {
  @sent += 1
  @devices[device].sent = @sent
}

fn Witness.end_turn(edit self, event: Event, device: Text, action: Action) {
  seen = @seen_for(device, action)
  @turns.push(Turn { event, seen, sent: @devices[device].sent })
  @devices[device].unfinished -= 1
  if @devices[device].unfinished > 0 { @note_sent(device) }
}

fn Witness.seen_for(edit self, device: Text, action: Action) -> Set<Unit> {
  if not takes_units(action) { return Set() }
  @devices[device].asked.pop_front() else panic("nobody asked for that")
}

fn Witness.note_event(edit self, event: Event) {
  if event is :answered(answer) {
    edit watched = @devices.get_or_insert(answer.device, Watched {})
    watched.known.extend(units_in(answer.before + answer.after))
    if answer.request.change() is some(:add(addition)) {
      added = units_in([Line { addition, gone: 0 }])
      watched.known.extend(added)
      for at in 0..watched.asked.size { watched.asked[at].extend(added) }
    }
  }

  match event {
    :answered(answer) => @end_turn(event, answer.device, answer.action)
    :turned_down(device, action, _) => @end_turn(event, device, action)
    :crashed(_) => {}
  }
}

// Where the transcript last said that the warehouse is, and the orders and cancels that were
// accepted in whichever region it said at the time.
data WarehouseWatch {
  warehouse: Text?,
  orders: Set<OrderName> = Set(),
  cancels: Set<OrderName> = Set(),
}

fn WarehouseWatch.note_event(edit self, event: Event) {
  :answered(answer) = event else return
  if answer.region != @warehouse or answer.refusal is not none { return }
  match answer.request.change() {
    some(:checkout(checkout)) => if checkout.order_name() is some(name) { @orders.add(name) }
    some(:cancel(cancel)) => @cancels.add(cancel.order)
    else => {}
  }
}

fn WarehouseWatch.check_step(edit self, step: Step, notes: [Text], play: Play) {
  warehouse = copy @warehouse else return
  if step is :move_warehouse(to) and notes[0].ends_with("moved from {warehouse}") {
    @warehouse = to
  }

  for name in play.world.region_names {
    if play.world.region(name) is some(region) {
      expect region.has_warehouse() == (name == @warehouse)
    }
  }

  if step is :ship and play.world.region(warehouse) is some(region) {
    expect @orders.all(name => region.orders.settlements.has(name))
    for name in @cancels {
      row = notes[0].cut_text("\n  {name.device}/{name.number}: ").1 else continue
      expect row.starts_with("shipped nothing;")
    }
  }
}

fn Play.watch(edit self, story: Story) -> List<Turn> {
  var witness = Witness {}, watch = WarehouseWatch { warehouse: story.warehouse }
  for step in story.steps {
    if step is :open(device, _, _) { witness.note_line(device, :look, []) }
    if step is :act(device, action, _) {
      witness.note_line(device, action, @world.device(device).screen())
    }

    notes = @perform(step)
    for event in @world.take_events() {
      witness.note_event(event)
      watch.note_event(event)
    }

    watch.check_step(step, notes, self)
  }

  for device in @world.device_names() { witness.note_line(device, :look, []) }
  @world.recover()
  for event in @world.take_events() { witness.note_event(event) }
  if story.warehouse is not none {
    _ = @ship()
    @world.sync()
  }

  witness.turns
}

// What one change says, or what a region or a device has heard.
data Facts {
  added: Set<Unit> = Set(),
  gone: Set<Unit> = Set(),
  taken: Set<(Cart, Unit)> = Set(),  // With the cart that the shopper took each from.
  sign_ins: Set<SignIn> = Set(),
  orders: Map<OrderName, Checkout> = Map(),
  cancels: Set<OrderName> = Set(),
  settlements: Map<OrderName, Settlement> = Map(),
}

fn Facts.include(edit self, other: Facts) {
  @added.add_all(other.added)
  @gone.add_all(other.gone)
  @taken.add_all(other.taken)
  @sign_ins.add_all(other.sign_ins)
  for name, checkout in other.orders { @orders[name] = checkout }
  @cancels.add_all(other.cancels)
  for name, settlement in other.settlements { @settlements[name] = settlement }
}

fn Facts.first_sign_in(self, guest: Str) -> SignIn? {
  @sign_ins.keys().filter(sign_in => sign_in.guest == guest).min_by(sign_in => sign_in.stamp)
}

fn Facts.home(self, cart: Cart) -> Cart {
  :guest(guest) = cart else return cart
  :shopper(@first_sign_in(guest)?.shopper else return cart)
}

fn Facts.owner(self, unit: Unit) -> Cart { @home(unit.addition.cart) }

fn Facts.left(self) -> List<Unit> { @added.difference(@gone).keys() }

fn Facts.cart(self, cart: Cart) -> List<Unit> {
  @left().filter(unit => @owner(unit) == cart).sorted_by(unit => (unit.addition.stamp, unit.index))
}

// The guest carts that have ever been folded into this one.
fn Facts.folded_into(self, cart: Cart) -> List<Cart> {
  @sign_ins.keys()
    .filter(sign_in => cart == :shopper(sign_in.shopper))
    .map(sign_in => Cart.guest(sign_in.guest))
}

// Those of them that another shopper has won.
fn Facts.lost_by(self, cart: Cart) -> List<Cart> {
  @folded_into(cart).filter(source => @home(source) != cart)
}

// What has left the device's cart, or a guest cart that was its own, whoever has that now.
fn Facts.gone_from(self, cart: Cart, opened_with: Cart) -> Set<Unit> {
  sources = @folded_into(cart) + [cart, opened_with]
  @gone.filter(unit => sources.has(unit.addition.cart) or @taken.has((cart, unit)))
}

// The part that a reply tells: about the cart, and about what the device had been shown.
fn Facts.news_for(self, device: Facts, cart: Cart, opened_with: Cart) -> Facts {
  additions = Set.of((@cart(cart) + device.left()).map(unit => unit.addition))
  sources = Set.of(additions.map(addition => addition.cart) + [cart] + @lost_by(cart))
  Facts {
    added: @added.filter(unit => additions.has(unit.addition)),
    gone: @gone.filter(unit => additions.has(unit.addition)).union(@gone_from(cart, opened_with)),
    sign_ins: @sign_ins.filter(sign_in => sources.has(:guest(sign_in.guest))),
  }
}

// Why a region that has heard this has to refuse a new request, from a device that `knows` that.
fn Facts.refusal(self, answer: Answer, seen: Set<Unit>, knows: Facts) -> Refusal? {
  if answer.action is :checkout and units_taken(answer, seen).any(unit => @gone.has(unit)) {
    return :out_of_date
  }

  if answer.request.change() is some(:cancel(cancel)) {
    settled = knows.settlements.get(cancel.order) else @settlements.get(cancel.order)
    if settled is some(settlement) { return :already_settled(settlement) }
    :guest(guest) = knows.orders[cancel.order].cart else return none
    :shopper(shopper) = answer.request.viewpoint.cart else return none
    first = try Facts { sign_ins: @sign_ins.union(knows.sign_ins) }.first_sign_in(guest)
    return if first.shopper == shopper { none } else { :not_own_order(first) }
  }

  :sign_in(sign_in) = try answer.request.change() else return none
  if @first_sign_in(sign_in.guest) is some(first) { return :already_folded(first) }
  known = try knows.first_sign_in(sign_in.guest)
  if known.shopper != sign_in.shopper { :already_folded(known) } else { none }
}

// The units that the shopper meant to remove or buy.
fn units_taken(answer: Answer, seen: Set<Unit>) -> List<Unit> {
  offered = units_in(answer.before).filter(unit => seen.has(unit))
  match answer.action {
    :remove(count, item) => offered.filter(unit => unit.addition.item == item).first_items(count)
    :checkout => offered
    else => []
  }
}

// The units that the request really removes or buys.
fn units_named(answer: Answer) -> List<Unit> {
  match answer.request.change() {
    some(:remove(cuts, _)) => units_cut(cuts)
    some(:checkout(checkout)) => units_in(checkout.lines)
    else => []
  }
}

// What the shoppers were told is done.
data Books {
  has_warehouse: Bool,
  changes: Map<Change, Facts> = Map(),
  all: Facts = Facts {},
  sales: Map<Unit, Int> = Map(),
  shipped: Set<Unit> = Set(),
}

fn Books.note(edit self, answer: Answer, seen: Set<Unit>) {
  expect units_named(answer).all(unit => seen.has(unit))
  expect units_named(answer) == units_taken(answer, seen)
  if answer.refusal is not none { return }
  var facts = Facts {}
  match (answer.action, answer.request.change()) {
    (:add(count, item), some(:add(addition))) => {
      expect addition.count == count and addition.item == item
      expect addition.cart == answer.request.viewpoint.cart and not @changes.has(:add(addition))
      facts.added.extend(units_in([Line { addition, gone: 0 }]))
    }
    (:remove(_, _), some(:remove(_, _))) | (:checkout, some(:checkout(_))) => {
      // The change also tells of the rest of each addition, as the screen had it.
      for unit in units_taken(answer, seen) {
        whole = units_in([Line { addition: unit.addition, gone: 0 }])
        facts.added.extend(whole)
        facts.gone.extend(whole[..=unit.index])
        facts.taken.extend(whole[..=unit.index].map(gone => (answer.request.viewpoint.cart, gone)))
        if answer.action is :checkout { @sales.increment(unit) }
      }

      if answer.request.change() is some(:checkout(checkout)) {
        earlier = @all.orders.count((name, _) => name.device == answer.device)
        name = OrderName { device: answer.device, number: earlier + 1 }
        expect checkout.order_name() == if @has_warehouse { name } else { none }
        if @has_warehouse { facts.orders[name] = checkout }
      }
    }
    (:sign_in(shopper), some(:sign_in(sign_in))) => {
      expect sign_in.shopper == shopper
      facts.sign_ins.add(sign_in)
    }
    (:cancel(order), some(:cancel(cancel))) => {
      expect cancel.order == order
      facts.cancels.add(order)
    }
    else =>
      expect answer.action is :look | :move_to(_) | :orders and answer.request.change() is none
  }

  @all.include(facts)
  if answer.request.change() is some(change) { @changes[change] = facts }
}

// Goes through a region's journal once the story is over, for what was settled while it had the
// warehouse. `history` then finds any other settlement.
fn Books.note_settlements(edit self, region: Str, first_warehouse: Str, journal: [Change]) {
  var cancelled = Set<OrderName>(), has_warehouse = region == first_warehouse
  for change in journal {
    if change is :cancel(cancel) { cancelled.add(cancel.order) }
    if change is :hand_over(handover) {
      has_warehouse = handover.to == region
      @changes[change] = Facts {}
    }

    if not has_warehouse { continue }
    :settle(settlement) = change else continue
    expect not @all.settlements.has(settlement.order)
    sent = units_cut(settlement.shipped)
    ordered = units_in(@all.orders[settlement.order].lines)
    split = sent + units_in(settlement.refunded)
    expect split.size == ordered.size and Set.of(split) == Set.of(ordered)
    expect sent.is_empty() or not cancelled.has(settlement.order)
    for unit in sent { expect @shipped.add(unit) }

    @changes[change] = Facts { settlements: Map.of_pairs([(settlement.order, settlement)]) }
    @all.include(@changes[change])
  }
}

fn Books.check_nothing_is_owed(self) {
  for name, checkout in @all.orders {
    expect @all.settlements.has(name)
    expect @all.cancels.has(name) or units_in(checkout.lines).all(unit => @shipped.has(unit))
  }
}

// `heard[n]` is what a region knew when its journal had n changes.
data History { journal: List<Change>, heard: List<Facts> }

fn Books.history(self, journal: [Change]) -> History {
  // All that was done is saved, and nothing that was refused.
  expect Set.of(journal) == Set.of(@changes.keys())

  var heard: List<Facts> = [Facts {}], facts = Facts {}
  for change in journal {
    facts.include(@changes[change])
    heard.push(facts)
  }

  History { journal, heard }
}

// A refusal needs a reason that the region had by the time that it replied. A change that was
// accepted must have had none when it was saved. `answered_at` is the size of the journal when the
// region last answered the device.
fn History.check_refusal(self, answer: Answer, seen: Set<Unit>, knows: Facts, answered_at: Size) {
  saved_at = @journal[..answer.journal_size].find_where(change => answer.request.change() == change)
  if answer.refusal is some(:not_own_order(_)) and answer.action is :cancel(name) {
    // The reason may have been true only for an earlier copy, whose reply was lost.
    since = @heard[answered_at..=answer.journal_size]
    expect since.any(region => region.refusal(answer, seen, knows) == answer.refusal)
    expect not @heard[answer.journal_size].settlements.has(name)
  } else {
    expect answer.refusal == @heard[saved_at else answer.journal_size].refusal(answer, seen, knows)
  }

  expect (saved_at is not none) == (answer.request.change() is not none and answer.refusal is none)

  // Between them, the device and the region had no reason to think the order another shopper's.
  if saved_at is some(at)
      and answer.action is :cancel(name)
      and answer.request.viewpoint.cart is :shopper(_) {
    both = Facts { sign_ins: knows.sign_ins.union(@heard[at].sign_ins) }
    expect both.home(knows.orders[name].cart) == answer.request.viewpoint.cart
  }
}

// A device as the story and its answers have left it. `actions` are those that it has yet to do.
// `told` has the sign-ins that refusals, listings or its own have named. `regions_knew` has
// every sign-in that a region had when it answered, and `lost_to` those that had beaten one for
// the device's cart.
data Viewer {
  opened_with: Cart,
  cart: Cart,
  region: Text,
  actions: Deque<Action> = Deque(),
  heard: Facts = Facts {},
  told: Set<SignIn> = Set(),
  answered_at: Size = 0,
  gone_for_good: Set<Unit> = Set(),
  regions_knew: Set<SignIn> = Set(),
  lost_to: Set<(Cart, SignIn)> = Set(),
}

fn viewers_in(story: Story) -> Map<Text, Viewer> {
  var viewers = Map<Text, Viewer>()
  for step in story.steps {
    if step is :open(device, cart, region) {
      viewers[device] = Viewer { opened_with: cart, cart, region }
      viewers[device].actions.push_back(:look)
    }

    if step is :act(device, action, _) { viewers[device].actions.push_back(action) }
  }

  // Every device looks when the story is over.
  for _, edit viewer in viewers { viewer.actions.push_back(:look) }
  viewers
}

fn Viewer.screen(self) -> List<Unit> { @heard.cart(@cart) }

fn Viewer.sign_ins(self) -> Facts { Facts { sign_ins: @heard.sign_ins.union(@told) } }

fn Viewer.check_sign_in(edit self, answer: Answer, sign_in: SignIn, region: Facts) {
  if answer.refusal is none {
    // If the device has heard of any owner, it has heard of this one.
    owners = @sign_ins().sign_ins.keys().filter(known => known.guest == sign_in.guest)
    expect owners.is_empty() or owners.any(known => known.shopper == sign_in.shopper)
    @told.add(sign_in)
  } else if region.first_sign_in(sign_in.guest) is some(first) {
    @told.add(first)
  }
}

// The device keeps all that it's told, so its rows can only move on.
fn Viewer.check_listing(edit self, answer: Answer, region: Facts) {
  named = @heard.orders.values() + region.orders.values().filter(checkout => {
    region.home(checkout.cart) == @cart or @sign_ins().home(checkout.cart) == @cart
  })

  for checkout in named {
    if checkout.cart is :guest(guest) and region.first_sign_in(guest) is some(first) {
      @told.add(first)
    }
  }

  own = Set.of(named).keys().filter(checkout => @sign_ins().home(checkout.cart) == @cart)
  var rows = List<Order>()
  for checkout in own.sorted_by(checkout => checkout.stamp) {
    name = checkout.order_name() else panic("an order has a name")
    @heard.orders[name] = checkout
    if region.cancels.has(name) { @heard.cancels.add(name) }
    if region.settlements.get(name) is some(settlement) { @heard.settlements[name] = settlement }
    rows.push(Order {
      name,
      checkout,
      is_cancelled: @heard.cancels.has(name),
      settlement: @heard.settlements.get(name),
    })
  }

  expect answer.listed == rows
}

fn Viewer.check_orders(edit self, answer: Answer, region: Facts) {
  if answer.action is :orders { @check_listing(answer, region) }
  if answer.action is :cancel(name) {
    expect answer.request.change() is some(:cancel(cancel)) and cancel.order == name
  }

  match (answer.request.change(), answer.refusal) {
    (some(:checkout(checkout)), none) => if checkout.order_name() is some(name) {
      @heard.orders[name] = checkout
    }
    (some(:cancel(cancel)), none) => @heard.cancels.add(cancel.order)
    (_, some(:not_own_order(first))) => @told.add(first)
    (some(:cancel(cancel)), some(_)) if not @heard.settlements.has(cancel.order) =>
      @heard.settlements[cancel.order] = region.settlements[cancel.order]
    else => {}
  }
}

fn Viewer.mistake(self, action: Action, seen: Set<Unit>) -> Mistake? {
  match action {
    :remove(count, item) => {
      shown = @screen().filter(unit => unit.addition.item == item)
      if shown.size < count { return :too_few(shown.size) }
      if shown.count(unit => seen.has(unit)) < count { :changed_while_waiting } else { none }
    }
    :checkout if @screen().is_empty() => :empty_cart
    :checkout if not seen.has_any(Set.of(@screen())) => :changed_while_waiting
    :sign_in(_) if @opened_with is :shopper(_) => :no_guest_cart
    :cancel(name) => {
      checkout = @heard.orders.get(name) else return :no_such_order
      if @sign_ins().home(checkout.cart) == @cart { none } else { :no_such_order }
    }
    else => none
  }
}

// Only an even earlier sign-in brings back a guest cart that a region knew the shopper had lost.
fn Viewer.check_lost_carts(edit self, answer: Answer, region: Facts) {
  @regions_knew.add_all(region.sign_ins)
  for source in region.lost_by(@cart) {
    if source is :guest(guest) and region.first_sign_in(guest) is some(first) {
      @lost_to.add((@cart, first))
    }
  }

  for (loser, first) in @lost_to {
    if loser == @cart and answer.after.any(line => line.addition.cart == :guest(first.guest)) {
      expect @regions_knew.any(own => {
        own.guest == first.guest and @cart == :shopper(own.shopper) and own.stamp < first.stamp
      })
    }
  }
}

fn Viewer.check_answer(edit self, answer: Answer, seen: Set<Unit>, region: Facts) {
  expect @actions.pop_front() == answer.action and @mistake(answer.action, seen) is none
  if answer.action is :sign_in(shopper) { @cart = :shopper(shopper) }
  if answer.action is :move_to(name) { @region = name }
  expect answer.region == @region and answer.request.viewpoint.cart == @cart
  expect units_in(answer.before) == @screen()
  if answer.request.change() is some(:sign_in(sign_in)) { @check_sign_in(answer, sign_in, region) }

  @answered_at = answer.journal_size
  @check_orders(answer, region)

  // Whatever the replies are meant to tell, nothing may come back that this device took, or that
  // had left its cart in any region that has answered it.
  if answer.refusal is none { @gone_for_good.extend(units_taken(answer, seen)) }
  @gone_for_good.add_all(region.gone_from(@cart, @opened_with))
  expect not units_in(answer.after).any(unit => @gone_for_good.has(unit))

  @check_lost_carts(answer, region)

  @heard.include(region.news_for(@heard, @cart, @opened_with))
  expect units_in(answer.after) == @screen()
}

// How often a story reached the cases that are easiest to get wrong.
data Reached {
  bought_twice: Int = 0,
  out_of_date: Int = 0,
  already_folded: Int = 0,
  ahead_of_region: Int = 0,
  left_unseen: Int = 0,
  changed_while_waiting: Int = 0,
  only_device_knew: Int = 0,
  already_settled: Int = 0,
  not_own_order: Int = 0,
  lost_guest_cart: Int = 0,
  cancel_before_order: Int = 0,
  cancelled_too_late: Int = 0,
  partly_refunded: Int = 0,
  settled_after_move: Int = 0,
}

fn check_events(story: Story, turns: [Turn], histories: Map<Text, History>, edit reached: Reached) {
  var viewers = viewers_in(story)
  for turn in turns {
    match turn.event {
      :answered(answer) => {
        history = histories[answer.region]
        edit viewer = viewers[answer.device]
        knows = Facts {
          ..viewer.sign_ins(),
          orders: viewer.heard.orders,
          settlements: viewer.heard.settlements,
        }

        history.check_refusal(answer, turn.seen, knows, viewer.answered_at)
        region = history.heard[answer.journal_size]
        viewer.check_answer(answer, turn.seen, region)

        if answer.refusal is some(:out_of_date) { reached.out_of_date += 1 }
        if answer.refusal is some(:already_folded(_)) { reached.already_folded += 1 }
        if answer.refusal is some(:already_folded(_)) and region.sign_ins.is_empty() {
          reached.only_device_knew += 1
        }

        if answer.action is :cancel(name) and not knows.settlements.has(name) {
          if answer.refusal is some(:already_settled(_)) { reached.already_settled += 1 }
          if not region.orders.has(name) { reached.cancel_before_order += 1 }
        }

        if answer.refusal is some(:not_own_order(_)) { reached.not_own_order += 1 }
        if not region.lost_by(answer.request.viewpoint.cart).is_empty() {
          reached.lost_guest_cart += 1
        }

        if units_in(answer.after) != region.cart(answer.request.viewpoint.cart) {
          reached.ahead_of_region += 1
        }

        if answer.action is :checkout and units_named(answer) != units_in(answer.before) {
          reached.left_unseen += 1
        }
      }
      :turned_down(device, action, mistake) => {
        edit viewer = viewers[device]
        expect viewer.actions.pop_front() == action and viewer.mistake(action, turn.seen) == mistake
        if mistake is :changed_while_waiting { reached.changed_while_waiting += 1 }
      }
      :crashed(_) => {}
    }
  }

  expect viewers.all((_, viewer) => viewer.actions.is_empty())
}

// The carts that regions were really asked about, in the order of the lines that first led to that.
fn carts_used(story: Story, turns: [Turn]) -> List<Cart> {
  // For each device, the cart of each of its actions, or none if that was turned down.
  var asked_about = Map<Text, Deque<Cart?>>()
  for turn in turns {
    match turn.event {
      :answered(answer) =>
        asked_about.get_or_insert(answer.device, Deque()).push_back(answer.request.viewpoint.cart)
      :turned_down(device, _, _) => asked_about[device].push_back(none)
      :crashed(_) => {}
    }
  }

  var used = Set<Cart>()
  for step in story.steps {
    if step is :open(device, _, _) | :act(device, _, _) {
      outcome = asked_about[device].pop_front() else panic("every action comes to an end")
      if outcome is some(cart) { used.add(cart) }
    }
  }

  used.keys()
}

// The rest of the audit goes by stamps, so they have to say which change was first sent earlier.
fn check_stamps(turns: [Turn]) {
  stamps = turns.sorted_by(turn => turn.sent).filter_map(turn => {
    :answered(answer) = turn.event else return none
    match try answer.request.change() {
      :add(addition) => addition.stamp
      :checkout(checkout) => checkout.stamp
      :sign_in(sign_in) => sign_in.stamp
      else => none
    }
  })

  expect stamps.is_sorted()
}

fn audit(text: Str, seed: Int, edit reached: Reached) {
  story = stories.parse(text)
  var play = Play {
    world: World(
      story.regions,
      Faults { loss: 25, repeats: 40, crashes: 5 },
      seed,
      story.warehouse,
    ),
  }

  turns = play.watch(story)
  expect play.carts.keys() == carts_used(story, turns)
  check_stamps(turns)

  var books = Books { has_warehouse: story.warehouse is not none }
  for turn in turns {
    if turn.event is :answered(answer) { books.note(answer, turn.seen) }
  }

  if story.warehouse is some(first) {
    for name in story.regions {
      settled_before = books.all.settlements.size
      books.note_settlements(name, first, play.recovered_region(name).disk.journal)
      if name != first {
        reached.settled_after_move += books.all.settlements.size - settled_before
      }
    }

    books.check_nothing_is_owed()
  }

  for name, settlement in books.all.settlements {
    if settlement.shipped.is_empty() { continue }
    if books.all.cancels.has(name) { reached.cancelled_too_late += 1 }
    if not settlement.refunded.is_empty() { reached.partly_refunded += 1 }
  }

  bought_twice = Set.of(books.sales.filter((_, times) => times > 1).keys())
  reached.bought_twice += bought_twice.size
  var histories = Map<Text, History>()
  for name in story.regions {
    region = play.recovered_region(name)
    expect play.agrees_with(region)
    expect Set.of(units_in(double_buys.find(region.checkouts()))) == bought_twice
    for cart in play.carts {
      expect units_in(region.carts.screen(cart)) == books.all.cart(cart)
    }

    histories[name] = books.history(region.disk.journal)
  }

  check_events(story, turns, histories, edit reached)
}

test "every refusal, screen and final cart follows from what the shoppers did" (seed: Int) {
  var reached = Reached {}
  audit(invent.story(3, 2, 120, seed), seed, edit reached)
}

test "invented stories do reach double buys, refusals, and devices that are ahead of a region" {
  var reached = Reached {}
  for seed in 1..=5 { audit(invent.story(3, 2, 120, seed), seed, edit reached) }
  expect reached.bought_twice > 0 and reached.ahead_of_region > 0
  expect reached.out_of_date > 0 and reached.already_folded > 0
}

test "they follow too when devices are asked to act while they're busy" (seed: Int) {
  var reached = Reached {}
  audit(restless_story(seed), seed, edit reached)
}

test "restless stories do reach carts that change in a wait, and owners that only a device knows" {
  var reached = Reached {}
  for seed in 1..=20 { audit(restless_story(seed), seed, edit reached) }
  expect reached.left_unseen > 0 and reached.changed_while_waiting > 0
  expect reached.only_device_knew > 0
}

test "with a warehouse, so does every listing, cancel and settlement" (seed: Int) {
  var reached = Reached {}
  audit(invent.story(3, 2, 120, seed, has_warehouse: true), seed, edit reached)
}

test "those follow too when devices are asked to act while they're busy" (seed: Int) {
  var reached = Reached {}
  audit(restless_story_with_orders(seed), seed, edit reached)
}

test "stories with a warehouse do reach early and late cancels, and partial refunds" {
  var reached = Reached {}
  for seed in 1..=8 {
    audit(invent.story(3, 2, 120, seed, has_warehouse: true), seed, edit reached)
    audit(restless_story_with_orders(seed), seed, edit reached)
  }

  expect reached.cancel_before_order > 0 and reached.cancelled_too_late > 0
  expect reached.already_settled > 0 and reached.partly_refunded > 0
}

test "and they follow when the warehouse moves while devices are busy" (seed: Int) {
  var reached = Reached {}
  audit(restless_story_with_warehouse_moves(seed), seed, edit reached)
}

test "stories that move the warehouse do settle elsewhere, with double buys and late cancels" {
  var reached = Reached {}
  for seed in 1..=20 {
    audit(restless_story_with_warehouse_moves(seed), seed, edit reached)
  }

  expect reached.settled_after_move > 0 and reached.bought_twice > 0
  expect reached.cancelled_too_late > 0
}

test "and they follow when new devices roam between regions that dispute a guest cart" (seed: Int) {
  var reached = Reached {}
  audit(disputed_story(seed), seed, edit reached)
}

test "disputed stories do reach lost guest carts, and cancels of another shopper's order" {
  var reached = Reached {}
  for seed in 1..=30 { audit(disputed_story(seed), seed, edit reached) }
  expect reached.lost_guest_cart > 0 and reached.not_own_order > 0
}

// The transcript and the report.
fn printed(text: Str, seed: Int) -> Text {
  var transcript = ""
  faults = Faults { loss: 25, repeats: 40, crashes: 5 }
  closing = run(stories.parse(text), faults, seed, line => transcript.add("{line}\n"))
  transcript + closing
}

// The new names of a restless story's devices sort the other way round.
fn renamed(text: Str) -> Text {
  var changed: Text = text
  for (name, prefix) in [
    ("tab", "a"),
    ("phone", "b"),
    ("pad", "c"),
    ("laptop", "d"),
    ("kiosk", "e"),
  ] {
    changed = changed.replace(name, "{prefix}-{name}")
  }

  changed
}

test "renaming the devices changes nothing but their names" (seed: Int) {
  story = restless_story_with_orders(seed)
  expect printed(renamed(story), seed) == renamed(printed(story, seed))
}
