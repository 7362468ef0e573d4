// The rules that a region follows. It answers devices without waiting for any other region.
part specs/regions

import ./carts { Carts }
import ./changes { Cancel, Change, Checkout, Handover, Settlement }
import ./guests { SignIn }
import ./orders { Order, Orders }
import ./protocol { Batch, Fetch, KnownOfOrder, Operation, OrderQuery, Refusal, Reply, Request }
import ./units { Cart, Unit }
import ./warehouse { has_cancel, is_last_handover, is_sound }

// All that survives a crash. The journal has every change that the region has heard of, and
// `copied` says how much of each peer's journal is in it. `acknowledged` lists every peer, with how
// much of this journal it has said that it has. `refused_cancels` has those that were for another
// shopper's order, since a still earlier sign-in could otherwise let a late copy through.
pub type Disk {
  pub readonly name: Text,
  pub readonly first_warehouse: Text?,  // The region that it's in until it's handed over.
  pub readonly journal: List<Change> = [],
  copied: Map<Text, Size> = Map(),
  acknowledged: Map<Text, Size>,
  pub readonly refused_cancels: Map<Cancel, SignIn> = Map(),
}
  claim @journal.all_distinct(change => change)

pub fn Disk.new(name: Str, peers: [Text], first_warehouse: Text? = none) -> Disk {
  claim result.journal.is_empty() and every peer: Text { result.copied_from(peer) == 0 }
  claim result.name == name and result.first_warehouse == first_warehouse
  claim every peer in peers { result.acknowledged_by(peer) == 0 }

  Disk { name, first_warehouse, acknowledged: Map.of(peers, peer => (peer, Size(0))) }
}

pub fn Disk.copied_from(self, peer: Str) -> Size { @copied.get(peer) else 0 }

// None for a region that isn't a peer.
pub fn Disk.acknowledged_by(self, peer: Str) -> Size? { @acknowledged.get(peer) }

// How much of the journal every peer has acknowledged.
pub fn Disk.shared_size(self) -> Size {
  claim result <= @journal.size
  claim every peer: Text {
    if @acknowledged_by(peer) is some(size) { result <= size }
  }

  var shared: Size = @journal.size
  for _, size in @acknowledged { shared = min(shared, size) }
  shared
}

// The changes that some peer may not have heard of.
pub fn Disk.unshared(self) -> [Change] { @journal[@shared_size()..] }

pub type Region {
  pub readonly disk: Disk,
  pub readonly carts: Carts,
  pub readonly orders: Orders,
  pub readonly last_handover: Handover?,
  saved: Set<Change>,
}
  // A region shows just what's on its disk, so a crash loses nothing that anyone was shown.
  claim @carts.reflects(@disk.journal)
  claim @orders.reflects(@disk.journal)
  claim is_last_handover(@last_handover, @disk.journal)
  claim every change: Change { @saved.has(change) == @disk.journal.has(change) }
  claim every method { (old @disk.journal).is_prefix_of(@disk.journal) }
  claim every method {
    every cancel, _ in old @disk.refused_cancels { @disk.refused_cancels.has(cancel) }
  }

  claim every method {
    @disk.name == old @disk.name and @disk.first_warehouse == old @disk.first_warehouse
  }

pub fn Region.start(take disk: Disk) -> Region {
  claim identical(result.disk, old disk)

  Region {
    carts: Carts.of(disk.journal),
    orders: Orders.of(disk.journal),
    last_handover: warehouse.last_handover(disk.journal),
    saved: Set.of(disk.journal),
    disk,
  }
}

fn Region.record(edit self, change: Change) {
  spec journal = old @disk.journal
  claim @disk.journal == if journal.has(change) { journal } else { journal + [change] }
  claim @disk.changed_only(old @disk, [:journal])
  claim if journal.has(change) {
    identical(@carts, old @carts)
  } else {
    @carts.follows(old @carts, change)
  }

  claim journal.has(change) or @orders.follows(old @orders, change)

  if not @saved.add(change) { return }
  @disk.journal.push(change)
  @carts.apply(change)
  @orders.apply(change)
  @last_handover = warehouse.later_handover(@last_handover, change)
}

fn Region.is_out_of_date(self, checkout: Checkout) -> Bool {
  claim result == any unit: Unit { checkout.buys(unit) and @carts.is_gone(unit) }

  prove every line in checkout.lines {
    if line.quantity() > 0 {
      checkout.buys(Unit { addition: line.addition, index: line.gone })
    }
  }

  checkout.lines.any(
    line => @carts.tally.gone_if_given(line.addition) is some(gone) and gone > line.gone
  )
}

fn Region.sign_in_refusal(self, sign_in: SignIn, known_owner: SignIn?) -> Refusal? {
  if @carts.guests.winner(sign_in.guest) is some(first) { return :already_folded(first) }
  known = known_owner else return none
  if known.shopper == sign_in.shopper { none } else { :already_folded(known) }
}

// Returns the refusal, if there is one. Whose an order is can change when a still earlier sign-in
// turns up, so a refusal for that reason is saved.
fn Region.judge_cancel(edit self, cancel: Cancel, known: KnownOfOrder) -> Refusal? {
  if known.is_settled { return :already_settled(none) }
  if @orders.settlements.get(cancel.order) is some(done) { return :already_settled(done) }
  if @disk.refused_cancels.get(cancel) is some(first) { return :not_own_order(first) }
  own = known.own_sign_in else return none
  first = @carts.guests.winner(own.guest) else return none
  if own <= first or first.shopper == own.shopper { return none }
  @disk.refused_cancels[cancel] = first
  :not_own_order(first)
}

// Saves the request's change, or says why not. A late copy of a refused request is refused too,
// since each reason either stays true or is saved.
fn Region.carry_out(edit self, request: Request) -> Refusal? {
  change = request.change() else return none

  // A copy of an accepted request is accepted again, in case the first reply was lost.
  if @saved.has(change) { return none }
  refusal: Refusal? = match request.operation {
    :checkout(checkout) => if @is_out_of_date(checkout) { :out_of_date } else { none }
    :sign_in(sign_in, known_owner) => @sign_in_refusal(sign_in, known_owner)
    :cancel(cancel, known) => @judge_cancel(cancel, known)
    :look | :list_orders(_) | :add(_) | :remove(_, _) => none
  }

  if refusal is none { @record(change) }
  refusal
}

fn Region.listing(self, cart: Cart, query: OrderQuery) -> List<Order> {
  carts = @carts.guests.sources(cart).union(Set.of(query.carts))
  others = query.known
    .filter(known => not (@orders.placed.has(known.name) and carts.has(known.checkout.cart)))
    .map(known => @orders.order(known.name, known.checkout))
  @orders.placed_from(carts) + others
}

// An answer that turns on whose a guest cart is says whose, even if it has no units to show.
fn Region.owners_to_name(
  self,
  operation: Operation,
  refusal: Refusal?,
  listed: [Order],
) -> List<SignIn> {
  match (refusal, operation) {
    (some(:already_folded(first) | :not_own_order(first)), _) => [first]
    (none, :sign_in(accepted, _)) => [accepted]
    (none, :list_orders(_)) =>
      @carts.guests.winners_of(Set.of(listed.map(order => order.checkout.cart)))
    else => []
  }
}

pub fn Region.serve(edit self, request: Request) -> Reply {
  claim result.number == request.number and result.refusal == (old self).due_refusal(request)
  claim @has_saved(old self, request, result.refusal)
  claim @resells_nothing(old self, request)
  claim @disk.changed_only(old @disk, [:journal, :refused_cancels])

  // The reply shows the cart as it is after the change.
  claim result.summary.describes(@carts, request.viewpoint, request.remembered, @disk.unshared())
  claim @names_just_the_owners(request, result)

  refusal = @carry_out(request)

  // The device may move to a peer that's behind, which would offer it units that are gone.
  summary = @carts.summary(request.viewpoint, request.remembered, @disk.unshared())
  listed: List<Order> = if request.operation is :list_orders(query) {
    @listing(request.viewpoint.cart, query)
  } else {
    []
  }

  owners = @owners_to_name(request.operation, refusal, listed)
  Reply { number: request.number, refusal, summary, orders: listed, owners }
}

pub fn Region.has_warehouse(self) -> Bool {
  (@last_handover?.to else @disk.first_warehouse) == @disk.name
}

// The region gives the warehouse up at once, and the peer has it when it hears of that. Journals
// are copied in order, so by then the peer has all the orders, cancels and settlements here.
pub fn Region.hand_over(edit self, peer: Str) {
  require @has_warehouse(), peer != @disk.name

  claim not @has_warehouse()
  claim @last_handover is some(handover)
    and handover.to == peer
    and handover.number == ((old @last_handover)?.number else 0) + 1
    and @disk.journal == old @disk.journal + [:hand_over(handover)]
  claim @disk.changed_only(old @disk, [:journal])

  @record(:hand_over(Handover { number: (@last_handover?.number else 0) + 1, to: peer }))
}

fn Region.settle(edit self, order: Order) -> Settlement {
  proved require @orders.describes(order) and order.settlement is none

  spec journal = old @disk.journal
  claim @disk.journal == journal + [:settle(result)] and result.order == order.name
  claim @orders.follows(old @orders, :settle(result))
  claim if has_cancel(journal, order.name) { result.shipped.is_empty() }
  claim if is_sound(journal) { is_sound(@disk.journal) }
  claim @disk.changed_only(old @disk, [:journal])

  settlement = warehouse.settle(order, @orders.shipped)
  @record(:settle(settlement))
  settlement
}

// Settles every order that's waiting, and returns those. Only the warehouse's region may do this,
// since it then knows of every unit that has been shipped.
pub fn Region.ship(edit self) -> List<Order> {
  require @has_warehouse()

  spec journal = old @disk.journal
  claim @has_warehouse() and @has_settled_every_order()
  claim if is_sound(journal) { is_sound(@disk.journal) }
  claim adds_only_settlements(@disk.journal, journal)
  claim @disk.changed_only(old @disk, [:journal])

  var settled = List<Order>()
  waiting = @orders.waiting()
  for at, order in waiting {
    invariant every i in at..waiting.size { @orders.describes(waiting[i]) }
    invariant every name, _ in @orders.placed {
      @orders.settlements.has(name) or any i in at..waiting.size { waiting[i].name == name }
    }

    invariant adds_only_settlements(@disk.journal, journal)

    settlement = @settle(order)
    settled.push(Order { ..order, settlement })
  }

  settled
}

pub fn Region.fetch_from(self, peer: Str) -> Fetch { Fetch { start: @disk.copied_from(peer) } }

// The journal includes what other regions sent, so changes find their way around a broken link.
pub fn Region.answer(self, fetch: Fetch) -> Batch? {
  claim (result is none) == (fetch.start >= @disk.journal.size)
  claim if result is some(batch) { batch.is_part_of(@disk.journal) }

  if fetch.start >= @disk.journal.size { return none }
  Batch { start: fetch.start, changes: @disk.journal[fetch.start..] }
}

// A fetch may be late, and ask for less than the peer has acknowledged since.
pub fn Region.note_fetch(edit self, peer: Str, fetch: Fetch) {
  require @disk.acknowledged_by(peer) is not none

  claim @disk.acknowledged_by(peer) == max((old @disk).acknowledged_by(peer) else 0, fetch.start)
  claim @disk.changed_only(old @disk, [:acknowledged(peer)]) and identical(@carts, old @carts)

  edit size = @disk.acknowledged[peer]
  size = max(size, fetch.start)
}

pub fn Region.learn(edit self, peer: Str, batch: Batch) {
  // No change is skipped, in whatever order the batches come, and none is made up.
  claim every journal: List<Change> {
    if (old self).has_copied(peer, journal) and batch.is_part_of(journal) {
      @has_copied(peer, journal)
    }
  }

  // Nor does a change overtake those that the peer had before it.
  claim every journal: List<Change> {
    if (old self).has_copied(peer, journal) and batch.is_part_of(journal) {
      keeps_order(@disk.journal, (old @disk.journal).size, journal)
    }
  }

  claim every change in @disk.journal {
    (old @disk.journal).has(change) or batch.changes.has(change)
  }

  claim if batch.start <= (old @disk).copied_from(peer) {
    @disk.copied_from(peer) == max((old @disk).copied_from(peer), batch.start + batch.changes.size)
  }

  claim @disk.changed_only(old @disk, [:journal, :copied(peer)])

  copied = @disk.copied_from(peer)
  end = batch.start + batch.changes.size
  if not batch.start <= copied < end { return }

  for done, change in batch.changes[copied - batch.start..] {
    invariant every journal: List<Change> {
      if (old self).has_copied(peer, journal) and batch.is_part_of(journal) {
        keeps_order(@disk.journal, (old @disk.journal).size, journal)
          and every i in 0..copied + done { @disk.journal.has(journal[i]) }
      }
    }

    @record(change)
  }

  @disk.copied[peer] = end
}

// Every checkout that the region has heard of, once each.
pub fn Region.checkouts(self) -> List<Checkout> {
  claim every checkout: Checkout {
    result.has(checkout) == @disk.journal.has(:checkout(checkout))
  }

  claim result.all_distinct(checkout => checkout)

  @disk.journal.filter_map(change => if change is :checkout(checkout) { checkout } else { none })
}
