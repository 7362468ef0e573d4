// Runs regions and devices on the simulated network, and crashes them. A seed decides every fault.
import random { Rng }
import ./devices { Action, Device, Intent, Mistake }
import ./network { Network, Percent }
import ./orders { Order }
import ./protocol { Batch, Fetch, Refusal, Reply, Request }
import ./regions { Disk, Region }
import ./units { Cart, Line }

const fetch_interval = 4
const resend_interval = 2 * network.max_delay + 1
const max_downtime = 30

pub data Faults {
  loss: Percent = 0,
  repeats: Percent = 0,
  crashes: Percent = 0,  // A region crashes between handling a request and sending its reply.
}

type Packet =
  | request(device: Text, region: Text, Request)
  | reply(device: Text, Reply, journal_size: Size)
  | fetch(asker: Text, peer: Text, Fetch)
  | batch(asker: Text, peer: Text, Batch)

// A crash leaves only the disk. Without a time, the region is held down until `restart`.
type Node = up(Region) | down(Disk, restart_at: Int?)

// A device and the shopper who is using it. The first intent is the one that's under way.
type Session { device: Device, intents: Deque<Intent> = Deque(), resend_at: Int = 0 }

// `before` and `after` are the device's screen. `journal_size` says how much the region had heard
// when it replied, so that an audit can judge the reply. The device never sees it.
pub data Answer {
  device: Text,
  region: Text,
  journal_size: Size,
  action: Action,
  request: Request,
  refusal: Refusal?,
  before: List<Line>,
  after: List<Line>,
  listed: List<Order>,  // Empty unless the action is `orders`.
}

pub type Event =
  | answered(Answer)
  | turned_down(device: Text, Action, Mistake)
  | crashed(region: Text)

// Why the warehouse can't be moved.
pub type Obstacle = down(region: Text) | out_of_reach

pub type World {
  rng: Rng,
  crashes: Percent,
  pub readonly network: Network<Packet>,
  pub readonly region_names: List<Text>,
  pub readonly warehouse: Text?,  // The region that it's in, which that region's disk says too.
  nodes: Map<Text, Node>,
  cut_links: Set<(Text, Text)> = Set(),
  sessions: Map<Text, Session> = Map(),
  busy_devices: Set<Text> = Set(),
  // What the devices' clocks read. It moves on for each action, since many can begin in one tick.
  clock: Int = 0,
  events: List<Event> = [],
  pub readonly crash_count: Int = 0,
}

pub fn World.new(
  region_names: [Text],
  faults: Faults,
  seed: Int,
  warehouse: Text? = none,
) -> World {
  World {
    rng: random.stream(seed, 0),
    crashes: faults.crashes,
    network: Network.new(random.stream(seed, 1), faults.loss, faults.repeats),
    region_names,
    warehouse,
    nodes: Map.of(region_names, name => {
      peers = region_names.filter(peer => peer != name)
      (name, Node.up(Region.start(Disk.new(name, peers, warehouse))))
    }),
  }
}

// None if the region is down.
pub fn World.region(self, name: Str) -> read Region? {
  if @nodes[name] is :up(region) { region } else { none }
}

pub fn World.warehouse_region(self) -> Text {
  @warehouse else panic("only a story with a warehouse ships or moves it")
}

pub fn World.device_names(self) -> List<Text> { @sessions.keys() }
pub fn World.device(self, name: Str) -> read Device { @sessions[name].device }
pub fn World.take_events(edit self) -> List<Event> { replace(edit @events, []) }

pub fn World.open(edit self, device: Str, cart: Cart, region: Str) {
  require not @sessions.has(device)

  @sessions[device] = Session { device: Device(device, cart, region, @warehouse is not none) }
  @start(device, :look)
}

// The action begins once the device has finished its earlier ones.
pub fn World.start(edit self, device: Str, action: Action) {
  edit session = @sessions[device]
  session.intents.push_back(session.device.intent(action))
  if @busy_devices.add(device) { @begin_next(device) }
}

pub fn World.cut(edit self, a: Text, b: Text) { @cut_links.extend([(a, b), (b, a)]) }

pub fn World.heal(edit self, a: Text, b: Text) { @cut_links.remove_all(Set.of([(a, b), (b, a)])) }

pub fn World.heal_all(edit self) { @cut_links.clear() }

pub fn World.crash(edit self, region: Str, restart_at: Int? = none) {
  if @nodes[region] is :up(_) { @crash_count += 1 }
  disk = match @nodes[region] {
    :up(running) => copy running.disk
    :down(disk, _) => copy disk
  }

  @nodes[region] = :down(disk, restart_at)
}

pub fn World.restart(edit self, region: Str) {
  if @nodes[region] is :down(disk, _) { @nodes[region] = :up(Region.start(copy disk)) }
}

// Runs until the device has finished its actions. Returns false if its region is held down first.
pub fn World.wait_for(edit self, device: Str) -> Bool {
  while @can_progress(device) { @tick() }
  not @busy_devices.has(device)
}

// Returns the orders that were settled, or none if the warehouse's region is held down.
pub fn World.ship(edit self) -> List<Order>? {
  name = @warehouse_region()
  @wait_out_crash(name)
  if edit @nodes[name] is :up(region) { region.ship() } else { none }
}

// Only the old region knows all that it has settled, so it has to take part. A handover can't be
// taken back, so it's made only if it can arrive.
pub fn World.move_warehouse(edit self, to: Str) {
  from = @warehouse_region()
  if to == from { return }
  if @is_held_down(to) { fail Obstacle.down(to) }
  if @is_held_down(from) { fail Obstacle.down(from) }
  if not @can_reach(from, to) { fail Obstacle.out_of_reach }

  @wait_out_crash(from)
  :up(region) = edit @nodes[from] else panic("a region that isn't held down comes back")
  region.hand_over(to)

  // The old region still takes orders and cancels meanwhile. Its shoppers haven't been told of the
  // move yet, so those have to arrive too.
  while not @regions_have_caught_up() { @tick() }
  @warehouse = to
}

// Runs until every request and change has gone as far as the links and regions allow.
pub fn World.sync(edit self) {
  while not @is_quiet() { @tick() }
}

// Ends every outage, lets the regions catch up, and has each device look at its cart.
pub fn World.recover(edit self) {
  @heal_all()
  for name in copy @region_names { @restart(name) }
  @sync()
  for name in @device_names() { @start(name, :look) }
  @sync()
}

fn World.is_held_down(self, region: Str) -> Bool { @nodes[region] is :down(_, none) }

fn World.wait_out_crash(edit self, region: Str) {
  while @nodes[region] is :down(_, some(_)) { @tick() }
}

fn World.can_progress(self, device: Str) -> Bool {
  @busy_devices.has(device) and not @is_held_down(@device(device).region)
}

fn World.is_linked(self, a: Text, b: Text) -> Bool { a != b and not @cut_links.has((a, b)) }

// Whether changes can get from one region to the other, perhaps by way of others.
fn World.can_reach(self, from: Str, to: Str) -> Bool {
  var unvisited: List<Text> = [from], reached = Set.of(unvisited)
  while unvisited.pop() is some(name) {
    for peer in @region_names {
      if @is_linked(name, peer) and not @is_held_down(peer) and reached.add(peer) {
        unvisited.push(peer)
      }
    }
  }

  reached.has(to)
}

fn World.is_behind(self, name: Text, peer_name: Text) -> Bool {
  @is_linked(name, peer_name)
    and @region(name) is some(region)
    and @region(peer_name) is some(peer)
    and region.disk.copied_from(peer_name) < peer.disk.journal.size
}

fn World.regions_have_caught_up(self) -> Bool {
  not @nodes.any((_, node) => node is :down(_, some(_)))
    and not @region_names.any(name => @region_names.any(peer => @is_behind(name, peer)))
}

fn World.is_quiet(self) -> Bool {
  not @busy_devices.any(device => @can_progress(device)) and @regions_have_caught_up()
}

fn World.tick(edit self) {
  for packet in @network.tick() { @deliver(packet) }

  now = @network.now
  for name in copy @region_names {
    if @nodes[name] is :down(_, some(time)) and time <= now { @restart(name) }
    if now % fetch_interval == 0 { @send_fetches(name) }
  }

  for device in @busy_devices.keys() {
    if @sessions[device].resend_at <= now { @send_request(device) }
  }
}

fn World.send_fetches(edit self, asker: Text) {
  :up(region) = @nodes[asker] else return
  for peer in @region_names {
    if peer != asker { @network.send(:fetch(asker, peer, region.fetch_from(peer))) }
  }
}

fn World.send_request(edit self, device: Str) {
  edit session = @sessions[device]
  request = session.device.pending else panic("a busy device has a request open")
  @network.send(:request(device, session.device.region, request))
  session.resend_at = @network.now + resend_interval
}

fn World.begin_next(edit self, device: Str) {
  edit session = @sessions[device]
  while session.intents.first() is some(intent) {
    @clock += 1
    session.device.begin(intent, @clock) catch mistake {
      @events.push(:turned_down(device, intent.action, mistake))
      _ = session.intents.pop_front()
      continue
    }

    return @send_request(device)
  }

  @busy_devices.swap_remove(device)
}

// A packet is dropped if its region is down or its link is cut when it arrives.
fn World.deliver(edit self, packet: Packet) {
  match packet {
    :request(device, region, request) => @deliver_request(device, region, request)
    :reply(device, reply, journal_size) => @deliver_reply(device, reply, journal_size)
    :fetch(asker, peer, fetch) => {
      if not @is_linked(asker, peer) { return }
      :up(region) = edit @nodes[peer] else return
      region.note_fetch(asker, fetch)
      if region.answer(fetch) is some(batch) { @network.send(:batch(asker, peer, batch)) }
    }
    :batch(asker, peer, batch) => {
      if not @is_linked(asker, peer) { return }
      if edit @nodes[asker] is :up(region) { region.learn(peer, batch) }
    }
  }
}

fn World.deliver_request(edit self, device: Text, name: Text, request: Request) {
  :up(region) = edit @nodes[name] else return
  reply = region.serve(request)
  journal_size = region.disk.journal.size
  if @rng.below(100) < @crashes {
    @crash(name, restart_at: @network.now + 1 + @rng.below(max_downtime))
    @events.push(:crashed(name))
  } else {
    @network.send(:reply(device, reply, journal_size))
  }
}

fn World.deliver_reply(edit self, device: Text, reply: Reply, journal_size: Size) {
  edit session = @sessions[device]
  before = session.device.screen()
  request = session.device.finish(reply) else return
  intent = session.intents.pop_front() else panic("an open request is for the first intent")
  @events.push(:answered(Answer {
    device,
    region: session.device.region,
    journal_size,
    action: intent.action,
    request,
    refusal: reply.refusal,
    before,
    after: session.device.screen(),
    listed: if intent.action is :orders { session.device.listed_orders() } else { [] },
  }))

  @begin_next(device)
}
