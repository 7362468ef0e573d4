// Plays invented stories, in which devices act at the same time and move between regions, and
// checks the rules unit by unit. It goes by what each shopper did, saw and was told, and takes from
// a region's journal only the order in which it heard of those things.
import ./changes { Change }
import ./devices { Action, Mistake }
import ./double_buys
import ./guests { SignIn }
import ./invent
import ./protocol { Refusal }
import ./units { Line, Unit }
import ./world { Answer, Event }

fn units_in(lines: [Line]) -> List<Unit> {
  var listed = List<Unit>()
  for line in lines {
    for index in line.gone..line.addition.count {
      listed.push(Unit { addition: line.addition, index })
    }
  }

  listed
}

// What one change says, or what a region or a device has heard.
data Facts { added: Set<Unit> = Set(), gone: Set<Unit> = Set(), sign_ins: Set<SignIn> = Set() }

fn Facts.include(edit self, other: Facts) {
  @added.add_all(other.added)
  @gone.add_all(other.gone)
  @sign_ins.add_all(other.sign_ins)
}

fn Facts.first_shopper(self, guest: Str) -> Text? {
  sign_ins = @sign_ins.keys().filter(sign_in => sign_in.guest == guest)
  sign_ins.min_by(sign_in => sign_in.stamp)?.shopper
}

fn Facts.owner(self, unit: Unit) -> Cart {
  :guest(guest) = unit.addition.cart else return unit.addition.cart
  :shopper(@first_shopper(guest) else return unit.addition.cart)
}

fn Facts.left(self) -> List<Unit> { @added.difference(@gone).keys() }

fn Facts.cart(self, cart: Cart) -> List<Unit> {
  @left().filter(unit => @owner(unit) == cart).sorted_by(unit => (unit.addition.stamp, unit.index))
}

fn Facts.gone_from(self, cart: Cart) -> Set<Unit> { @gone.filter(unit => @owner(unit) == cart) }

// The part that a reply tells: about the cart, and about what the device had been shown.
fn Facts.news_for(self, device: Facts, cart: Cart) -> Facts {
  additions = Set.of((@cart(cart) + device.left()).map(unit => unit.addition))
  sources = Set.of(additions.map(addition => addition.cart) + [cart])
  Facts {
    added: @added.filter(unit => additions.has(unit.addition)),
    gone: @gone.filter(unit => additions.has(unit.addition)).union(@gone_from(cart)),
    sign_ins: @sign_ins.filter(sign_in => sources.has(:guest(sign_in.guest))),
  }
}

// Why a region that has heard this has to refuse a new request.
fn Facts.refusal(self, answer: Answer) -> Refusal? {
  if answer.action is :checkout and units_in(answer.before).any(unit => @gone.has(unit)) {
    return :out_of_date
  }

  :sign_in(sign_in) = try answer.request.change else return none
  :already_folded(try @first_shopper(sign_in.guest))
}

// The units that the shopper meant to remove or buy.
fn units_taken(answer: Answer) -> List<Unit> {
  seen = units_in(answer.before)
  match answer.action {
    :remove(count, item) => seen.filter(unit => unit.addition.item == item)[..count]
    :checkout => seen
    else => []
  }
}

// What the shoppers were told is done.
data Books {
  changes: Map<Change, Facts> = Map(),
  all: Facts = Facts {},
  sales: Map<Unit, Int> = Map(),
}

fn Books.note(edit self, answer: Answer) {
  if answer.refusal is not none { return }
  var facts = Facts {}
  match (answer.action, answer.request.change) {
    (:add(count, item), some(:add(addition))) => {
      expect addition.count == count and addition.item == item
      expect addition.cart == answer.request.cart and not @changes.has(:add(addition))
      facts.added.extend(units_in([Line { addition, gone: 0 }]))
    }
    (:remove(_, _), some(:remove(_))) | (:checkout, some(:checkout(_))) => {
      // The change also tells of the rest of each addition, as the screen had it.
      for unit in units_taken(answer) {
        whole = units_in([Line { addition: unit.addition, gone: 0 }])
        facts.added.extend(whole)
        facts.gone.extend(whole[..=unit.index])
        if answer.action is :checkout { @sales.increment(unit) }
      }
    }
    (:sign_in(shopper), some(:sign_in(sign_in))) => {
      expect sign_in.shopper == shopper
      facts.sign_ins.add(sign_in)
    }
    else => expect answer.action is :look | :move_to(_) and answer.request.change is none
  }

  @all.include(facts)
  if answer.request.change is some(change) { @changes[change] = facts }
}

// `heard[n]` is what a region knew when its journal had n changes.
data History { journal: List<Change>, heard: List<Facts> }

fn Books.history(self, journal: [Change]) -> History {
  // All that was done is saved, and nothing that was refused.
  expect Set.of(journal) == Set.of(@changes.keys())

  var heard: List<Facts> = [Facts {}], facts = Facts {}
  for change in journal {
    facts.include(@changes[change])
    heard.push(facts)
  }

  History { journal, heard }
}

// A refusal needs a reason that the region had by the time that it replied. A change that was
// accepted must have had none when it was saved.
fn History.check_refusal(self, answer: Answer) {
  saved_at = @journal[..answer.journal_size].find_where(change => answer.request.change == change)
  expect answer.refusal == @heard[saved_at else answer.journal_size].refusal(answer)
  expect (saved_at is not none) == (answer.request.change is not none and answer.refusal is none)
}

// A device as the story and its answers have left it. `actions` are those that it has yet to do.
data Viewer {
  opened_with: Cart,
  cart: Cart,
  region: Text,
  actions: Deque<Action> = Deque(),
  heard: Facts = Facts {},
  gone_for_good: Set<Unit> = Set(),
}

fn viewers_in(story: Story) -> Map<Text, Viewer> {
  var viewers = Map<Text, Viewer>()
  for step in story.steps {
    if step is :open(device, cart, region) {
      viewers[device] = Viewer { opened_with: cart, cart, region }
      viewers[device].actions.push_back(:look)
    }

    if step is :act(device, action, _) { viewers[device].actions.push_back(action) }
  }

  // Every device looks when the story is over.
  for _, edit viewer in viewers { viewer.actions.push_back(:look) }
  viewers
}

fn Viewer.screen(self) -> List<Unit> { @heard.cart(@cart) }

fn Viewer.mistake(self, action: Action) -> Mistake? {
  match action {
    :remove(count, item) => {
      shown = @screen().count(unit => unit.addition.item == item)
      if shown < count { :too_few(shown) } else { none }
    }
    :checkout if @screen().is_empty() => :empty_cart
    :sign_in(_) if @opened_with is :shopper(_) => :no_guest_cart
    else => none
  }
}

fn Viewer.check_answer(edit self, answer: Answer, region: Facts) {
  expect @actions.pop_front() == answer.action and @mistake(answer.action) is none
  if answer.action is :sign_in(shopper) { @cart = :shopper(shopper) }
  if answer.action is :move_to(name) { @region = name }
  expect answer.region == @region and answer.request.cart == @cart
  expect units_in(answer.before) == @screen()

  // Whatever the replies are meant to tell, nothing may come back that this device took, or that
  // had left its cart in any region that has answered it.
  if answer.refusal is none { @gone_for_good.extend(units_taken(answer)) }
  @gone_for_good.add_all(region.gone_from(@cart))
  expect not units_in(answer.after).any(unit => @gone_for_good.has(unit))

  @heard.include(region.news_for(@heard, @cart))
  expect units_in(answer.after) == @screen()
}

// How often a story reached the cases that are easiest to get wrong.
data Reached {
  bought_twice: Int = 0,
  out_of_date: Int = 0,
  already_folded: Int = 0,
  ahead_of_region: Int = 0,
}

fn check_events(
  story: Story,
  events: [Event],
  histories: Map<Text, History>,
  edit reached: Reached,
) {
  var viewers = viewers_in(story)
  for event in events {
    match event {
      :answered(answer) => {
        history = histories[answer.region]
        history.check_refusal(answer)
        region = history.heard[answer.journal_size]
        viewers[answer.device].check_answer(answer, region)

        if answer.refusal is some(:out_of_date) { reached.out_of_date += 1 }
        if answer.refusal is some(:already_folded(_)) { reached.already_folded += 1 }
        if units_in(answer.after) != region.cart(answer.request.cart) {
          reached.ahead_of_region += 1
        }
      }
      :turned_down(device, action, mistake) => {
        edit viewer = viewers[device]
        expect viewer.actions.pop_front() == action and viewer.mistake(action) == mistake
      }
      :crashed(_) => {}
    }
  }

  expect viewers.all((_, viewer) => viewer.actions.is_empty())
}

fn audit(seed: Int, edit reached: Reached) {
  story = stories.parse(invent.story(3, 2, 120, seed))
  var play = Play {
    world: World(story.regions, Faults { loss: 25, repeats: 40, crashes: 5 }, seed),
  }

  for step in story.steps { _ = play.perform(step) }
  play.world.settle()

  events = play.world.take_events()
  var books = Books {}
  for event in events {
    if event is :answered(answer) { books.note(answer) }
  }

  bought_twice = Set.of(books.sales.filter((_, times) => times > 1).keys())
  reached.bought_twice += bought_twice.size
  var histories = Map<Text, History>()
  for name in story.regions {
    region = play.settled_region(name)
    expect play.agrees_with(region)
    expect Set.of(units_in(double_buys.find(region.checkouts()))) == bought_twice
    for cart in play.carts {
      expect units_in(region.carts.screen(cart)) == books.all.cart(cart)
    }

    histories[name] = books.history(region.disk.journal)
  }

  check_events(story, events, histories, edit reached)
}

test "every refusal, screen and final cart follows from what the shoppers did" (seed: Int) {
  var reached = Reached {}
  audit(seed, edit reached)
}

test "invented stories do reach double buys, refusals, and devices that are ahead of a region" {
  var reached = Reached {}
  for seed in 1..=5 { audit(seed, edit reached) }
  expect reached.bought_twice > 0 and reached.ahead_of_region > 0
  expect reached.out_of_date > 0 and reached.already_folded > 0
}
