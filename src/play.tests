// Plays invented stories, in which devices act at the same time and move between regions, and
// checks the rules unit by unit. It goes only by what each shopper did, saw and was told.
import ./double_buys
import ./guests { SignIn }
import ./invent
import ./units { Line, Unit }
import ./world { Answer }

fn units_in(lines: [Line]) -> List<Unit> {
  var listed = List<Unit>()
  for line in lines {
    for index in line.gone..line.addition.count {
      listed.push(Unit { addition: line.addition, index })
    }
  }

  listed
}

data Books {
  added: List<Unit> = [],
  gone: Set<Unit> = Set(),
  gone_by_device: Map<Text, Set<Unit>> = Map(),
  sales: Map<Unit, Int> = Map(),
  sign_ins: List<SignIn> = [],
}

fn Books.note(edit self, answer: Answer) {
  seen = units_in(answer.before)
  var taken = List<Unit>()
  if answer.refusal is none {
    match (answer.action, answer.request.change) {
      (:add(count, item), some(:add(addition))) => {
        expect addition.count == count and addition.item == item
        @added.append(units_in([Line { addition, gone: 0 }]))
      }
      (:remove(count, item), _) => taken = seen.filter(unit => unit.addition.item == item)[..count]
      (:checkout, _) => {
        taken = seen
        for unit in seen { @sales.increment(unit) }
      }
      (:sign_in(_), some(:sign_in(sign_in))) => @sign_ins.push(sign_in)
      else => expect answer.request.change is none
    }
  }

  @gone.extend(taken)
  edit known_gone = @gone_by_device.get_or_insert(answer.device, Set())
  known_gone.extend(taken)
  expect not units_in(answer.after).any(unit => known_gone.has(unit))
}

fn Books.owner(self, unit: Unit) -> Cart {
  :guest(guest) = unit.addition.cart else return unit.addition.cart
  first = @sign_ins.filter(sign_in => sign_in.guest == guest).min_by(sign_in => sign_in.stamp)
    else return unit.addition.cart
  :shopper(first.shopper)
}

// Returns how many units were bought more than once.
fn audit(seed: Int) -> Int {
  story = stories.parse(invent.story(3, 2, 120, seed))
  var play = Play {
    world: World(story.regions, Faults { loss: 25, repeats: 40, crashes: 5 }, seed),
  }

  for step in story.steps { _ = play.perform(step) }
  play.world.settle()

  var books = Books {}
  for event in play.world.take_events() {
    if event is :answered(answer) { books.note(answer) }
  }

  bought_twice = Set.of(books.sales.filter((_, times) => times > 1).keys())
  for name in story.regions {
    region = play.settled_region(name)
    expect play.agrees_with(region)
    expect Set.of(units_in(double_buys.find(region.checkouts()))) == bought_twice
    for cart in play.carts {
      held = units_in(region.carts.screen(cart))
      expected = books.added.filter(unit => not books.gone.has(unit) and books.owner(unit) == cart)
      expect held.size == expected.size and Set.of(held) == Set.of(expected)
    }
  }

  bought_twice.size
}

test "each cart ends with what was added to it and was neither removed nor bought" (seed: Int) {
  _ = audit(seed)
}

test "invented stories do reach units that are bought twice" {
  expect [1, 2, 3, 4, 5].sum(seed => audit(seed)) > 0
}
