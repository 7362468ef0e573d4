// Watches a story as it's played, for what each shopper had seen and when each action was sent.
import ../devices { Action }
import ../units { Line, Unit }
import ../world { Event }
import ./unit_lists { units_in }

// An event, and for a removal or a checkout, the units that counted as seen at its line. `sent`
// numbers the actions in the order that they were first sent.
pub data Turn { event: Event, seen: Set<Unit>, sent: Int }

// `known` has the units that the device has shown, or has finished adding. `asked` has a copy for
// each removal or checkout that isn't over, which only the device's own additions can join. `sent`
// is the number of the first of its `unfinished` actions.
data Watched {
  known: Set<Unit> = Set(),
  asked: Deque<Set<Unit>> = Deque(),
  unfinished: Int = 0,
  sent: Int = 0,
}

// Watches the screens while a story is played.
pub data Witness { devices: Map<Text, Watched> = Map(), turns: List<Turn> = [], sent: Int = 0 }

fn takes_units(action: Action) -> Bool { action is :remove(_, _) | :checkout }

pub fn Witness.note_line(edit self, device: Text, action: Action, screen: [Line]) {
  edit watched = @devices.get_or_insert(device, Watched {})
  watched.known.extend(units_in(screen))
  if takes_units(action) { watched.asked.push_back(watched.known) }
  watched.unfinished += 1
  if watched.unfinished == 1 { @note_sent(device) }
}

// An action is first sent at its line, or else when its device finishes the one before.
fn Witness.note_sent(edit self, device: Text) {
  @sent += 1
  @devices[device].sent = @sent
}

fn Witness.end_turn(edit self, event: Event, device: Text, action: Action) {
  seen = @seen_for(device, action)
  @turns.push(Turn { event, seen, sent: @devices[device].sent })
  @devices[device].unfinished -= 1
  if @devices[device].unfinished > 0 { @note_sent(device) }
}

fn Witness.seen_for(edit self, device: Text, action: Action) -> Set<Unit> {
  if not takes_units(action) { return Set() }
  @devices[device].asked.pop_front() else panic("nobody asked for that")
}

pub fn Witness.note_event(edit self, event: Event) {
  if event is :answered(answer) {
    edit watched = @devices.get_or_insert(answer.device, Watched {})
    watched.known.extend(units_in(answer.before + answer.after))
    if answer.request.change() is some(:add(addition)) {
      added = units_in([Line { addition, gone: 0 }])
      watched.known.extend(added)
      for at in 0..watched.asked.size { watched.asked[at].extend(added) }
    }
  }

  match event {
    :answered(answer) => @end_turn(event, answer.device, answer.action)
    :turned_down(device, action, _) => @end_turn(event, device, action)
    :crashed(_) => {}
  }
}
