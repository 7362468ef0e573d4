# One Cart on Every Device

Shopping carts that several regions keep while they can't reach each other. Every unit has its own
identity, and a removal or a checkout names the units that it had seen. So bought units stay gone,
units added elsewhere survive, and a guest cart is folded in only once. The command plays a story
on a simulated network that loses and repeats messages and crashes regions. It shows each cart, and
flags the units that were bought in two checkouts. With a warehouse, it ships each of those once and
refunds the rest, and shoppers can list and cancel their orders. The warehouse can move to another
region.

## Running it
`stet build` writes tmp/main.

    tmp/main play stories/apart.txt
    tmp/main play stories/guest.txt --seed 5 --loss 50 --repeats 30 --crashes 20
    tmp/main invent --shoppers 3 --steps 200 | tmp/main play
    tmp/main invent --warehouse | tmp/main play
    tmp/main play stories/twice.txt --quiet

The last one prints:

    Carts:
      ann: nothing
    Checkouts:
      #1 ann on phone: 1 bread, 3 milk
      #2 ann on laptop: 2 milk
    Bought more than once:
      2 milk, of the 3 added on phone: #1 bought 3, #2 bought 2
    Network: 80 sent, 9 lost, 4 repeated, 0 crashes

The same story and seed always give the same run. It exits with 0 even if units were flagged, with 1
for a mistake in the story, and with 2 for a wrong option or a file that can't be read. A region
replays its whole journal after each crash, so 10,000 invented steps take about 2 seconds, and
30,000 about 20. Each reply also lists what has left the cart since every region last acknowledged
the journal, so 10,000 steps with links that never heal take about 5 seconds. With `--warehouse`,
invented stories take about twice as long, and 30,000 steps need about 700 MB.

## Stories
A story has one step on each line, and `#` begins a comment.

| Line | What happens |
|-|-|
| `regions east west` | Names the regions. This comes first. |
| `warehouse east` | Puts the warehouse in a region. This can only come straight after `regions`. |
| `open phone as ann in east` | A device opens a shopper's cart, and looks at it. |
| `open tab as guest g1 in west` | A device opens a guest cart. |
| `phone: add 3 milk`, `phone: remove 1 milk` | Changes a quantity. An item's name can't have a comma or end in `&`. |
| `phone: checkout` | Buys what's on the device's screen. If it has to wait, it leaves what came from elsewhere meanwhile. |
| `phone: look` | Refreshes the screen, as every answer does. |
| `tab: sign in as ann` | Folds the device's guest cart into Ann's, unless the device or its region has heard that it's another shopper's. |
| `phone: move to west` | The device uses another region from now on. |
| `phone: orders` | Lists the orders of the device's present cart, oldest first. |
| `phone: cancel laptop/1` | Asks to cancel an order of that cart, which the device has placed or listed. |
| `phone: checkout &` | With `&`, the story goes on without waiting for the answer. |
| `cut east west`, `heal east west`, `heal` | Breaks or mends a link, or mends them all. |
| `crash east`, `restart east` | Takes a region down, or brings it back from its disk. |
| `sync` | Waits until every change has gone as far as it can. |
| `ship` | Settles every order that the warehouse's region has heard of, oldest first. |
| `move warehouse to west` | Hands the warehouse over to another region, which ships from then on. |
| `show` | Prints each cart as each region and device has it. |

At the end, every outage is ended and everything catches up before the report.

## Orders
`orders`, `cancel`, `ship` and `move warehouse` need a warehouse. With one, each accepted checkout is
an order, named by its device and its count there. An order's row is one of these:

    phone/1: ordered 2 milk
    phone/1: cancelling 2 milk
    phone/1: shipped 1 tea; refunded 2 milk
    phone/1: shipped 1 tea; refunded 2 milk; cancelled too late

`ship` refunds an order whole if it has heard of a cancel. Otherwise it ships the units that no order
has shipped, and refunds the rest. A cancel is too late if the order shipped something before the
warehouse heard of it. One last `ship` follows the closing looks, and the report lists every order
under `Settled:`, with its checkout's number.

A guest's orders go to the shopper who signed in first. If another shopper's device listed one before
it heard of that, a region that has heard answers its cancel with `the order is ann's`.

## Moving the warehouse
`move warehouse to west` answers with one of these, and only the first changes anything:

    moved from east
    already there
    can't, as west is down
    can't, as east is down
    can't, as east can't reach west

The old region gives the warehouse up by saving a handover in its journal. That reaches the new one
like any other change, behind every order, cancel and settlement that the old one had. So both have
to be up, and joined by some chain of links. **Move the warehouse before its region goes down:** once
it's down, no other region can tell what it has shipped.

## The code
In src/, units, changes, guests and carts make up a replica. orders is what a node has heard of
orders, and warehouse decides how to settle one and which handover is the last. regions and devices
are the rules that the nodes follow, screens is what a device has shown, and protocol has their
messages. promises states the spec's rules about all of those, with its lemmas in proofs/. network
and world simulate the rest.
NOTES.md has the decisions that the spec left open.

## What's proved
The numbers are those of the rules in NOTES.md. Two limits apply throughout:

- The proofs cover one step of a device or a region at a time, if that step returns. That the
  simulator makes a whole run out of such steps is only tested.
- "Earliest" and "oldest" go by the devices' clock. That it follows the order in which actions are
  first sent, so that a device's name never decides (rule 17), is only tested.

1. **Gone units stay gone.** Once a region or a device has heard that a unit was bought or removed,
   nothing puts it back there. A device that's told that its removal or checkout is done never shows
   those units again, wherever it moves. Any answer clears the screen of all that the region knew was
   gone. What had left the device's cart by then stays off its screen in other regions too, even if
   it never showed it. So does what had left the guest cart that it was opened with, or any that the
   region knew had been folded in for its shopper, whoever has those now. That doesn't cover a
   shopper's cart that the device signs in to later. A device that has only heard from regions that
   are behind can also still show gone units.
2. **A checkout** is for exactly the units on the device's screen that count as seen, which is all of
   them if it didn't wait. Wherever it's applied they go, and every other unit stays, apart from
   those that the device knew were gone already. A region refuses a new checkout just when it knows
   that one of its units is gone, so it never sells a unit that it knows was sold.
3. **A removal** that a device sends is for the oldest units on its screen that count as seen, and
   like a checkout it takes no others. Two removals, of any sizes and from any screens, lower the
   quantity by one for each unit there that either chose, in a replica that has heard what both
   devices had. If it still held them all, that's the two amounts less the units that both chose.
4. **A sign-in** is accepted if it's the first that the region has heard of from that guest cart,
   unless the device has heard that the cart is another shopper's. The guest's units are then the
   shopper's. Any other new sign-in is refused, even if it was sent earlier. It's told whose the cart
   is, and changes nothing. If several regions each accepted one, the earliest wins, and a second for
   the same shopper adds nothing. A unit is only ever in the cart that it was added to, or with a
   shopper who signed in from that guest cart. Once a region that knows that a shopper's sign-in
   lost has answered their device, it shows them none of that guest cart's units, unless it hears
   that they signed in even earlier.
5. **Everyone agrees.** Replicas that have heard the same changes, in any order and with any
   repeats, hold the same units in every cart. Copying a peer's journal skips nothing, and one fetch
   that gets through brings all of it. After an answer, a device shows every unit that the region
   had in its cart, unless the device had heard that it's gone, or of an earlier sign-in. If the
   region had heard all that the device had, they show the same units. A device hears nothing that
   its regions hadn't.
6. **Done means saved.** A region saves a change, once, before it reports it done. Its journal only
   grows, and its carts are always what the journal says, after a restart too. A repeat of an
   accepted request is accepted, and a late copy of a refused one is refused, as long as no other
   region was sent it. A device gives each new request a later time, which is its clock's unless
   that has stopped or gone back. It builds the request from what the shopper asked for, and ignores
   a reply that has another request's number.
7. **Flags.** Of the checkouts in a journal, a unit is flagged just when two or more bought it.
8. **Nothing unseen is taken.** However long a checkout or a removal waits, it takes only units that
   were on one of the device's screens by the time that the device was asked, or were added on it.
   That it's asked at the action's line in the story, and does its actions in order, is only tested.
9. **One device, one shopper.** Any answer to a sign-in tells the device whose its guest cart is. It
   keeps the earliest sign-in that any answer has told it of. If it then signs in as another
   shopper, no region's carts or journal change, however far behind the region is.
10. **Each unit ships once.** No two settlements ship the same unit, even if the warehouse moves.
    After a ship, every order that the warehouse has heard of is settled. If it has heard of no cancel
    for an order, all of that order's units have been shipped, in it or another. The proof assumes
    that no two orders share a name. A device is proved to number its orders in turn, but that devices
    have different names is only tested. So are the last ship, and that the oldest order goes first.
11. **A settlement** either ships or refunds each unit of its order, and no other unit. An order is
    settled only once, and no two regions hold different settlements for it. That `ship` and
    `Settled:` list the settlements that were saved is only tested.
12. **A cancel in time holds.** An order ships nothing if a cancel was in the warehouse's journal
    when it was settled. A region saves a new cancel unless rule 16 stops it, or it has heard that the
    order is settled. In that last case its refusal gives the settlement.
13. **Rows never go back.** A device never forgets or changes an order, a cancel or a settlement that
    it holds. It holds its own accepted orders and cancels, and a settlement that a refusal gave it.
    It lists only orders that are its present cart's, by what it has heard, which may be out of date.
    That a listing leaves none out, and has the region's news of each, is only tested.
14. **One warehouse.** Only the region that it was last handed to can have the warehouse, however
    far behind the others are. That region has it once it hears of the handover. By then it has every
    order, cancel and settlement that the old region had when it gave the warehouse up. That it also
    gets those that the old region accepts during the move is only tested. That a region has the
    warehouse is checked on every call that ships or hands it over.
15. **A move lasts.** A restart neither takes the warehouse from a region nor gives it back to one.
    That both regions have saved the handover by the time that the move is reported is only tested.
16. **No stranger's cancel.** A region saves no cancel from a shopper if the earliest sign-in that it
    or the device has heard of makes the order another shopper's. If the order isn't settled, its
    refusal says whose it is, and the device keeps that. A late copy is refused too, even after a
    still earlier sign-in.

A device turns an action down just when too little on its screen counts as seen, it signs in without
having been opened as a guest, or it cancels an order that it doesn't hold as its present cart's. It
blames the wait just when the screen itself shows enough. A region never refuses an addition, a
removal or a look.

## What's only tested or checked
Tested: that requests, replies and batches get through unchanged and to the right place, that a
request stays with one region, that every region has all the others as peers, that a crash keeps the
disk and only delays a ship or a move, which moves are refused, reading stories, and the printed
words.
Two tests check whole runs with losses, repeats and crashes:
- src/model.tests compares each screen, refusal, cart, flag, listing and settlement with a
  unit-by-unit model. It has three regions that meet in pairs or all together, a warehouse that
  moves, and devices that move and act one at a time.
- src/play.tests audits drawn stories, in which devices also act at the same time and actions wait.
  Each removal and checkout has to take just what was seen at its line. Each screen and each refusal
  has to be exactly what follows from what the region had heard by then. It reads that from the
  region's journal, so only the model checks how far a change has spread mid-story. The audit
  also checks which carts are listed, and in what order, and that changes are dated in the order that
  they were first sent. With a warehouse, it checks each order's name, each listing and cancel, and
  rules 10 to 12 against the journal of each region that has had it. After each line, a region that's
  up has the warehouse just if the transcript says so. Drawn stories are also played again with their
  devices renamed, which has to change nothing else.

Checked on every run: at the end, all regions and devices show the same carts, or the program stops.
