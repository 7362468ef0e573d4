# One Cart on Every Device

This program shows how a store can keep shopping carts right while its regions can't reach each
other. A shopper might add milk on a phone, lower the quantity on a laptop and check out, with each
device talking to a different region. Every unit in a cart has its own identity, and a removal or a
checkout names the units that it had seen. So units that were bought stay gone, units that were added
elsewhere survive, and a guest's cart is folded into a shopper's only once.

You write a *story*, which says what the shoppers do and what goes wrong. The program plays it on a
simulated network that loses and repeats messages and crashes regions. It then shows each cart, and
flags any units that were bought in two checkouts. A story can also have a warehouse, which ships
such units once and refunds the rest.

## Playing a story
Run `stet build`, which writes the program to tmp/main. This story is in stories/twice.txt:

    # Two regions that can't reach each other both sell the same units.
    regions east west
    open phone as ann in east
    phone: add 3 milk
    sync
    open laptop as ann in west
    open tablet as ann in west

    cut east west
    phone: add 1 bread
    phone: checkout
    laptop: remove 1 milk
    laptop: checkout
    tablet: checkout        # west knows that these are gone, and refuses

Play it with `tmp/main play stories/twice.txt`, and it prints this:

    phone: look -> shows nothing
    phone: add 3 milk -> shows 3 milk
    regions that can reach each other have caught up
    laptop: look -> shows 3 milk
    tablet: look -> shows 3 milk
    the link between east and west is cut
    phone: add 1 bread -> shows 1 bread, 3 milk
    phone: checkout -> bought 1 bread, 3 milk; shows nothing
    laptop: remove 1 milk -> shows 2 milk
    laptop: checkout -> bought 2 milk; shows nothing
    tablet: checkout -> refused, as the screen was out of date; shows nothing
    the story is over, so every outage ends and every device looks
    tablet: look -> shows nothing
    phone: look -> shows nothing
    laptop: look -> shows nothing

    Carts:
      ann: nothing
    Checkouts:
      #1 ann on phone: 1 bread, 3 milk
      #2 ann on laptop: 2 milk
    Bought more than once:
      2 milk, of the 3 added on phone: #1 bought 3, #2 bought 2
    Network: 80 sent, 9 lost, 4 repeated, 0 crashes

The first part says what each step did, and what the device's screen showed afterward. When the story
is over, every outage ends and everything catches up. The closing report then shows that both regions
sold two of the same units of milk. Both checkouts stand, and those units are flagged.

If you name no file, `play` reads the story from standard input. It takes these options:

| Option | What it does | Default |
|-|-|-|
| `--seed N` | It decides which faults happen. The same story, options and seed always give the same run. | 1 |
| `--loss N` | This percentage of messages is lost. | 10 |
| `--repeats N` | This percentage of messages arrives twice. | 10 |
| `--crashes N` | This percentage of requests crashes its region before the reply. | 2 |
| `--quiet` | Only the closing report is printed. | off |

`invent` makes up a story for you, and `tmp/main invent --help` lists its options. Try these:

    tmp/main play stories/guest.txt --seed 5 --loss 50 --repeats 30 --crashes 20
    tmp/main invent --shoppers 3 --steps 200 | tmp/main play
    tmp/main invent --warehouse | tmp/main play

The program exits with 0 even if units were flagged. It exits with 1 for a mistake in the story, and
with 2 for a wrong option or a file that can't be read.

## Writing a story
A story has one step on each line, and `#` begins a comment.

| Line | What happens |
|-|-|
| `regions east west` | This names the regions, and has to come first. |
| `warehouse east` | This puts the warehouse in a region. It can only come straight after `regions`. |
| `open phone as ann in east` | A device opens a shopper's cart, and looks at it. |
| `open tab as guest g1 in west` | A device opens a guest cart, and looks at it. |
| `phone: add 3 milk` | The device adds units. An item's name can't have a comma or end in `&`. |
| `phone: remove 1 milk` | The device removes the oldest units of that item on its screen. |
| `phone: checkout` | The device buys what's on its screen. The region refuses all of it if it knows that any unit is gone, and the shopper can then try again. |
| `phone: look` | The device refreshes its screen, as it does with every answer. |
| `tab: sign in as ann` | A device that was opened as a guest switches to Ann's cart. Its guest cart is folded into hers, unless the device or its region has heard that it's another shopper's. |
| `phone: move to west` | The device uses another region from now on. |
| `phone: checkout &` | The story goes on without waiting for the answer. Any action can end in `&`. |
| `cut east west`, `heal east west`, `heal` | These break a link, mend it, and mend every link. |
| `crash east`, `restart east` | These take a region down, and bring it back from its disk. |
| `sync` | The story waits until every change has gone as far as it can. |
| `show` | This prints each cart as each region and device has it. |

A device does one action at a time, so an action waits if its device hasn't finished an earlier one.
When its turn comes, a checkout or a removal takes only the units on the screen that *count as seen*.
Those are the units that the device had shown, in any cart, by the action's line in the story, and
those that were added on it. If the screen shows enough but too few count as seen, the answer is
`can't, as the cart changed while it waited`.

### Orders
In a story with a warehouse, each accepted checkout is an order. It's named by its device and its
count there, so the phone's first order is `phone/1`. Refused checkouts aren't counted. These steps
need a warehouse:

| Line | What happens |
|-|-|
| `phone: orders` | The device lists the orders of its present cart, oldest first. |
| `phone: cancel laptop/1` | The device asks to cancel an order of that cart, which it has placed or listed. |
| `ship` | The warehouse settles every order that its region has heard of, oldest first. |
| `move warehouse to west` | The warehouse is handed over to another region, which ships from then on. |

A listing has a row for each order, which looks like one of these:

    phone/1: ordered 2 milk
    phone/1: cancelling 2 milk
    phone/1: shipped 1 tea; refunded 2 milk
    phone/1: shipped 1 tea; refunded 2 milk; cancelled too late

`ship` refunds a whole order if it has heard of a cancel. Otherwise it ships the units that no order
has shipped, and refunds the rest. A cancel is too late if the order shipped something before the
warehouse heard of it. One last `ship` follows the end of the story, and the report lists every order
under `Settled:`, with its checkout's number.

A guest's orders go to the shopper who signed in first. If another shopper's device listed one before
it heard of that, a region that has heard answers its cancel with `the order is ann's`.

### Moving the warehouse
`move warehouse to west` gets one of these answers, and only the first changes anything:

    moved from east
    already there
    can't, as west is down
    can't, as east is down
    can't, as east can't reach west

Both regions have to be up, and joined by some chain of uncut links and regions that are up. **Move
the warehouse before its region goes down.** Once it's down, no other region can tell what it has
shipped.

## Limits
- A device that signs in at a region that's behind can show and buy units that had left that
  shopper's own cart. So can a device that has only heard from regions that are behind. Buying them
  twice is flagged.
- A sign-in that waits can lose to a later one that its region hears of first.
- Until the regions meet, a device that was told `the guest cart was already ann's` may still buy its
  units as Bob, in a region that folded it in for Bob.
- Removing units that are already bought is answered as usual, and they still ship.
- A cancel is only a request until it reaches the warehouse, even with no outage.
- `#` begins a comment even inside a word, so `C# book` is `C`. `sign in as ann&` names a shopper
  `ann&`.
- Long queues of `&` actions take much memory: about 240 MB for 1,000 additions, and 920 MB for 2,000.
- Long stories are slow, since a region reads its whole history again after each crash. 10,000
  invented steps take about 2 seconds, or about 5 if the links never heal, and 30,000 take about 20.
  With a warehouse they take about twice as long, and 30,000 steps need about 700 MB.

## What's proved
`stet prove` checks these rules for every input. Their numbers are those of the rules in NOTES.md. A
region's *journal* is the list of changes on its disk, and a *replica* is the copy of the carts that a
region or a device keeps. Two things are left to the tests throughout:

- The proofs cover one step of a device or a region at a time, if that step returns. It's only tested
  that the simulator makes a whole run out of such steps.
- "Earliest" and "oldest" go by the devices' clock. It's only tested that the clock follows the order
  in which actions are first sent, so that a device's name never decides (rule 15).

1. **Gone units stay gone.** Once a region or a device has heard that a unit was bought or removed,
   nothing puts it back there. A device that's told that its removal or checkout is done never shows
   those units again, wherever it moves. Any answer clears the screen of all that the region knew was
   gone. What had left the device's cart by then stays off its screen in other regions too, even if
   it never showed it. So does what had left the guest cart that it was opened with, or any guest cart
   that the region knew had been folded in for its shopper. This doesn't cover a shopper's cart that
   the device signs in to later.
2. **A checkout takes what was seen.** It's for exactly the units on the screen that count as seen,
   which is all of them if it didn't wait. Wherever it's applied they go, and every other unit stays,
   apart from those that the device knew were gone already. However long a checkout or a removal
   waits, it takes no unit that didn't count as seen when the device was asked. It's only tested that
   the device is asked at the action's line in the story, and does its actions in order.
3. **A unit is removed once.** A removal is for the oldest units on the screen that count as seen,
   and every other unit stays, as for a checkout. Suppose that a replica has heard all that two devices
   had. Their two removals, of any sizes, then lower its quantity by one for each unit there that
   either of them chose.
4. **A guest cart is folded in once.** A region accepts the first sign-in that it hears of from a
   guest cart, unless the device has heard that the cart is another shopper's. The guest's units are
   then the shopper's. Any other new sign-in is refused, is told whose the cart is, and changes
   nothing. If several regions each accepted one, the earliest wins, and a second for the same shopper
   adds nothing. A unit is only ever in the cart that it was added to, or with a shopper who signed in
   from that guest cart. Once a region that knows that a shopper's sign-in lost has answered their
   device, the device shows them none of that guest cart's units, unless it hears that they signed in
   even earlier.
5. **Everyone agrees.** Replicas that have heard the same changes, in any order and with any repeats,
   hold the same units in every cart. A region that copies another's journal skips nothing, and one
   fetch that gets through brings all of it. After an answer, a device shows every unit that the
   region had in its cart, unless the device had heard that it's gone, or of an earlier sign-in. If
   the region had heard all that the device had, they show the same units. A device hears nothing that
   its regions hadn't.
6. **Done means saved.** A region saves a change, once, before it reports it done. Its journal only
   grows, and its carts are always what the journal says, even after a restart. A repeat of an
   accepted request is accepted. A late copy of a refused one is refused, as long as no other region
   was sent it. A device builds each request from what the shopper asked for, gives it a later time
   than the one before, and ignores a reply to any other request.
7. **Double buys are flagged.** Of the checkouts in a journal, a unit is flagged just when two or more
   bought it. A region refuses a new checkout just when it knows that one of its units is gone, so it
   never sells a unit that it knows was sold.
8. **A device folds its guest cart in for one shopper.** Any answer to a sign-in tells the device
   whose its guest cart is, and it keeps the earliest sign-in that it has been told of. If it then
   signs in as another shopper, no region's carts or journal change, however far behind the region is.
9. **Each unit ships once.** No two settlements ship the same unit, even if the warehouse moves.
   After a ship, every order that the warehouse has heard of is settled. If it has heard of no cancel
   for an order, all of that order's units have been shipped, in that order or another. The proof
   assumes that no two orders share a name. A device is proved to number its orders in turn, but it's
   only tested that devices have different names, that there's a last ship, and that the oldest order
   goes first.
10. **A settlement is whole and final.** It either ships or refunds each unit of its order, and no
    other unit. An order is settled only once, and no two regions hold different settlements for it.
    It's only tested that `ship` and `Settled:` list the settlements that were saved.
11. **A cancel in time holds.** An order ships nothing if a cancel was in the warehouse's journal when
    it was settled. A region saves a new cancel unless rule 14 stops it, or the region or the device
    has heard that the order is settled. If only the region had heard, its refusal gives the
    settlement.
12. **An order's row never goes back.** A device never forgets or changes an order, a cancel or a
    settlement that it holds. It holds its own accepted orders and cancels, and any settlement that a
    refusal gave it. It lists only orders that are its present cart's by what it has heard, which may
    be out of date. It's only tested that a listing leaves none out, and has the region's news of each.
13. **There is one warehouse.** Only the region that it was last handed to can have the warehouse,
    however far behind the others are, and a restart doesn't change that. That region has it once it
    hears of the handover. By then it has every order, cancel and settlement that the old region had
    when it gave the warehouse up. It's only tested that it also gets those that the old region accepts
    during the move, and that both regions have saved the handover before the move is reported. Every
    call that ships or hands the warehouse over checks that its region has it.
14. **A stranger can't cancel.** A region saves no cancel from a shopper if the earliest sign-in that
    it or the device has heard of makes the order another shopper's. If the order isn't settled, the
    refusal says whose it is, and the device keeps that. A late copy is refused too, even after a
    still earlier sign-in.

It's also proved that a device turns an action down in just three cases: too little on its screen
counts as seen, it signs in without having been opened as a guest, or it cancels an order that it
doesn't hold as its present cart's. It blames the wait just when the screen itself shows enough. A
region never refuses an addition, a removal or a look.

## What's only tested
`stet test --scripts` runs the tests. Besides what's named above, only they cover these things:

- Messages get through unchanged and to the right place, and a request stays with one region.
- Every region has all the others as its peers.
- A crash keeps the disk, and a random one only delays a ship or a move of the warehouse.
- The right moves of the warehouse are refused.
- Stories are read correctly, and the right words are printed.

Two kinds of test check whole runs, with losses, repeats and crashes:

- **The model** keeps every unit in a plain set, and predicts each screen, refusal, cart, flag, listing
  and settlement. It has three regions, a warehouse that moves, and devices that act one at a time.
- **The audit** checks random stories, in which devices also act at the same time and actions wait.
  Each removal and checkout has to take just what was seen at its line. Each screen, refusal, listing
  and settlement has to follow from what the region had heard by then. It also checks the orders'
  names, the order of changes and of the carts listed, and where the warehouse is. The audit reads
  what a region had heard from its journal, so only the model checks how far a change has spread in
  the middle of a story.

Random stories are also played again with their devices renamed, which has to change nothing else.
And every run ends by checking that all regions and devices show the same carts, or the program stops.

## Finding your way in the code
NOTES.md has the rules that must always hold, and the finer rules that this page leaves out.
Everything below is in src/.

| Where | What's there |
|-|-|
| units, changes, guests, carts | These make up a replica. |
| orders, warehouse | These keep what a node has heard of orders, and decide how to settle one. |
| regions, devices, screens, protocol | These are the rules that the nodes follow, and their messages. |
| network, world | These simulate the network, the crashes and the clock. |
| main, stories, play, report, double_buys, invent | These are the command, which reads, plays and invents stories. |
| specs/ | This defines the terms that the claims of regions and devices use. |
| promises.stet, promises/, proofs/ | These state the rules that span several steps, with their lemmas. |
| main.tests, end_to_end/ | These play written stories through the real command. |
| model.tests | This is the model. |
| play.tests, drawn_stories.tests, audit/ | These run the audit, draw its stories, and make its checks. |
| samples.tests | This builds the values that the other tests share. |
