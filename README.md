# One Cart on Every Device

Shopping carts that several regions keep while they can't reach each other. Every unit has its own
identity, and a removal or a checkout names the units that it had seen. So bought units stay gone,
units added elsewhere survive, and a guest cart is folded in only once. The command plays a story
on a simulated network that loses and repeats messages and crashes regions. It shows each cart, and
flags the units that were bought in two checkouts.

## Running it
`stet build` writes tmp/main.

    tmp/main play stories/apart.txt
    tmp/main play stories/guest.txt --seed 5 --loss 50 --repeats 30 --crashes 20
    tmp/main invent --shoppers 3 --steps 200 | tmp/main play
    tmp/main play stories/twice.txt --quiet

The last one prints:

    Carts:
      ann: nothing
    Checkouts:
      #1 ann on phone: 1 bread, 3 milk
      #2 ann on laptop: 2 milk
    Bought more than once:
      2 milk, of the 3 added on phone: #1 bought 3, #2 bought 2
    Network: 80 sent, 9 lost, 4 repeated, 0 crashes

The same story and seed always give the same run. It exits with 0 even if units were flagged, with 1
for a mistake in the story, and with 2 for a wrong option or a file that can't be read. A region
replays its whole journal after each crash, so 10,000 invented steps take about 2 seconds, and
30,000 about 20.

## Stories
A story has one step on each line, and `#` begins a comment.

| Line | What happens |
|-|-|
| `regions east west` | Names the regions. This comes first. |
| `open phone as ann in east` | A device opens a shopper's cart, and looks at it. |
| `open tab as guest g1 in west` | A device opens a guest cart. |
| `phone: add 3 milk`, `phone: remove 1 milk` | Changes a quantity. |
| `phone: checkout` | Buys what's on the device's screen. |
| `phone: look` | Refreshes the screen, as every answer does. |
| `tab: sign in as ann` | Folds the device's guest cart into Ann's. |
| `phone: move to west` | The device uses another region from now on. |
| `phone: checkout &` | With `&`, the story goes on without waiting for the answer. |
| `cut east west`, `heal east west`, `heal` | Breaks or mends a link, or mends them all. |
| `crash east`, `restart east` | Takes a region down, or brings it back from its disk. |
| `sync` | Waits until every change has gone as far as it can. |
| `show` | Prints each cart as each region and device has it. |

At the end, every outage is ended and everything catches up before the report.

## The code
In src/, units, changes, guests and carts make up a replica, and promises states the spec's rules
about it. regions and devices are the rules that the nodes follow, and protocol has their messages.
network and world simulate the rest. NOTES.md has the decisions that the spec left open.

## What's proved
- No change puts a bought or removed unit back in a replica, and a device never forgets that a unit
  is gone.
- A checkout is for exactly the units on the device's screen. Wherever it's applied they go, and
  every other unit stays, apart from those that the device knew were gone already.
- If two screens have the same oldest line for an item, removing one from each lowers the quantity
  by exactly one in a replica where that line is current.
- Once a guest cart is a shopper's, folding it in for them again changes no cart.
- Replicas that have heard the same changes, in any order and with any repeats, hold the same units
  in every cart.
- A region saves a change, once, before it reports it done. Its journal only grows, and its carts
  are always what the journal says, after a restart too. Copying a peer's journal skips nothing.
- A region refuses a new checkout just when it knows that one of its units is gone, so it never
  sells a unit that it knows was sold.
- Of the checkouts in a journal, a unit is flagged just when two or more bought it.

## What's only tested or checked
Tested: that changes and replies do get through, what a reply tells a device, that a device builds
its additions, removals and sign-ins from the right values, refusing a second sign-in, the simulator,
reading stories, and the printed words. Whole runs with faults are compared with a unit-by-unit
model, and invented stories are audited against what each shopper did and saw.

Checked on every run: at the end, all regions and devices show the same carts, or the program stops.
