# Reviews

## 2027-01-06, of db0ee73
Two bugs, both older than moving the warehouse. None was found in the move itself.

### Bug 1: the device's name decides which of two sign-ins or orders was earlier

    regions east west
    open phone as guest g in east
    phone: add 2 milk
    sync
    open laptop as guest g in west
    cut east west
    crash east
    phone: sign in as ann
    sync
    laptop: sign in as bob
    restart east
    sync

**Right:** `ann: 2 milk` and `bob: nothing`. Ann's sign-in is sent first, and NOTES.md says that "the
earlier sign-in wins, even if it waited for a region that was down".

**Seen:** `guest g: folded into bob's cart`, `ann: nothing` and `bob: 2 milk`, with each seed from 1
to 50. Rename `laptop` to `tablet`, and Ann gets the milk.

Orders do the same. Add `warehouse east`, open both devices as `ann`, and make both sign-ins
`checkout`. The later order, laptop/1, is #1 and ships, and phone/1 is refunded. README.md says that
the oldest goes first.

### Bug 2: bought or removed units come back on a device whose guest cart was already folded in

    regions east west
    open pc as guest g in east
    pc: add 2 milk
    sync
    cut east west
    pc: checkout
    pc: sign in as ann
    open tab as guest g in east
    tab: move to west
    tab: sign in as ann
    tab: checkout

**Right:** the tab shows nothing, and can't check out, as happens without `pc: sign in as ann`. East
answered the tab after the milk was bought from the tab's own cart. SPEC.md says that such units never
come back, and NOTES.md that a device "never shows a unit that had left its cart in a region that has
answered it".

**Seen:** `tab: sign in as ann -> shows 2 milk`, and then `tab: checkout -> bought 2 milk`, with each
seed from 1 to 50. The second purchase is flagged. With `warehouse east`, and `pc: remove 2 milk` in
place of `pc: checkout`, the removed milk is bought and shipped, with no flag.

### Gaps for the owner to decide
Each was tried, and is as NOTES.md has it, but could hurt a user.

- **The warehouse can't leave a region that's down.** After `crash east`, `move warehouse to west`
  prints `can't, as east is down`, and nothing ships. That outage is the ticket's reason for the move.
  It's the open question in NOTES.md.
- **One shopper can cancel another's order.** A guest checks out, and regions that are cut apart fold
  the cart in for Ann and then for Bob, whose device lists the order. Even after `heal`, `sync` and a
  `look`, Bob's device can cancel it. The order is Ann's by then, and it's refunded.
- **Signing in can show units that are gone.** Ann buys milk in east while west is cut off. A guest's
  device opens in east, moves to west and signs in as Ann. It shows the milk, though east answered it.
- **A sign-in that waits can lose by chance.** In a story like bug 1's, but with no cut and a `look`
  before Bob's sign-in, east may hear of Bob's before it gets Ann's. Bob got the cart with 19 of 50
  seeds. NOTES.md promises the earlier one only if both regions have folded the cart in.

### Also tried, with nothing found
- The given cases, which differ only where the ticket allows.
- 6,000 random stories with moves, outages, guests and `&`, and up to 60% loss, 90% repeats and 50%
  crashes. A separate script checked the printed answer to each move and ship, the flags, that no unit
  was lost or shipped twice, and that orders, cancels and settlements held across moves.
- 200 invented stories, which are written and played just as they were before the ticket.
- Moves by way of a third region, back again, to the same place, and followed by crashes.
- Wrong `move` lines, names that look like keywords, the largest counts, CRLF and bad UTF-8. A file
  that's cut short, empty, a link or a folder, and a transcript piped back in.
- 5,000 moves (3 s), 30 regions, 99% loss or crashes, a cart of 3,000 items (5 s), and 30,000 steps
  with a warehouse (44 s and 655 MB, about as README.md says).

## 2027-01-06, second review, of b8c34d1
One more bug, numbered after those above. The code hasn't changed since that review. This one looked
at guest cart disputes, item names, options, and other kinds of large story.

### Bug 3: units that a shopper bought or removed come back after the shopper loses the guest cart

    regions east west north
    cut north east
    cut north west
    open tab as guest g in north
    tab: sign in as ann
    open pc as guest g in east
    pc: add 2 milk
    pc: sign in as bob
    sync
    cut east west
    pc: checkout
    heal north east
    sync
    open phone as bob in east
    phone: move to west
    phone: checkout

**Right:** the phone shows nothing, and can't check out, as happens without `heal north east`. Bob
bought the milk from his own cart in east, and east then answered his phone. SPEC.md says that such
units never come back, and NOTES.md that a device "never shows a unit that had left its cart in a
region that has answered it".

**Seen:** `phone: look -> shows nothing`, `phone: move to west -> shows 2 milk`, and then
`phone: checkout -> bought 2 milk`, with each seed from 1 to 50. Bob's second purchase is flagged. With
`warehouse east`, and `pc: remove 2 milk` in place of `pc: checkout`, the removed milk is bought and
shipped, with no flag. With neither line, the phone buys milk that east had already given to Ann.

It's like bug 2, but this device was never a guest's and never signs in. So neither of the exceptions
under rule 1 in README.md covers it, and a fix for bug 2 should be tried on this story too.

### Gaps for the owner to decide
Each was tried. Nothing rules it out, but it could hurt a user.

- **A device can buy units from a guest cart that it was told is another shopper's.** East folds the
  cart in for Ann. West, which is cut off, adds milk to it and folds it in for Bob. A third device signs
  in as Bob in east, and is told `the guest cart was already ann's`. It moves to west, shows the milk
  and buys it. Ann gets nothing.
- **A `#` inside an item's name cuts the name short, with no warning.** `add 1 C# book` and
  `add 1 C# mug` give `2 C`, since a comment can begin in the middle of a word.
- **Slips in an `add` line become part of the name.** `add 1 tea, 2 milk` prints
  `shows 1 tea, 2 milk`, but that's one unit of one item, and `remove 1 milk` is turned down.
  `add 1 milk&` adds an item called `milk&`.
- **Removing units that are already bought looks as if it worked.** The laptop buys 2 milk. The phone,
  in the same region, still shows them, and gets `remove 2 milk -> shows nothing`. The milk ships.
- **A cancel can be too late with no outage.** With the warehouse in east, `cancel` in west answers
  `asked to cancel`. A `ship` on the next line still shipped the order with 40 of 50 seeds.
- **A long queue of `&` actions takes much memory.** 4,000 lines of `phone: add 1 milk &` need 3.6 GB,
  even with `--quiet`, and 2,000 need 0.9 GB. Without the `&`, both need 13 MB.

### Also tried, with nothing else found
- 38,000 random stories in 1 to 4 regions that seldom meet, with shared guest carts, no `&`, and up to
  50% loss, 99% repeats and 30% crashes. A separate script compared each screen with what `show` had
  printed for the regions that had answered the device. It also checked that each checkout bought its
  screen, and bounded the closing quantities. In 19 stories a shopper's device showed guest units that
  had left the cart, as in bug 3. In a few, a guest cart went from one shopper to another and back as
  earlier sign-ins arrived, and its remaining units with it.
- Items in Persian and Sinhala, emoji, combining accents and odd spaces. A right-to-left mark is
  refused with its line's number. Counts such as `+2` and `007`, and a shopper called `guest`.
- Options out of range, the least seed, two files, `-`, and output to a full disk.
- 100 regions (2 s), 5,000 shoppers (1 s), 2,000 guest carts folded into one (3 s), 2,000 orders with a
  listing after each (5 s), 10,000 actions waiting for a region (1 s), and 5,000 orders while another
  region is down (17 s).
