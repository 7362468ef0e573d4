# Reviews

## 2027-01-06, of db0ee73
Two bugs, both older than moving the warehouse. None was found in the move itself.

### Bug 1: the device's name decides which of two sign-ins or orders was earlier

    regions east west
    open phone as guest g in east
    phone: add 2 milk
    sync
    open laptop as guest g in west
    cut east west
    crash east
    phone: sign in as ann
    sync
    laptop: sign in as bob
    restart east
    sync

**Right:** `ann: 2 milk` and `bob: nothing`. Ann's sign-in is sent first, and NOTES.md says that "the
earlier sign-in wins, even if it waited for a region that was down".

**Seen:** `guest g: folded into bob's cart`, `ann: nothing` and `bob: 2 milk`, with each seed from 1
to 50. Rename `laptop` to `tablet`, and Ann gets the milk.

Orders do the same. Add `warehouse east`, open both devices as `ann`, and make both sign-ins
`checkout`. The later order, laptop/1, is #1 and ships, and phone/1 is refunded. README.md says that
the oldest goes first.

### Bug 2: bought or removed units come back on a device whose guest cart was already folded in

    regions east west
    open pc as guest g in east
    pc: add 2 milk
    sync
    cut east west
    pc: checkout
    pc: sign in as ann
    open tab as guest g in east
    tab: move to west
    tab: sign in as ann
    tab: checkout

**Right:** the tab shows nothing, and can't check out, as happens without `pc: sign in as ann`. East
answered the tab after the milk was bought from the tab's own cart. SPEC.md says that such units never
come back, and NOTES.md that a device "never shows a unit that had left its cart in a region that has
answered it".

**Seen:** `tab: sign in as ann -> shows 2 milk`, and then `tab: checkout -> bought 2 milk`, with each
seed from 1 to 50. The second purchase is flagged. With `warehouse east`, and `pc: remove 2 milk` in
place of `pc: checkout`, the removed milk is bought and shipped, with no flag.

### Gaps for the owner to decide
Each was tried, and is as NOTES.md has it, but could hurt a user.

- **The warehouse can't leave a region that's down.** After `crash east`, `move warehouse to west`
  prints `can't, as east is down`, and nothing ships. That outage is the ticket's reason for the move.
  It's the open question in NOTES.md.
- **One shopper can cancel another's order.** A guest checks out, and regions that are cut apart fold
  the cart in for Ann and then for Bob, whose device lists the order. Even after `heal`, `sync` and a
  `look`, Bob's device can cancel it. The order is Ann's by then, and it's refunded.
- **Signing in can show units that are gone.** Ann buys milk in east while west is cut off. A guest's
  device opens in east, moves to west and signs in as Ann. It shows the milk, though east answered it.
- **A sign-in that waits can lose by chance.** In a story like bug 1's, but with no cut and a `look`
  before Bob's sign-in, east may hear of Bob's before it gets Ann's. Bob got the cart with 19 of 50
  seeds. NOTES.md promises the earlier one only if both regions have folded the cart in.

### Also tried, with nothing found
- The given cases, which differ only where the ticket allows.
- 6,000 random stories with moves, outages, guests and `&`, and up to 60% loss, 90% repeats and 50%
  crashes. A separate script checked the printed answer to each move and ship, the flags, that no unit
  was lost or shipped twice, and that orders, cancels and settlements held across moves.
- 200 invented stories, which are written and played just as they were before the ticket.
- Moves by way of a third region, back again, to the same place, and followed by crashes.
- Wrong `move` lines, names that look like keywords, the largest counts, CRLF and bad UTF-8. A file
  that's cut short, empty, a link or a folder, and a transcript piped back in.
- 5,000 moves (3 s), 30 regions, 99% loss or crashes, a cart of 3,000 items (5 s), and 30,000 steps
  with a warehouse (44 s and 655 MB, about as README.md says).
