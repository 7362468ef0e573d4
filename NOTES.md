# Notes

## Rules that must always hold
1. What I bought or removed never comes back. Units already bought or removed from my cart, in a
   region that then answers my device, never come back on it. "My cart" doesn't include a shopper's
   cart that the device signs in to only later, since a guest's device shouldn't be told what other
   people have bought.
2. A checkout takes exactly the units on my screen that count as seen. What I added elsewhere stays in
   my cart.
3. If two of my devices remove the same unit, the quantity drops by exactly one.
4. Folding in my guest cart a second time adds nothing.
5. Once the regions can talk again, every region and device shows me the same cart.
6. A change that I was told is done survives any crash, and counts once however often it was sent.
7. Every unit that was bought in two separate checkouts is flagged, and no other unit is.
8. A checkout or a removal never takes a unit that, when I asked for it, that device had neither shown
   me nor been told to add.
9. A device that has heard whose a guest cart is never folds it in for another shopper.
10. No unit is shipped twice. By the end, every unit of an order that nobody cancelled has been
    shipped, in that order or another.
11. Each unit of a settled order is either shipped or refunded in it, and a settlement never changes.
12. An order ships nothing if its cancel reached the warehouse before it was settled, wherever the
    warehouse was then.
13. On one device, an order's row never goes back to an earlier state.
14. The warehouse is in one region at a time, and only that region settles orders.
15. Once I'm told that the warehouse has moved, no crash puts it back.
16. I can't cancel an order that my device or its region knows is another shopper's.
17. Renaming a device never changes who was first.

## Other rules
- A device acts on its screen, which changes only when one of its own requests is answered, or when
  a sign-in begins and it shows what it knows of the shopper's cart. It turns down a removal of more
  than the screen shows, and a checkout of an empty screen.
- A removal takes the oldest units. Two devices that show the same oldest unit remove the same one,
  and two that show different oldest units remove different ones.
- A checkout or a removal has to wait if, at its line in the story, its device hasn't finished an
  earlier action. When its turn comes, it acts only on the units then on the screen that count as
  seen: those that the device had shown by that line, in any cart, and those that were added on it.
  A checkout buys all of them, and a removal takes the oldest. If the screen shows enough but too few
  count as seen, it's turned down with `can't, as the cart changed while it waited`.
- A device that moves keeps what it has heard, so it may show units that its new region hasn't heard
  of, and can remove or buy them there. A device that has only heard from regions that are behind can
  still show and buy a unit that's gone.
- A device never shows a unit that a region, when it answered the device, knew was bought or removed
  from the device's cart, wherever the unit was added. The same goes for the guest cart that it was
  opened with, folded in or not, even after it has signed in, and for every guest cart that the region
  knew had been folded in for the device's shopper. Hearing that some of an addition is gone doesn't
  make it show the rest.
- Any answer about a shopper's cart tells the device who has each guest cart that the region knows
  that shopper has lost, and so whose its orders are. The device then shows them none of its units, in
  any region, unless it hears of an even earlier sign-in of theirs. That brings back what's left.
- A region refuses a whole checkout if it knows that any of its units is gone. The device then shows
  the cart as it is, and the shopper can check out again.
- A unit that's bought twice is flagged, and both checkouts stand.
- A unit that's removed on one device and bought on another is bought once, and isn't flagged.
- A request stays with the region that it was first sent to, so that it can't be refused by one and
  accepted by another. While that region is down the device waits, and so do its later actions.
- Devices can always reach a region that's up, though messages get lost. They never crash.
- A guest can check out. After a guest cart is folded in, it shows as empty, and whatever is added to
  it goes to the shopper's cart.
- Signing in always switches the device to that shopper's cart, even if the guest cart is somebody
  else's. Only a device that was opened as a guest can sign in.
- Of two sign-ins, checkouts or additions, the one that was first sent is the earlier. An action is
  first sent at its line, with or without `&`, or if its device is still busy, when its turn comes.
- If two regions fold one guest cart in for different shoppers, the earlier sign-in wins, even if it
  waited for a region that was down. Until the regions meet, both shoppers may have the units. What's
  left of them then leaves the loser's cart. But a region that has already heard of a sign-in refuses
  a new one, even if that was sent earlier.
- A device hears whose its guest cart is from the answer to any sign-in of its own, and from any
  answer about that cart, its units or its orders. If it has heard of several sign-ins, it goes by
  the earliest. If it then signs in as another shopper, at a region that has heard of no sign-in from
  that guest cart, no cart changes, and the answer is `the guest cart was already ann's`. A region
  that has heard of one answers by that.
- `show` and the report list the carts in the order of the lines that first open them or sign in to
  them. A sign-in that the device turns down lists no cart, and doesn't count for the order.
- A checkout is judged only by its units. It goes through even if they're a guest's that have since
  been folded into another shopper's cart, and they then leave that cart.
- With a warehouse, each accepted checkout is an order. Refused ones aren't counted in its name.
  Orders are as old as their checkouts, so "oldest first" is the order of `Checkouts:`.
- `ship` settles what the warehouse's region has heard of, without waiting for other regions or for
  actions that are under way. A random crash delays it. It can't run while the story has that region
  down.
- The warehouse may not leave a region that's down or cut off.
- A move to the warehouse's present region answers `already there`, even if that's down. Any other
  move is refused if the story has the new region down, or else the old one, or else if no chain of
  uncut links and regions that are up joins the two. A refused move changes nothing, and isn't made
  later. A random crash only delays a move.
- A move is over once the regions that can reach each other have caught up. So the new region has
  every order, cancel and settlement that the old one had by then. Actions that are under way go on
  meanwhile, but the move doesn't wait for them to finish.
- Cancelled and refunded units don't return to the cart. `Checkouts:` and the flags count cancelled
  orders too.
- An order belongs to the cart that it was checked out from, and a guest's go to the shopper who gets
  the guest cart. `orders` goes by the earliest sign-in that the device or its region has heard of.
- A device can cancel an order that it has placed or listed, if by what the device has heard it's the
  present cart's. That's judged when the cancel's turn comes.
- A shopper's cancel then goes by the earliest sign-in that the device or its region has heard of. If
  that makes the order another shopper's, the answer is `the order is ann's`, and the device has heard
  whose it is. That cancel never takes effect, even if a still earlier sign-in turns up. The answer
  `already settled` comes before this one. A device that's still on the guest cart isn't checked, and
  a cancel that was accepted stands, whoever's the order turns out to be.
- A device is told of orders only by its own checkouts and cancels, and by the rows that it lists. It
  keeps that wherever it moves, but passes none of it on to a region.
- A region keeps a cancel even if it hasn't heard of the order, and lists the order only once it has.
- If the device or its region has heard that the order is settled, a cancel isn't made, even if an
  earlier one was, and the answer is `already settled`. That tells the device the settlement, and not
  whether anyone cancelled. It waits for the region like any other answer.
- In `cancel`, a name that isn't DEVICE/COUNT is a mistake in the story. One that is, but names no
  order, is only turned down.
