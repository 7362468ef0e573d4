# Notes

## Rules that must always hold
1. What I bought or removed never comes back. A device never shows a unit that a region, when it
   answered the device, knew was bought or removed from my cart, wherever the unit was added. "My
   cart" includes the guest cart that the device was opened with, even after it has signed in, and
   every guest cart that the region knew had been folded in for me. It doesn't include a shopper's cart
   that the device signs in to only later, since a guest's device shouldn't be told what other people
   have bought.
2. A checkout takes exactly the units on my screen that count as seen, so what I added elsewhere stays
   in my cart. Neither a checkout nor a removal ever takes a unit that, when I asked for it, that
   device had neither shown me nor been told to add.
3. If two of my devices remove the same unit, the quantity drops by exactly one.
4. Folding in my guest cart a second time adds nothing.
5. Once the regions can talk again, every region and device shows me the same cart.
6. A change that I was told is done survives any crash, and counts once however often it was sent.
7. Every unit that was bought in two separate checkouts is flagged, and no other unit is. So one
   that's removed on one device and bought on another isn't.
8. A device that has heard whose a guest cart is never folds it in for another shopper.
9. No unit is shipped twice. By the end, every unit of an order that nobody cancelled has been
   shipped, in that order or another.
10. Each unit of a settled order is either shipped or refunded in it, and a settlement never changes.
11. An order ships nothing if its cancel reached the warehouse before it was settled, wherever the
    warehouse was then.
12. On one device, an order's row never goes back to an earlier state.
13. The warehouse is in one region at a time, and only that region settles orders. Once I'm told that
    it has moved, no crash puts it back.
14. I can't cancel an order that my device or its region knows is another shopper's.
15. Renaming a device never changes who was first.

## Other rules

### Devices
- A device's screen changes only when one of its own requests is answered, or when a sign-in begins
  and it shows what it knows of the shopper's cart. Hearing that some of an addition is gone doesn't
  make it show the rest.
- A device that moves keeps what it has heard, so it may show units that its new region hasn't heard
  of, and can remove or buy them there.
- Devices never crash, and can always reach a region that's up. A request stays with the region that
  it was first sent to, so while that region is down the device waits.
- Of two sign-ins, checkouts or additions, the one that was first sent is the earlier, even if it then
  waited for a region that was down. An action is first sent at its line, with or without `&`, or if
  its device is still busy, when its turn comes.
- `show` and the report list the carts in the order of the lines that first open them or sign in to
  them. A sign-in that the device turns down doesn't count.

### Guest carts
- A guest can check out. After a guest cart is folded in, it shows as empty, and whatever is added to
  it goes to the shopper's cart.
- If two regions fold one guest cart in for different shoppers, both may have its units until the
  regions meet. What's left of them then leaves the loser's cart. A checkout is judged only by its
  units, so it goes through even if they're now another shopper's, and they then leave that cart.
- A device hears whose a guest cart is from the answer to its own sign-in, and from any answer about
  that cart, its units or its orders. Any answer about a shopper's cart also tells it who has each
  guest cart that the region knows that shopper has lost, and so whose its orders are. If the shopper
  turns out to have signed in even earlier, what's left of that cart comes back.
- `the guest cart was already ann's` names the owner that the region has heard of, or if it has heard
  of none, the one that the device has.

### Orders
- An order belongs to the cart that it was checked out from, and is as old as its checkout. `orders`
  goes by the earliest sign-in that the device or its region has heard of.
- A device is told of orders only by its own checkouts and cancels, and by the rows that it lists. It
  keeps that wherever it moves, but no region learns of an order or a settlement that way.
- Whether an order is the present cart's is judged when the cancel's turn comes. A region doesn't check
  that for a device that's still on the guest cart. A cancel that was accepted stands, whoever's the
  order turns out to be.
- If the device or its region has heard that the order is settled, the answer to a cancel is
  `already settled`, even if it was cancelled before or is another shopper's. That waits for the
  region like any other answer, and doesn't tell the device whether anyone cancelled.
- A region keeps a cancel even if it hasn't heard of the order, and lists the order only once it has.
- Cancelled and refunded units don't return to the cart. `Checkouts:` and the flags count cancelled
  orders too.
- In `cancel`, a name that isn't DEVICE/COUNT is a mistake in the story. One that is, but names no
  order, is only turned down.

### The warehouse
- `ship` and a move don't wait for actions that are under way, which go on meanwhile. `ship` doesn't
  wait for other regions either, and can't run while the story has the warehouse's region down.
- A move to the warehouse's present region answers `already there`, even if that's down. Any other
  gives the first reason that holds: the new region is down, the old one is, or they can't reach each
  other. A refused move isn't made later.
- A move is over once the regions that can reach each other have caught up. So the new region has
  every order, cancel and settlement that the old one had by then.
