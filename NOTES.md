# Notes

## Open questions
- **When are two removals "the same unit"?** A shopper lowers a quantity and doesn't pick a unit. A
  device takes the oldest units on its screen, so two devices that show the same oldest unit remove
  the same one. If they show different oldest units, the quantity drops by two.
- **What if two shoppers sign in from one guest cart?** The first to be folded in keeps it. If the
  regions couldn't reach each other and folded it in for both, the sign-in with the earlier device
  time wins once they can, and what's left of the guest's units leaves the other shopper's cart.
- **What should happen to a unit that was bought twice?** It's flagged, and both checkouts stand.
  Nothing is refunded or canceled.

## Rules that must always hold
1. What I bought or removed never comes back.
2. A checkout takes exactly the units on my screen. What I added elsewhere stays in my cart.
3. If two of my devices remove the same unit, the quantity drops by exactly one.
4. Folding in my guest cart a second time adds nothing.
5. Once the regions can talk again, every region and device shows me the same cart.
6. A change that I was told is done survives any crash, and counts once however often it was sent.
7. Every unit that was bought in two separate checkouts is flagged, and no other unit is.
