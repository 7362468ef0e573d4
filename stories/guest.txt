# A guest cart is folded in by both regions, and again after its units were bought.
regions east west
open phone as guest visitor in east
phone: add 2 tea
sync
open tab as guest visitor in west

cut east west
phone: sign in as ann
phone: checkout
tab: add 1 honey
tab: sign in as ann
crash west
tab: add 1 lemon        # waits for west
restart west
heal
sync
phone: sign in as ann
