// Who gets a guest cart, and that it's folded in only once.
part of promises

// Once a guest cart is a shopper's, their signing in from it again changes no cart. Nor does any
// sign-in that comes after another from that guest cart, whoever has won it.
pub proof fn folding_twice_adds_nothing(before: Carts, again: SignIn, cart: Cart, line: Line) {
  require before.guests.home(:guest(again.guest)) == :shopper(again.shopper)
    or before.guests.has_heard(again)

  claim applied(before, :sign_in(again)).screen(cart).has(line) == before.screen(cart).has(line)

  same_units_same_count(before, applied(before, :sign_in(again)), line.addition)
}

// A region accepts the first sign-in that it hears of from a guest cart, unless the device has
// heard that the cart is another shopper's. All of the guest's units are then the shopper's, and
// every other unit is where it was.
pub proof fn first_sign_in_folds_the_guest_cart(
  region: Region,
  request: Request,
  sign_in: SignIn,
  known_owner: SignIn?,
  unit: Unit,
) {
  require request.operation == :sign_in(sign_in, known_owner)
  require known_owner is none or known_owner?.shopper == sign_in.shopper
  require every change in region.disk.journal {
    not (change is :sign_in(other) and other.guest == sign_in.guest)
  }

  spec after = served(region, request)
  spec guest_cart = Cart.guest(sign_in.guest)
  claim after.reply.refusal is none
  claim not after.region.carts.holds(guest_cart, unit)
  claim after.region.carts.holds(:shopper(sign_in.shopper), unit)
    == (region.carts.holds(:shopper(sign_in.shopper), unit) or region.carts.holds(guest_cart, unit))
  claim every other: Cart {
    if other != guest_cart and other != :shopper(sign_in.shopper) {
      after.region.carts.holds(other, unit) == region.carts.holds(other, unit)
    }
  }
}

// Once a region has heard of a sign-in from a guest cart, no request to sign in from it changes any
// of the region's carts, whoever sends it and whatever their clock says.
pub proof fn later_sign_in_changes_nothing(region: Region, request: Request, earlier: SignIn) {
  require region.disk.journal.has(:sign_in(earlier))
  require request.change() is some(:sign_in(again)) and again.guest == earlier.guest

  claim identical(served(region, request).region.carts, region.carts)
}

// A device has heard that its guest cart is one shopper's, and signs in as another. No region's
// carts or journal change, however far behind it is and however often the request arrives.
pub proof fn device_folds_for_no_other_shopper(
  device: Device,
  region: Region,
  request: Request,
  sign_in: SignIn,
) {
  require device.pending == request, request.change() == :sign_in(sign_in)
  require device.owners.winner(sign_in.guest) is some(first) and first.shopper != sign_in.shopper

  spec after = served(region, request).region
  claim identical(after.carts, region.carts) and after.disk.journal == region.disk.journal
}

// Whatever a replica hears, a unit that a shopper added while signed in is in no other cart, and a
// guest's is in no other guest's, nor with a shopper who never signed in from that guest cart.
pub proof fn no_unit_goes_to_a_stranger(replica: Carts, heard: [Change], cart: Cart, unit: Unit) {
  require replica.reflects(heard), replica.holds(cart, unit)

  claim cart == unit.addition.cart or any change in heard {
    change is :sign_in(sign_in)
      and unit.addition.cart == :guest(sign_in.guest)
      and cart == :shopper(sign_in.shopper)
  }
}

// Of the sign-ins that a replica has heard from a guest cart, none has an earlier time than the one
// whose shopper has the guest's units.
pub proof fn earliest_sign_in_wins(replica: Carts, heard: [Change], sign_in: SignIn) {
  require replica.reflects(heard), heard.has(:sign_in(sign_in))

  claim replica.guests.winner(sign_in.guest) is some(first)
    and heard.has(:sign_in(first))
    and first.stamp.time <= sign_in.stamp.time
    and replica.guests.home(:guest(sign_in.guest)) == :shopper(first.shopper)
}

// However a sign-in is answered, the device has then heard whose its guest cart is, even if that
// cart is empty.
pub proof fn signing_in_tells_the_owner(device: Device, region: Region, sign_in: SignIn) {
  require device.pending?.change() == :sign_in(sign_in)

  claim answered(device, region).device.owners.winner(sign_in.guest) is not none
}

// A device that's refused because a guest cart or an order is another shopper's has then heard
// that.
pub proof fn refusal_tells_the_owner(device: Device, region: Region, first: SignIn) {
  require device.pending is not none

  spec after = answered(device, region)
  claim if after.reply.refusal == :already_folded(first)
      or after.reply.refusal == :not_own_order(first) {
    after.device.owners.has_heard(first)
  }
}

// A region that knows that a shopper's sign-in lost answers their device. Whatever the device hears
// later, it shows them that guest cart's units only if they turn out to have signed in even
// earlier.
pub proof fn lost_guest_cart_stays_lost(
  device: Device,
  region: Region,
  own: SignIn,
  later: Carts,
  unit: Unit,
) {
  require device.pending is not none, device.cart == :shopper(own.shopper)
  require unit.addition.cart == :guest(own.guest)

  spec after = answered(device, region)
  claim if after.region.disk.journal.has(:sign_in(own))
      and after.region.carts.guests.winner(own.guest) is some(first)
      and first.shopper != own.shopper
      and later.covers(after.device.carts)
      and later.holds(device.cart, unit) {
    later.guests.winner(own.guest) is some(earlier)
      and earlier < first
      and earlier.shopper == own.shopper
  }

  if after.region.disk.journal.has(:sign_in(own))
      and after.region.carts.guests.winner(own.guest) is some(first)
      and first.shopper != own.shopper {
    prove after.reply.summary.names_winner(after.region.carts, :guest(own.guest))
    prove after.device.carts.guests.has_heard(first)
  }
}
