// Puts carts, checkouts, orders and events into words.
import ./carts { Carts }
import ./changes { Checkout, Cut, OrderName }
import ./devices { Action, Mistake }
import ./double_buys
import ./orders { Order }
import ./units { Addition, Cart, Line }
import ./world { Answer, Event }

pub fn cart_name(cart: Cart) -> Text {
  match cart {
    :shopper(name) => name
    :guest(name) => "guest {name}"
  }
}

fn order_name(name: OrderName) -> Text { "{name.device}/{name.number}" }

// Such as "12 eggs, 2 milk".
pub fn contents(lines: [Line]) -> Text {
  totals(lines.map(line => (line.addition.item[..], line.quantity())))
}

fn cut_contents(cuts: [Cut]) -> Text {
  totals(cuts.map(cut => (cut.line.addition.item[..], Int(cut.count))))
}

fn totals(amounts: [(Str, Int)]) -> Text {
  if amounts.is_empty() { return "nothing" }
  var by_item = Map<Text, i128>()
  for (item, amount) in amounts { by_item.get_or_insert(item, 0) += amount }
  by_item.keys().sorted().map(item => "{by_item[item]} {item}").join(", ")
}

fn order_row(order: Order) -> Text {
  state = match order.settlement {
    none if order.is_cancelled => "cancelling {contents(order.checkout.lines)}"
    none => "ordered {contents(order.checkout.lines)}"
    some(settlement) => {
      is_late = order.is_cancelled and not settlement.shipped.is_empty()
      ending = if is_late { "; cancelled too late" } else { "" }
      "shipped {cut_contents(settlement.shipped)}; refunded {contents(settlement.refunded)}{ending}"
    }
  }

  "{order_name(order.name)}: {state}"
}

pub fn with_rows(heading: Str, listed: [Order]) -> Text {
  "{heading}{listed.map(order => "\n  {order_row(order)}").join("")}"
}

pub fn cart_contents(replica: Carts, cart: Cart) -> Text {
  home = replica.guests.home(cart)
  if home == cart { contents(replica.screen(cart)) } else { "folded into {cart_name(home)}'s cart" }
}

// As a story would say it.
pub fn action_text(action: Action) -> Text {
  match action {
    :look => "look"
    :add(count, item) => "add {count} {item}"
    :remove(count, item) => "remove {count} {item}"
    :checkout => "checkout"
    :sign_in(shopper) => "sign in as {shopper}"
    :move_to(region) => "move to {region}"
    :orders => "orders"
    :cancel(order) => "cancel {order_name(order)}"
  }
}

pub fn event_text(event: Event) -> Text {
  match event {
    :answered(answer) => "{answer.device}: {action_text(answer.action)} -> {answer_text(answer)}"
    :turned_down(device, action, mistake) =>
      "{device}: {action_text(action)} -> can't, as {mistake_text(mistake)}"
    :crashed(region) => "{region} crashed before it could reply"
  }
}

fn answer_text(answer: Answer) -> Text {
  shows = "shows {contents(answer.after)}"
  match answer.refusal {
    some(:out_of_date) => "refused, as the screen was out of date; {shows}"
    some(:already_folded(first)) => "the guest cart was already {first.shopper}'s; {shows}"
    some(:already_settled(_)) => "already settled; {shows}"
    some(:not_own_order(first)) => "the order is {first.shopper}'s; {shows}"
    none if answer.action is :cancel(_) => "asked to cancel; {shows}"
    none if answer.action is :orders =>
      with_rows("lists {answer.listed.size}; {shows}", answer.listed)
    none => if answer.request.operation is :checkout(checkout) {
      as_order = if checkout.order_name() is some(name) { " as {order_name(name)}" } else { "" }
      "bought {contents(checkout.lines)}{as_order}; {shows}"
    } else {
      shows
    }
  }
}

fn mistake_text(mistake: Mistake) -> Text {
  match mistake {
    :too_few(shown) => "the screen shows {shown}"
    :empty_cart => "the screen shows nothing"
    :changed_while_waiting => "the cart changed while it waited"
    :no_guest_cart => "it wasn't opened as a guest"
    :no_such_order => "it knows no such order"
  }
}

fn section(title: Str, rows: [Text]) -> Text {
  if rows.is_empty() { "{title}: none" } else { "{title}:\n  {rows.join("\n  ")}" }
}

pub fn carts_section(replica: Carts, names: [Cart]) -> Text {
  section("Carts", names.map(cart => "{cart_name(cart)}: {cart_contents(replica, cart)}"))
}

// Numbers the checkouts in the order that they were made, and flags what they have in common.
pub fn checkouts_section(unsorted: [Checkout]) -> Text {
  checkouts = unsorted.sorted_by(checkout => checkout.stamp)
  var rows = List<Text>(), buyers = Map<Addition, List<Text>>()
  for at, checkout in checkouts {
    rows.push(
      "#{at + 1} {cart_name(checkout.cart)} on {checkout.stamp.device}: {contents(checkout.lines)}"
    )
    for line in checkout.lines {
      buyers.get_or_insert(line.addition, []).push("#{at + 1} bought {line.quantity()}")
    }
  }

  flags = double_buys.find(checkouts).sorted_by(line => line.addition.stamp).map(line => {
    addition = line.addition
    origin = "of the {addition.count} added on {addition.stamp.device}"
    "{contents([line])}, {origin}: {buyers[addition].join(", ")}"
  })

  "{section("Checkouts", rows)}\n{section("Bought more than once", flags)}"
}

// Given every order, oldest first, it numbers them as their checkouts are.
pub fn settled_section(all: [Order]) -> Text {
  section("Settled", List.filled_by(all.size, at => "#{at + 1} {order_row(all[at])}"))
}
