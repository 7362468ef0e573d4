// Checks after each line that the warehouse is where the transcript says, and misses nothing there.
import ../changes { OrderName }
import ../stories { Step }
import ../world { Event, World }

// Where the transcript last said that the warehouse is, and the orders and cancels that were
// accepted in whichever region it said at the time.
pub data WarehouseWatch {
  warehouse: Text?,
  orders: Set<OrderName> = Set(),
  cancels: Set<OrderName> = Set(),
}

pub fn WarehouseWatch.note_event(edit self, event: Event) {
  :answered(answer) = event else return
  if answer.region != @warehouse or answer.refusal is not none { return }
  match answer.request.change() {
    some(:checkout(checkout)) => if checkout.order_name() is some(name) { @orders.add(name) }
    some(:cancel(cancel)) => @cancels.add(cancel.order)
    else => {}
  }
}

pub fn WarehouseWatch.check_step(edit self, step: Step, notes: [Text], world: World) {
  warehouse = copy @warehouse else return
  if step is :move_warehouse(to) and notes[0].ends_with("moved from {warehouse}") {
    @warehouse = to
  }

  for name in world.region_names {
    if world.region(name) is some(region) { expect region.has_warehouse() == (name == @warehouse) }
  }

  if step is :ship and world.region(warehouse) is some(region) {
    expect @orders.all(name => region.orders.settlements.has(name))
    for name in @cancels {
      row = notes[0].cut_text("\n  {name.device}/{name.number}: ").1 else continue
      expect row.starts_with("shipped nothing;")
    }
  }
}
