// Drives the simulation through a story, and says what happens.
import ./regions { Region }
import ./report
import ./stories { Step, Story }
import ./units { Cart }
import ./world { Faults, World }

type Play { world: World, carts: Set<Cart> = Set() }

// Passes the transcript to `tell` as it goes, and returns the closing report.
pub fn run(story: Story, faults: Faults, seed: Int, tell: fn(Str)) -> Text {
  var play = Play { world: World(story.regions, faults, seed, story.warehouse) }
  for step in story.steps {
    notes = play.perform(step)
    for event in play.world.take_events() { tell(report.event_text(event)) }
    for note in notes { tell(note) }
  }

  tell("the story is over, so every outage ends and every device looks")
  play.world.recover()
  for event in play.world.take_events() { tell(report.event_text(event)) }
  if story.warehouse is not none {
    for note in play.ship() { tell(note) }
  }

  play.closing_report()
}

// Returns what there is to say about the step, apart from the world's events.
fn Play.perform(edit self, step: Step) -> List<Text> {
  match step {
    :open(device, cart, region) => {
      @carts.add(cart)
      @world.open(device, cart, region)
      @wait_for(device)
    }
    :act(device, action, waits) => {
      if action is :sign_in(shopper) and @world.device(device).can_sign_in() {
        @carts.add(:shopper(shopper))
      }

      @world.start(device, action)
      if waits { @wait_for(device) } else { [] }
    }
    :cut(a, b) => {
      @world.cut(a, b)
      ["the link between {a} and {b} is cut"]
    }
    :heal(a, b) => {
      @world.heal(a, b)
      ["the link between {a} and {b} is healed"]
    }
    :heal_all => {
      @world.heal_all()
      ["every link is healed"]
    }
    :crash(region) => {
      @world.crash(region)
      ["{region} is down"]
    }
    :restart(region) => {
      @world.restart(region)
      ["{region} is up"]
    }
    :sync => {
      @world.sync()
      ["regions that can reach each other have caught up"]
    }
    :show => @carts.keys().flat_map(cart => @show(cart))
    :ship => @ship()
    :move_warehouse(region) => ["move warehouse to {region} -> {@move_warehouse(region)}"]
  }
}

fn Play.ship(edit self) -> List<Text> {
  settled = @world.ship() else return ["ship -> can't, as {@world.warehouse_region()} is down"]
  [report.with_rows("ship -> settled {settled.size}", settled)]
}

fn Play.move_warehouse(edit self, to: Str) -> Text {
  from = @world.warehouse_region()
  @world.move_warehouse(to) catch obstacle {
    return match obstacle {
      :down(region) => "can't, as {region} is down"
      :out_of_reach => "can't, as {from} can't reach {to}"
    }
  }

  if to == from { "already there" } else { "moved from {from}" }
}

fn Play.wait_for(edit self, device: Str) -> List<Text> {
  if @world.wait_for(device) { return [] }
  ["{device} is waiting for {@world.device(device).region}, which is down"]
}

// The cart as each region has it, and as each device that's using it shows it.
fn Play.show(self, cart: Cart) -> List<Text> {
  var rows: List<Text> = ["cart of {report.cart_name(cart)}"]
  for name in @world.region_names {
    held = if @world.region(name) is some(region) {
      report.cart_contents(region.carts, cart)
    } else {
      "(down)"
    }

    rows.push("  in {name}: {held}")
  }

  for name in @world.device_names() {
    device = @world.device(name)
    if device.cart == cart {
      rows.push("  on {name}: {report.cart_contents(device.carts, cart)}")
    }
  }

  rows
}

fn Play.recovered_region(self, name: Str) -> read Region {
  @world.region(name) else panic("every region is up once the world has recovered")
}

fn Play.agrees_with(self, first: Region) -> Bool {
  regions_agree = @world.region_names.all(name => {
    @carts.all(cart => @recovered_region(name).carts.screen(cart) == first.carts.screen(cart))
  })

  regions_agree and @world.device_names().all(name => {
    device = @world.device(name)
    device.screen() == first.carts.screen(device.cart)
  })
}

fn Play.closing_report(self) -> Text {
  first = @recovered_region(@world.region_names[0])
  if not @agrees_with(first) {
    panic("regions and devices that have caught up show the same carts")
  }

  var sections: List<Text> = [
    report.carts_section(first.carts, @carts.keys()),
    report.checkouts_section(first.checkouts()),
  ]

  if @world.warehouse is some(name) {
    sections.push(report.settled_section(@recovered_region(name).orders.all()))
  }

  traffic = @world.network.traffic
  crashes = @world.crash_count
  """
    {sections.join("\n")}
    Network: {traffic.sent} sent, {traffic.lost} lost, {traffic.repeated} repeated, {crashes} {if crashes == 1 { "crash" } else { "crashes" }}
    """
}
