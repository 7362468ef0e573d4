// Values that several modules' tests share.
import ./units { Addition, Cart, Count, Line, Stamp }

pub const ann: Cart = :shopper("ann")

pub fn at(time: Int) -> Stamp { Stamp { time, device: "phone" } }

pub fn addition(time: Int, count: Count, item: Str, cart: Cart = ann) -> Addition {
  Addition { stamp: at(time), cart, item, count }
}

pub fn line(time: Int, count: Count, item: Str, gone: Int = 0) -> Line {
  Line { addition: addition(time, count, item), gone }
}
