// The screens that a device has shown, so that it can tell what its shopper had seen by some time.
// It's enough to keep their additions, since a line never gains a unit.
import ./units { Addition, Line }

// `order` numbers the additions from 0, as they were first shown.
pub type Screens { pub readonly latest: List<Line> = [], order: Map<Addition, Size> = Map() }
  claim every _, number in @order { number < @order.size }
  claim every line in @latest { @order.has(line.addition) }

pub fn Screens.new() -> Screens {
  claim every addition: Addition { not result.has_shown(addition) }

  Screens {}
}

// Marks the present point in the device's history, for `had_shown`.
pub fn Screens.mark(self) -> Size { @order.size }

pub fn Screens.had_shown(self, addition: Addition, mark: Size) -> Bool {
  @order.get(addition) is some(number) and number < mark
}

pub spec fn Screens.has_shown(self, addition: Addition) -> Bool { @had_shown(addition, @mark()) }

// These are the `earlier` screens and perhaps some more, which don't change what those had shown.
pub spec fn Screens.extends(self, earlier: Screens) -> Bool {
  @mark() >= earlier.mark() and every addition: Addition {
    every mark: Size {
      if mark <= earlier.mark() {
        @had_shown(addition, mark) == earlier.had_shown(addition, mark)
      }
    }
  }
}

pub fn Screens.record(edit self, take screen: List<Line>) {
  claim @latest == old screen and @extends(old self)
  claim every addition: Addition {
    @has_shown(addition)
      == ((old self).has_shown(addition) or any line in @latest { line.addition == addition })
  }

  for line in screen { _ = @order.get_or_insert(line.addition, @order.size) }
  @latest = screen
}
