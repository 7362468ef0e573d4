// Spells lines and requests out unit by unit, as the rest of the audit has them.
import ../changes { Cut }
import ../units { Line, Unit }
import ../world { Answer }

pub fn units_in(lines: [Line]) -> List<Unit> {
  var listed = List<Unit>()
  for line in lines {
    for index in line.gone..line.addition.count {
      listed.push(Unit { addition: line.addition, index })
    }
  }

  listed
}

pub fn units_cut(cuts: [Cut]) -> List<Unit> {
  cuts.flat_map(cut => copy units_in([cut.line])[..cut.count])
}

// The units that the shopper meant to remove or buy.
pub fn units_taken(answer: Answer, seen: Set<Unit>) -> List<Unit> {
  offered = units_in(answer.before).filter(unit => seen.has(unit))
  match answer.action {
    :remove(count, item) => offered.filter(unit => unit.addition.item == item).first_items(count)
    :checkout => offered
    else => []
  }
}

// The units that the request really removes or buys.
pub fn units_named(answer: Answer) -> List<Unit> {
  match answer.request.change() {
    some(:remove(cuts, _)) => units_cut(cuts)
    some(:checkout(checkout)) => units_in(checkout.lines)
    else => []
  }
}
