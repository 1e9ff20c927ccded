// The loading sheet, which lists a ship's items with a line for each compartment of its tank.
// It's only for reading: the ship is floated with exactly the same water in each compartment.
import ./ship { Part, Ship }
import ./tank { Dividers }

// Only the lines of a divided tank have a compartment. They count from 1, on the port side.
pub data Line { part: Part, compartment: Int? = none, tonnes: Int }

pub fn Line.label(self) -> Text {
  if @compartment is some(number) { "{@part.label} {number}" } else { @part.label }
}

// How many compartments are drawn with water in them.
spec fn wet_compartments(ship: Ship) -> Int {
  if ship.tank is some(fitted) and fitted.percent_full > 0 {
    fitted.compartments(ship.hull).size
  } else {
    0
  }
}

pub fn lines_of(ship: Ship) -> List<Line> {
  spec count = wet_compartments(ship)
  claim result.sum(line => line.tonnes) == ship.weight()
  claim result.count(line => line.part == :water) == count

  // The tank's lines are numbered just when there's more than one.
  claim every line in result {
    (line.compartment is not none) == (line.part == :water and count > 1)
  }

  // Each of them is less than a tonne from an even share of the water.
  claim every line in result {
    if line.part == :water { (line.tonnes * count - ship.water_tonnes()).abs() < count }
  }

  // Everything else is listed just as it's weighed.
  claim every part: Part {
    part == :water
      or result.count(line => line.part == part) == ship.items().count(item => item.part == part)
  }

  claim every line in result {
    line.part == :water or line.tonnes == ship.tonnes_of(line.part)
  }

  dividers = ship.tank?.dividers else 0
  items = ship.items()
  var lines = List<Line>()
  for at, item in items {
    invariant lines.sum(line => line.tonnes) == items[..at].sum(done => done.tonnes)
    invariant lines.count(line => line.part == :water)
      == if items[..at].count(done => done.part == :water) > 0 { dividers + 1 } else { 0 }
    invariant every part: Part {
      part == :water
        or lines.count(line => line.part == part) == items[..at].count(done => done.part == part)
    }

    if item.part == :water and dividers > 0 {
      lines.append(shared_out(item.tonnes, dividers))
    } else {
      lines.push(Line { part: item.part, tonnes: item.tonnes })
    }
  }

  lines
}

// The lines have to add up, so the tonnes that are left over go one each to the first of them.
fn shared_out(water: Int, dividers: Dividers) -> List<Line> {
  proved require water >= 0
  claim result.size == dividers + 1 and result.sum(line => line.tonnes) == water
  claim every i, line in result { line.part == :water and line.compartment == i + 1 }
  claim every line in result { (line.tonnes * result.size - water).abs() < result.size }

  count = dividers + 1
  (share, left_over) = (water / count, water % count)
  var lines = List<Line>()
  for i in 0..count {
    invariant lines.sum(line => line.tonnes) == i * share + min(i, left_over)

    tonnes = if i < left_over { share + 1 } else { share }
    lines.push(Line { part: :water, compartment: i + 1, tonnes })
  }

  lines
}
