// The loading sheet, which lists a ship's items with a line for each compartment of its tank.
// It's only for reading: the ship is floated with exactly the same water in each compartment.
import ./ship { Item, Part, Ship }
import ./tank { Dividers }

// Only the lines of a divided tank have a compartment. They count from 1, on the port side.
pub data Line { part: Part, compartment: Int? = none, tonnes: Int }

pub fn Line.label(self) -> Text {
  if @compartment is some(number) { "{@part.label} {number}" } else { @part.label }
}

pub fn lines_of(ship: Ship) -> List<Line> {
  dividers = ship.tank?.dividers else 0
  ship.items().flat_map(item => lines_for(item, dividers))
}

fn lines_for(item: Item, dividers: Dividers) -> List<Line> {
  if item.part != :water or dividers == 0 { return [Line { part: item.part, tonnes: item.tonnes }] }

  // The lines have to add up, so the tonnes that are left over go one each to the first of them.
  count = dividers + 1
  (share, left_over) = (item.tonnes / count, item.tonnes % count)
  List.filled_by(count, i => Line {
    part: :water,
    compartment: i + 1,
    tonnes: if i < left_over { share + 1 } else { share },
  })
}
