import ./hull { Hull }
import ./tank { Tank }

// Its tank holds 1,000 t.
const box = Hull { deck_width: 106, bottom_width: 106, depth: 80 }

fn sheet_with(tank: Tank?) -> List<Text> {
  lines_of(Ship { hull: box, cargo: 601, ballast: 70, tank })
    .map(line => "{line.label()}: {line.tonnes}")
}

test "a divided tank's lines stand where its one line stood" {
  expect sheet_with(Tank {}) == ["Hull: 800", "Ballast: 70", "Tank: 500", "Cargo: 601"]
  expect sheet_with(Tank { dividers: 1 })
    == ["Hull: 800", "Ballast: 70", "Tank 1: 250", "Tank 2: 250", "Cargo: 601"]
}

test "the tonnes that are left over go one each to the first lines" {
  expect sheet_with(Tank { dividers: 2 })[2..5] == ["Tank 1: 167", "Tank 2: 167", "Tank 3: 166"]
  expect sheet_with(Tank { percent_full: 100, dividers: 2 })[2..5]
    == ["Tank 1: 334", "Tank 2: 333", "Tank 3: 333"]
}

test "a tank that's empty or missing has no line" (dividers: Dividers) {
  expect sheet_with(each(none, some(Tank { percent_full: 0, dividers })))
    == ["Hull: 800", "Ballast: 70", "Cargo: 601"]
}

test "each pool that's drawn has a line, within a tonne of it" (hull: Hull, tank: Tank, heel: i8) {
  ship = Ship { hull, cargo: 900, tank }
  lines = lines_of(ship).filter(line => line.part == :water)
  pools = tank.pools(hull, F64(heel))
  expect lines.size == pools.size and lines_of(ship).sum(line => line.tonnes) == ship.weight()
  for i, pool in pools {
    expect (pool.area() * 40.0).is_near(F64(lines[i].tonnes), 0.85)
  }
}
