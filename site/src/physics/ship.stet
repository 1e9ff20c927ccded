// What a ship carries, what that weighs, and where the weight is.
import ./assumptions
import ./geometry { Point, Polygon, rectangle }
import ./hull { Hull, in_meters, ship_length }
import ./tank { Tank }
import ./waterline { Outline }

// The steel weighs the same whatever its shape, so that reshaping a hull changes one thing at once.
const hull_tonnes = 800
const hull_center_share = 0.55

const cargo_width = 4.8
const cargo_tonnes_per_meter_high = 600.0
const iron_tonnes_per_cubic_meter = 8

pub type CargoTonnes = Int where 0 <= it <= 3000
pub type BallastTonnes = Int where 0 <= it <= 800

// How far the cargo has been raised, in decimeters.
pub type Lift = Int where 0 <= it <= 70

pub data Ship {
  hull: Hull,
  cargo: CargoTonnes,
  lift: Lift = 0,
  ballast: BallastTonnes = 0,
  tank: Tank? = none,
}

pub table Part | label: Str {
  hull         | "Hull"
  ballast      | "Ballast"
  water        | "Tank"
  cargo        | "Cargo"
}

pub data Item { key part: Part, tonnes: Int }

pub fn Ship.water_tonnes(self) -> Int { @tank?.tonnes(@hull) else 0 }

pub spec fn Ship.tonnes_of(self, part: Part) -> Int {
  match part {
    :hull => 800
    :ballast => @ballast
    :water => if @tank is some(fitted) { fitted.tonnes(@hull) } else { 0 }
    :cargo => @cargo
  }
}

// Everything aboard that weighs anything.
pub fn Ship.items(self) -> List<Item> {
  claim result.sum(item => item.tonnes) == @weight()
  claim every item in result { item.tonnes > 0 }

  // So no item is left out, listed twice, or given another's weight.
  claim every part: Part {
    result.count(item => item.part == part) == if @tonnes_of(part) > 0 { 1 } else { 0 }
  }

  claim every item in result { item.tonnes == @tonnes_of(item.part) }

  var items: List<Item> = [Item { part: :hull, tonnes: hull_tonnes }]
  water = @water_tonnes()
  if @ballast > 0 { items.push(Item { part: :ballast, tonnes: @ballast }) }
  if water > 0 { items.push(Item { part: :water, tonnes: water }) }
  if @cargo > 0 { items.push(Item { part: :cargo, tonnes: @cargo }) }
  items
}

pub fn Ship.weight(self) -> Int {
  claim hull_tonnes <= result <= 6200

  hull_tonnes + @ballast + @water_tonnes() + @cargo
}

// Moving the cargo, freezing the water and dividing the tank shift weight, but never change it.
pub proof fn only_loading_changes_weight(ship: Ship, lift: Lift, before: Tank, after: Tank) {
  require before.percent_full == after.percent_full
  claim Ship { ..ship, lift, tank: after }.weight() == Ship { ..ship, tank: before }.weight()
}

// The height above the keel at which the cargo stands before it's lifted.
pub fn Ship.hold_floor(self) -> F64 {
  @hull.floor() + (if @tank is none { 0.0 } else { tank.height })
}

pub fn Ship.cargo_base(self) -> F64 { @hold_floor() + in_meters(@lift) }

pub fn Ship.cargo_section(self) -> Polygon {
  height = F64(@cargo) / cargo_tonnes_per_meter_high
  rectangle(Point { x: -cargo_width / 2.0, y: @cargo_base() }, cargo_width, height)
}

// The ballast is iron that fills the very bottom of the hull.
pub fn Ship.ballast_section(self) -> Polygon {
  if @ballast == 0 { return Polygon { corners: [] } }

  section = @hull.section()
  area = @ballast * waterline.square_meter / (ship_length * iron_tonnes_per_cubic_meter)
  level = Outline(section).level_holding(area) else assumptions.ballast_overflows()
  section.below(waterline.meters(level))
}

fn Ship.center_of(self, part: Part, heel: F64) -> Point? {
  match part {
    :hull => Point { y: hull_center_share * in_meters(@hull.depth) }
    :ballast => @ballast_section().centroid()
    :water => @tank?.center(@hull, heel)
    :cargo => @cargo_section().centroid()
  }
}

// The center of gravity, on the upright ship. It depends on the heel only if there's loose water.
pub fn Ship.center_of_gravity(self, heel: F64) -> Point {
  var sum = Point {}
  for item in @items() {
    center = @center_of(item.part, heel) else assumptions.weight_has_no_center()
    sum += center * F64(item.tonnes)
  }

  sum / F64(@weight())
}
