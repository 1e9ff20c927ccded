// What a reader does to the page, and sees on it. Any helper that page tests share goes here.
import test_tabs { BrowserTab, css, open_blank_tab, open_tab }
import ./lesson/passage { Passage }
import ./physics/geometry { Point }

pub fn open_passage(passage: Passage) -> BrowserTab { open_tab("/?passage={passage.name}") }

pub fn on_laptop(passage: Passage) -> BrowserTab {
  tab = open_passage(passage)
  tab.resize(1366, 768)
  tab
}

pub fn on_touch_screen(passage: Passage, width: Int = 390, height: Int = 800) -> BrowserTab {
  tab = open_blank_tab()
  tab.add_touch_screen()
  tab.resize(width, height)
  tab.visit("/?passage={passage.name}")
  tab
}

// Moves the sliders that are named, in this order. Lengths are in decimeters.
pub fn set(
  tab: BrowserTab,
  deck_width: Int? = none,
  bottom_width: Int? = none,
  depth: Int? = none,
  rise: Int? = none,
  rounding: Int? = none,
  cargo: Int? = none,
  lift: Int? = none,
  ballast: Int? = none,
  fill: Int? = none,
  dividers: Int? = none,
  vent_height: Int? = none,
  vent_inset: Int? = none,
  guess: Int? = none,
  heel: Int? = none,
) {
  // A slider is found by its label, unless a passage's tab has the same one.
  sliders: List<(Text, Int?)> = [
    ("Deck width", deck_width),
    ("Bottom width", bottom_width),
    ("Depth", depth),
    ("Vee of bottom", rise),
    ("Round of bilge", rounding),
    (css("#set-cargo"), cargo),
    ("Cargo lifted", lift),
    ("Ballast", ballast),
    ("Tank filled", fill),
    (css("#set-dividers"), dividers),
    ("Vent height", vent_height),
    ("Vents set in", vent_inset),
    ("Where will it stop recovering then?", guess),
    (css("#heel"), heel),
  ]
  for (slider, wanted) in sliders {
    if wanted is some(value) { tab.type(slider, "{value}") }
  }
}

// `along` is how far the point is from the control's left end, as a share of its width.
pub fn point_along(tab: BrowserTab, selector: Str, along: F64) -> (F64, F64) {
  box = tab.bounding_box(css(selector))
  (box.width * along, box.height / 2.0)
}

// A finger lands on a control, and travels this many pixels to the right and down.
pub fn swipe(tab: BrowserTab, selector: Str, along: F64, right: F64 = 0.0, down: F64 = 0.0) {
  (x, y) = point_along(tab, selector, along)
  tab.finger_down(css(selector), x, y)
  tab.finger_move(css(selector), x + right, y + down)
  tab.finger_up()
}

pub fn tap_along(tab: BrowserTab, selector: Str, along: F64) {
  (x, y) = point_along(tab, selector, along)
  tab.finger_down(css(selector), x, y)
  tab.finger_up()
}

pub fn click_along(tab: BrowserTab, selector: Str, along: F64) {
  (x, y) = point_along(tab, selector, along)
  tab.point_at(css(selector), x, y)
  tab.pointer_down()
  tab.pointer_up()
}

// In pixels from the page's top.
pub fn scrolled(tab: BrowserTab) -> F64 { -tab.bounding_box(css(".page")).y }

// The selector has to match just one element.
pub fn text_of(tab: BrowserTab, selector: Str) -> Text {
  [text] = tab.texts(css(selector)) else panic("the page doesn't show exactly one {selector}")
  text
}

pub fn outlook(tab: BrowserTab) -> Text { text_of(tab, "#outlook") }
pub fn summing_up(tab: BrowserTab) -> Text { text_of(tab, "#summing-up") }
pub fn heel_reading(tab: BrowserTab) -> Text { text_of(tab, "#heel-reading") }
pub fn cargo_reading(tab: BrowserTab) -> Text { text_of(tab, "#set-cargo + .reading") }
pub fn weights(tab: BrowserTab) -> List<Text> { tab.texts(css("#items div")) }

pub fn verdict_and_heel(tab: BrowserTab) -> List<Text> { tab.texts(css("#verdict, #heel-reading")) }

// The ship is left held at that heel.
pub fn verdict_at(tab: BrowserTab, heel: Int) -> Text {
  set(tab, heel: heel)
  text_of(tab, "#verdict")
}

// One of the figures above the chart. Its name is without the "(GZ)" or "(GM)" that a phone hides.
pub fn figure(tab: BrowserTab, name: Str) -> Text {
  texts = tab.texts(css(".figures dt, .figures dd"))
  place = texts.find_where(text => text.starts_with(name)) else panic("no figure is called {name}")
  texts[place + 1]
}

// All of those figures, each after its name.
pub fn figures(tab: BrowserTab) -> List<Text> { tab.texts(css(".figures div")) }

// The words have to be in just one of the open passage's goals.
pub fn is_ticked(tab: BrowserTab, words: Str) -> Bool {
  expect tab.count(css(".goals li"), showing: words) == 1
  tab.count(css(".done"), showing: words) == 1
}

pub fn ticked_tabs(tab: BrowserTab) -> List<Text> { tab.texts(css("[role=tab]:has(.finished)")) }

pub fn attribute(tab: BrowserTab, selector: Str, name: Str) -> Text {
  tab.attribute(css(selector), name) else panic("{selector} has no {name}")
}

pub fn read_point(text: Str) -> Point {
  (x, some(y)) = text.cut(',') else panic("{text} isn't a point")
  Point { x: x.to_float() else panic("no x"), y: y.to_float() else panic("no y") }
}

// A polyline's or a polygon's points, in its drawing's own units.
pub fn drawn_points(tab: BrowserTab, selector: Str) -> List<Point> {
  attribute(tab, selector, "points").split(' ').list().map(read_point)
}
