// What a reader does to the page, and sees on it. Any helper that page tests share goes here.
import test_tabs { BrowserTab, css, open_blank_tab, open_tab }
import ./lesson/passage { Passage }

pub fn open_passage(passage: Passage) -> BrowserTab { open_tab("/?passage={passage.name}") }

pub fn on_laptop(passage: Passage) -> BrowserTab {
  tab = open_passage(passage)
  tab.resize(1366, 768)
  tab
}

pub fn on_touch_screen(passage: Passage, width: Int = 390, height: Int = 800) -> BrowserTab {
  tab = open_blank_tab()
  tab.add_touch_screen()
  tab.resize(width, height)
  tab.visit("/?passage={passage.name}")
  tab
}

// Moves the sliders that are named, in this order. Lengths are in decimeters.
pub fn set(
  tab: BrowserTab,
  deck_width: Int? = none,
  bottom_width: Int? = none,
  depth: Int? = none,
  rise: Int? = none,
  rounding: Int? = none,
  cargo: Int? = none,
  lift: Int? = none,
  ballast: Int? = none,
  fill: Int? = none,
  dividers: Int? = none,
  vent_height: Int? = none,
  vent_inset: Int? = none,
  guess: Int? = none,
  heel: Int? = none,
) {
  // A slider is found by its label, unless a passage's tab has the same one.
  sliders: List<(Text, Int?)> = [
    ("Deck width", deck_width),
    ("Bottom width", bottom_width),
    ("Depth", depth),
    ("Vee of bottom", rise),
    ("Round of bilge", rounding),
    (css("#set-cargo"), cargo),
    ("Cargo lifted", lift),
    ("Ballast", ballast),
    ("Tank filled", fill),
    (css("#set-dividers"), dividers),
    ("Vent height", vent_height),
    ("Vents set in", vent_inset),
    ("Where will it stop recovering then?", guess),
    (css("#heel"), heel),
  ]
  for (slider, wanted) in sliders {
    if wanted is some(value) { tab.type(slider, "{value}") }
  }
}

// `along` is how far the point is from the control's left end, as a share of its width.
pub fn point_along(tab: BrowserTab, selector: Str, along: F64) -> (F64, F64) {
  box = tab.bounding_box(css(selector))
  (box.width * along, box.height / 2.0)
}

// A finger lands on a control, and travels this many pixels to the right and down.
pub fn swipe(tab: BrowserTab, selector: Str, along: F64, right: F64 = 0.0, down: F64 = 0.0) {
  (x, y) = point_along(tab, selector, along)
  tab.finger_down(css(selector), x, y)
  tab.finger_move(css(selector), x + right, y + down)
  tab.finger_up()
}

pub fn tap_along(tab: BrowserTab, selector: Str, along: F64) {
  (x, y) = point_along(tab, selector, along)
  tab.finger_down(css(selector), x, y)
  tab.finger_up()
}

pub fn click_along(tab: BrowserTab, selector: Str, along: F64) {
  (x, y) = point_along(tab, selector, along)
  tab.point_at(css(selector), x, y)
  tab.pointer_down()
  tab.pointer_up()
}

// In pixels from the page's top.
pub fn scrolled(tab: BrowserTab) -> F64 { -tab.bounding_box(css(".page")).y }

pub fn ticked_tabs(tab: BrowserTab) -> List<Text> { tab.texts(css("[role=tab]:has(.finished)")) }
