// What a reader's hands do, for the tests of the controls.
import test_tabs { BrowserTab, css, open_blank_tab, open_tab }

pub fn on_laptop(passage: Str) -> BrowserTab {
  tab = open_tab("/?passage={passage}")
  tab.resize(1366, 768)
  tab
}

pub fn on_touch_screen(passage: Str, width: Int = 390, height: Int = 800) -> BrowserTab {
  tab = open_blank_tab()
  tab.add_touch_screen()
  tab.resize(width, height)
  tab.visit("/?passage={passage}")
  tab
}

// `along` is how far the point is from the control's left end, as a share of its width.
pub fn point_along(tab: BrowserTab, selector: Str, along: F64) -> (F64, F64) {
  box = tab.bounding_box(css(selector))
  (box.width * along, box.height / 2.0)
}

// A finger lands on a control, and travels this many pixels to the right and down.
pub fn swipe(tab: BrowserTab, selector: Str, along: F64, right: F64 = 0.0, down: F64 = 0.0) {
  (x, y) = point_along(tab, selector, along)
  tab.finger_down(css(selector), x, y)
  tab.finger_move(css(selector), x + right, y + down)
  tab.finger_up()
}

pub fn tap_along(tab: BrowserTab, selector: Str, along: F64) {
  (x, y) = point_along(tab, selector, along)
  tab.finger_down(css(selector), x, y)
  tab.finger_up()
}

pub fn click_along(tab: BrowserTab, selector: Str, along: F64) {
  (x, y) = point_along(tab, selector, along)
  tab.point_at(css(selector), x, y)
  tab.pointer_down()
  tab.pointer_up()
}

// In pixels from the page's top.
pub fn scrolled(tab: BrowserTab) -> F64 { -tab.bounding_box(css(".page")).y }

pub fn ticked_tabs(tab: BrowserTab) -> List<Text> { tab.texts(css("[role=tab]:has(.finished)")) }
