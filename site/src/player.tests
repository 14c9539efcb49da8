// A player's hands and eyes, for the page tests. The sums here are done apart from the page's own.
import test_tabs { BrowserTab, TestColor, becomes_true, css, open_blank_tab, wait }

pub const canvas = "#plate"

// The middles of the rings on a plate that has two, in the canvas's 1,050 units.
pub const outer = 284.0
pub const inner = 152.0

// Every frame is really painted, so a small window and a low frame rate keep the tests quick.
pub fn sit_down(zone: Str = "UTC") -> BrowserTab {
  tab = open_blank_tab(browser: zone)
  tab.set_time_zone(zone)
  tab.resize(900, 600)
  tab.visit("/")
  tab.set_frame_rate(10)
  tab
}

// Seat 0 is 22.5 degrees clockwise from the top, and each notch is 45 more.
pub fn spot(tab: BrowserTab, notches: F64, radius: F64) -> (F64, F64) {
  size = tab.bounding_box(css(canvas)).width
  angle = (22.5 + 45.0 * notches).to_radians()
  (size * (0.5 + radius * angle.sin() / 1050.0), size * (0.5 - radius * angle.cos() / 1050.0))
}

pub fn point_at(tab: BrowserTab, notches: F64, radius: F64) {
  (x, y) = spot(tab, notches, radius)
  tab.point_at(css(canvas), x, y)
}

// Drags a ring round, and keeps hold of it.
pub fn hold(tab: BrowserTab, radius: F64, notches: F64) {
  point_at(tab, 0.0, radius)
  tab.pointer_down()
  for step in 1..=4 { point_at(tab, notches * F64(step) / 4.0, radius) }
}

pub fn twist(tab: BrowserTab, radius: F64, notches: F64) {
  hold(tab, radius, notches)
  tab.pointer_up()
}

pub fn color(tab: BrowserTab, notches: F64, radius: F64) -> Text {
  wait(200ms)
  (x, y) = spot(tab, notches, radius)
  TestColor { r, g, b, .. } = tab.color_at(css(canvas), x, y)
  "#{r.hex(2)}{g.hex(2)}{b.hex(2)}"
}

pub fn order(tab: BrowserTab, dish: Str) {
  tab.click("Menu")
  tab.click(css(".dish .name", text: dish))
}

pub fn order_special(tab: BrowserTab) -> Text {
  tab.click("Menu")
  expect becomes_true(60s, () => tab.count(css(".special .dish")) == 1)
  tab.click(css(".special .dish"))
  tab.texts(css(".order h2"))[0]
}

// Each dish that the menu marks, with its mark.
pub fn marks(tab: BrowserTab) -> List<Text> {
  tab.click("Menu")
  found =
    tab.texts(css(".dish:has(.kept) :is(.name, .kept)")).chunks(2).map(pair => pair.join(": "))
  tab.click("Close")
  found
}

pub fn best(tab: BrowserTab) -> Text { tab.texts(css("#best")).join("") }

pub fn turns(tab: BrowserTab) -> Text { tab.texts(css("#turns")).join("") }

pub fn news(tab: BrowserTab) -> Text { tab.texts(css(".news")).join("") }

pub fn party(tab: BrowserTab) -> List<Text> { tab.texts(css(".who")) }

pub fn press_all(tab: BrowserTab, keys: Str) {
  for key in keys.words() { tab.press(key) }
}

// Does what the chef says, on a plate that has three rings.
pub fn follow_hint(tab: BrowserTab) {
  tab.click("Hint")
  ["Twist", "the", ring, "ring", count, _, way, ..] =
    news(tab).words().list() else panic("{news(tab)}")
  radius = match ring {
    "outer" => 306.0
    "middle" => 218.0
    else => 130.0
  }

  notches = count.to_float() else panic("{news(tab)}")
  twist(tab, radius, if way == "clockwise." { notches } else { -notches })
}
