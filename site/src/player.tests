// A player's hands and eyes, for the page tests. The sums here are done apart from the page's own.
import test_tabs { BrowserTab, TestColor, becomes_true, css, open_blank_tab, wait }

pub const canvas = "#plate"

// The middles of the rings on a plate that has two, in the canvas's 1,050 units.
pub const outer = 284.0
pub const inner = 152.0

// The same on a plate that has three, from the rim inward.
pub const three_rings: List<F64> = [306.0, 218.0, 130.0]

// Opens a tab. Tabs share their storage, unless they're in different browsers.
// Every frame is really painted, so a small window and a low frame rate keep the tests quick.
pub fn sit_down(browser: Str = "mine", zone: Str = "UTC") -> BrowserTab {
  tab = open_blank_tab(browser: browser)
  tab.set_time_zone(zone)
  tab.resize(900, 600)
  tab.visit("/")
  tab.set_frame_rate(10)
  tab
}

// Seat 0 is 22.5 degrees clockwise from the top, and each notch is 45 more.
pub fn spot(tab: BrowserTab, notches: F64, radius: F64) -> (F64, F64) {
  size = tab.bounding_box(css(canvas)).width
  angle = (22.5 + 45.0 * notches).to_radians()
  (size * (0.5 + radius * angle.sin() / 1050.0), size * (0.5 - radius * angle.cos() / 1050.0))
}

pub fn point_at(tab: BrowserTab, notches: F64, radius: F64) {
  (x, y) = spot(tab, notches, radius)
  tab.point_at(css(canvas), x, y)
}

// Drags a ring round, and keeps hold of it.
pub fn hold(tab: BrowserTab, radius: F64, notches: F64) {
  point_at(tab, 0.0, radius)
  tab.pointer_down()
  for step in 1..=4 { point_at(tab, notches * F64(step) / 4.0, radius) }
}

pub fn twist(tab: BrowserTab, radius: F64, notches: F64) {
  hold(tab, radius, notches)
  tab.pointer_up()
}

pub const pasta = "#f6d585"
pub const green = "#8fe05a"
pub const china = "#efe4cc"
pub const lit_sauce = "#e8642c"

pub fn color(tab: BrowserTab, notches: F64, radius: F64) -> Text {
  wait(200ms)
  (x, y) = spot(tab, notches, radius)
  TestColor { r, g, b, .. } = tab.color_at(css(canvas), x, y)
  "#{r.hex(2)}{g.hex(2)}{b.hex(2)}"
}

pub fn order(tab: BrowserTab, dish: Str) {
  tab.click("Menu")
  tab.click(css(".dish .name", text: dish))
}

pub fn order_special(tab: BrowserTab) -> Text {
  tab.click("Menu")
  expect becomes_true(60s, () => tab.count(css(".special .dish")) == 1)
  tab.click(css(".special .dish"))
  tab.texts(css(".order h2"))[0]
}

// Each dish that the menu marks, with its mark.
pub fn marks(tab: BrowserTab) -> List<Text> {
  tab.click("Menu")
  found =
    tab.texts(css(".dish:has(.kept) :is(.name, .kept)")).chunks(2).map(pair => pair.join(": "))
  tab.click("Close")
  found
}

pub fn best(tab: BrowserTab) -> Text { tab.texts(css("#best")).join("") }

pub fn turns(tab: BrowserTab) -> Text { tab.texts(css("#turns")).join("") }

pub fn news(tab: BrowserTab) -> Text { tab.texts(css(".news")).join("") }

pub fn party(tab: BrowserTab) -> List<Text> { tab.texts(css(".who")) }

pub fn press_all(tab: BrowserTab, keys: Str) {
  for key in keys.words() { tab.press(key) }
}

fn ring_count(tab: BrowserTab) -> Int {
  label = tab.attribute(css(canvas), "aria-label") else ""
  [count] = numbers_in(label) else panic("the plate's label is {label}")
  count
}

fn numbers_in(text: Str) -> List<Int> { text.words().list().filter_map(word => word.to_int()) }

// Turns a ring, and keeps hold of it. Its depth counts from 0 at the rim.
pub fn hold_by_keys(tab: BrowserTab, depth: Int, notches: Int) {
  press_all(tab, "up ".repeat(ring_count(tab) - 1) + "down ".repeat(depth))
  press_all(tab, (if notches > 0 { "right " } else { "left " }).repeat(notches.abs()))
}

pub fn twist_by_keys(tab: BrowserTab, depth: Int, notches: Int) {
  hold_by_keys(tab, depth, notches)
  tab.press("enter")
}

pub data Hint { depth: Int, notches: Int, promised_turns: Int }

// The hint that the card is showing, for a plate of any size.
pub fn read_hint(tab: BrowserTab) -> Hint {
  rings: List<Text> = match ring_count(tab) {
    2 => ["outer ring", "inner ring"]
    3 => ["outer ring", "middle ring", "inner ring"]
    else => ["outer ring", "second ring in", "third ring in", "inner ring"]
  }

  words = news(tab)
  depth = rings.find_where(ring => words.starts_with("Twist the {ring} ")) else panic("{words}")
  [notches, promised_turns] = numbers_in(words) else panic("{words}")
  Hint {
    depth,
    notches: if words.contains(" clockwise.") { notches } else { -notches },
    promised_turns,
  }
}
