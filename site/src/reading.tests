// Helpers that work the page, and read back what it shows.
import json
import test_tabs { BrowserTab, css, open_blank_tab, open_tab, role }
import ./binder { Binder }
import ./point { Point }
import ./sequence { Sequence }
import ./tracing { Tracing }

pub const sample_edges = "LFO RFO RBI LFO LBO RBI RBO LFO LBO RFI RFI RBO"
pub const mirrored_edges = "RFO LFO LBI RFO RBO LBI LBO RFO RBO LFI LFI LBO"

// This stores it as an earlier version would have, since `:unsent` can't be filled before a visit.
pub fn open_with(drawn: Tracing) -> BrowserTab {
  tab = open_blank_tab()
  tab.store(:local, "wrist-cards", json.encode(Binder(Sequence { tracing: drawn })))
  tab.visit("/")
  tab
}

pub fn open_phone() -> BrowserTab {
  tab = open_blank_tab()
  tab.add_touch_screen()
  tab.resize(390, 800)
  tab.visit("/")
  tab
}

// Slides a finger across an element, and says whether the page scrolled.
pub fn swipe(tab: BrowserTab, target: Str, from: Point, by: Point) -> Bool {
  tab.finger_down(target, from.x, from.y)
  top = tab.bounding_box(css(".masthead")).y
  tab.finger_move(target, from.x + by.x, from.y + by.y)
  tab.finger_up()
  tab.bounding_box(css(".masthead")).y != top
}

pub fn pick(tab: BrowserTab, menu: Str, item: Str) {
  tab.click(menu)
  tab.click(item)
}

pub fn names_in(tab: BrowserTab) -> List<Text> {
  tab.click("My sequences")
  names = tab.texts(role(:menuitemradio))
  tab.press("escape")
  names
}

pub fn open_file(tab: BrowserTab, text: Str) {
  tab.add_file("sequence.json", "application/json", text)
  tab.type("Sequence file", "sequence.json")
}

pub fn edges_in(tab: BrowserTab, drawing: Str) -> Text {
  tab.texts(css("{drawing} > .left_edge, {drawing} > .right_edge")).join(" ")
}

pub fn plan_edges(tab: BrowserTab) -> Text { edges_in(tab, ".plan") }

// Points at a spot on the rink, in decimeters from center ice.
pub fn point_at(tab: BrowserTab, x: F64, y: F64) {
  tab.point_at(css(".plan"), 630.0 + 2.0 * x, 345.0 + 2.0 * y)
}

pub fn click_at(tab: BrowserTab, x: F64, y: F64) {
  point_at(tab, x, y)
  tab.pointer_down()
  tab.pointer_up()
}

// Starts a fresh sample, and removes its last steps until no more than `steps` are left.
pub fn open_sample(title: Str, steps: Int = 12) -> BrowserTab {
  tab = open_tab("/")
  pick(tab, "New", "Sample: {title}")
  for step in reverse steps + 1..=tab.count(css(".plan .lobe")) {
    tab.focus("Reminder for step {step}")
    tab.click("Remove step")
  }

  tab
}

// Sees that a wide screen draws a joint within 0.1 m of a place, in meters from center ice.
pub fn expect_joint(tab: BrowserTab, joint: Int, x: F64, y: F64) {
  [left, top] = ["cx", "cy"].filter_map(name => {
    tab.attribute(css(".joint:nth-of-type({joint + 1})"), name)?.to_float()
  }) else panic("a joint has a center")

  expect Point(left - 630.0, top - 345.0).times(0.05).distance_to(Point(x, y)) <= 0.1
}

pub fn saved_in(tab: BrowserTab) -> Text? { tab.stored(:unsent, "wrist-cards") }
