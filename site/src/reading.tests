// Helpers that work the page, and read back what it shows.
import json
import test_tabs { BrowserTab, css, open_blank_tab, open_tab, role }
import ./binder { Binder }
import ./point { Point }
import ./sequence { Sequence }
import ./tracing { Tracing }

pub const sample_edges = "LFO RFO RBI LFO LBO RBI RBO LFO LBO RFI RFI RBO"
pub const mirrored_edges = "RFO LFO LBI RFO RBO LBI LBO RFO RBO LFI LFI LBO"

// This stores it as an earlier version would have, since `:unsent` can't be filled before a visit.
pub fn open_with(drawn: Tracing) -> BrowserTab {
  tab = open_blank_tab()
  tab.store(:local, "wrist-cards", json.encode(Binder(Sequence { tracing: drawn })))
  tab.visit("/")
  tab
}

pub fn open_phone() -> BrowserTab {
  tab = open_blank_tab()
  tab.add_touch_screen()
  tab.resize(390, 800)
  tab.visit("/")
  tab
}

// Slides a finger across an element, and says whether the page scrolled.
pub fn swipe(tab: BrowserTab, target: Str, from: Point, by: Point) -> Bool {
  tab.finger_down(target, from.x, from.y)
  top = tab.bounding_box(css(".masthead")).y
  tab.finger_move(target, from.x + by.x, from.y + by.y)
  tab.finger_up()
  tab.bounding_box(css(".masthead")).y != top
}

pub fn pick(tab: BrowserTab, menu: Str, item: Str) {
  tab.click(menu)
  tab.click(item)
}

pub fn names_in(tab: BrowserTab) -> List<Text> {
  tab.click("My sequences")
  names = tab.texts(role(:menuitemradio))
  tab.press("escape")
  names
}

pub fn open_file(tab: BrowserTab, text: Str) {
  tab.add_file("sequence.json", "application/json", text)
  tab.type("Sequence file", "sequence.json")
}

pub fn edges_in(tab: BrowserTab, drawing: Str) -> Text {
  tab.texts(css("{drawing} > .left_edge, {drawing} > .right_edge")).join(" ")
}

pub fn plan_edges(tab: BrowserTab) -> Text { edges_in(tab, ".plan") }

// Points at a spot on the rink, in decimeters from center ice.
pub fn point_at(tab: BrowserTab, x: F64, y: F64) {
  tab.point_at(css(".plan"), 630.0 + 2.0 * x, 345.0 + 2.0 * y)
}

pub fn click_at(tab: BrowserTab, x: F64, y: F64) {
  point_at(tab, x, y)
  tab.pointer_down()
  tab.pointer_up()
}

// Starts a fresh sample, and removes its last steps until no more than `steps` are left.
pub fn open_sample(title: Str, steps: Int = 12) -> BrowserTab {
  tab = open_tab("/")
  pick(tab, "New", "Sample: {title}")
  for step in reverse steps + 1..=tab.count(css(".plan .lobe")) {
    tab.focus("Reminder for step {step}")
    tab.click("Remove step")
  }

  tab
}

// Where the plan draws a joint, in the plan's own units. Joint 0 is the start.
pub fn joint_in(tab: BrowserTab, joint: Int) -> Point {
  point_in(tab, css(".joint:nth-of-type({joint + 1})"), "cx", "cy")
}

// The point that two of an element's attributes give.
pub fn point_in(tab: BrowserTab, target: Str, x: Str, y: Str) -> Point {
  [left, top] = [x, y].filter_map(name => tab.attribute(target, name)?.to_float())
    else panic("{target} has no {x} and {y}")
  Point(left, top)
}

// Sees that a wide screen draws a joint within 0.1 m of a place, in meters from center ice.
pub fn expect_joint(tab: BrowserTab, joint: Int, x: F64, y: F64) {
  expect joint_in(tab, joint).minus(Point(630.0, 345.0)).times(0.05).distance_to(Point(x, y)) <= 0.1
}

// The selector for a panel on the first sheet, by the number that's printed on it. The cover is 0.
pub fn nth_panel(number: Int) -> Text { ".sheet:first-of-type .panel:nth-of-type({number + 1})" }

pub fn on_panel(number: Int, selector: Str) -> Text { css("{nth_panel(number)} {selector}") }

pub fn saved_in(tab: BrowserTab) -> Text? { tab.stored(:unsent, "wrist-cards") }
