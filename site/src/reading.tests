// Helpers that work the page, and read back what it shows.
import json
import test_tabs { BrowserTab, css, open_blank_tab, role }
import ./binder { Binder }
import ./sequence { Sequence }
import ./tracing { Tracing }

pub const sample_edges = "LFO RFO RBI LFO LBO RBI RBO LFO LBO RFI RFI RBO"
pub const mirrored_edges = "RFO LFO LBI RFO RBO LBI LBO RFO RBO LFI LFI LBO"

// This stores it as an earlier version would have, since `:unsent` can't be filled before a visit.
pub fn open_with(drawn: Tracing) -> BrowserTab {
  tab = open_blank_tab()
  tab.store(:local, "wrist-cards", json.encode(Binder(Sequence { tracing: drawn })))
  tab.visit("/")
  tab
}

pub fn pick(tab: BrowserTab, menu: Str, item: Str) {
  tab.click(menu)
  tab.click(item)
}

pub fn names_in(tab: BrowserTab) -> List<Text> {
  tab.click("My sequences")
  names = tab.texts(role(:menuitemradio))
  tab.press("escape")
  names
}

pub fn open_file(tab: BrowserTab, text: Str) {
  tab.add_file("sequence.json", "application/json", text)
  tab.type("Sequence file", "sequence.json")
}

pub fn edges_in(tab: BrowserTab, drawing: Str) -> Text {
  tab.texts(css("{drawing} > .left_edge, {drawing} > .right_edge")).join(" ")
}

pub fn plan_edges(tab: BrowserTab) -> Text { edges_in(tab, ".plan") }

// Points at a spot on the rink, in decimeters from center ice.
pub fn point_at(tab: BrowserTab, x: F64, y: F64) {
  tab.point_at(css(".plan"), 630.0 + 2.0 * x, 345.0 + 2.0 * y)
}

pub fn click_at(tab: BrowserTab, x: F64, y: F64) {
  point_at(tab, x, y)
  tab.pointer_down()
  tab.pointer_up()
}
