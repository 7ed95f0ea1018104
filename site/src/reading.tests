// Helpers that read back what the page shows.
import test_tabs { BrowserTab, css }

pub const sample_edges = "LFO RFO RBI LFO LBO RBI RBO LFO LBO RFI RFI RBO"
pub const mirrored_edges = "RFO LFO LBI RFO RBO LBI LBO RFO RBO LFI LFI LBO"

pub fn edges_in(tab: BrowserTab, drawing: Str) -> Text {
  tab.texts(css("{drawing} .left_edge, {drawing} .right_edge")).join(" ")
}

pub fn plan_edges(tab: BrowserTab) -> Text { edges_in(tab, ".plan") }
