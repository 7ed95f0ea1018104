import test_tabs { css, open_tab }
import ./reading {
  click_at, edges_in, mirrored_edges, nth_panel, on_panel, pick, plan_edges, sample_edges,
}

with test_tabs

test "the page opens with a sample on the rink" {
  tab = open_tab("/")
  expect tab.count(css(".plan .lobe")) == 12
  expect plan_edges(tab) == sample_edges
}

test "the first card in README.md comes out as it says" {
  tab = open_tab("/")
  pick(tab, "New", "Blank rink")
  tab.type("Sequence", "First turns")
  tab.type("Skater", "Mina")

  // She won't hit the very spots.
  slip = each(0.0, -10.0, 10.0)
  click_at(tab, -72.0, slip)
  tab.click(css("button", text: "Three turn"))
  click_at(tab, slip, -slip)
  tab.click(css("button", text: "Mohawk"))
  click_at(tab, 72.0, slip)
  expect plan_edges(tab) == "LFO LBI RFI"
  tab.type("Name of phrase 1", "Opening")
  tab.type("Reminder for step 2", "left arm up")
  expect tab.texts(css(".checks li")) == ["✓ Every turn joins its neighbors."]

  expect tab.count(css(".panel")) == 3 and tab.texts(on_panel(2, "text")) == ["LESSON NOTES"]
  expect ["First turns", "Mina", "3 steps"].all(line => tab.texts(on_panel(0, "text")).has(line))
  expect tab.texts(on_panel(1, ".heading")) == ["Opening", "J"]
  expect edges_in(tab, nth_panel(1)) == "LFO LBI RFI"
  expect tab.texts(on_panel(1, ".note")) == ["No.1 · 6 counts", "1–2", "3–4", "5–6"]
  expect tab.texts(on_panel(1, ".turn")) == ["three", "mohawk"]
  expect tab.texts(on_panel(1, ".plain")) == ["3–4 left arm up"]
  tab.click("Mirror everything")
  expect edges_in(tab, nth_panel(1)) == "RFO RBI LFI"
  expect tab.texts(on_panel(1, ".plain")) == ["3–4 right arm up"]
}

test "the switch swaps the feet and keeps the edges, and switching back restores them" {
  tab = open_tab("/")
  tab.click("Mirror everything")
  expect plan_edges(tab) == mirrored_edges
  tab.click("Mirror everything")
  expect plan_edges(tab) == sample_edges
}

test "clicking and typing at random breaks nothing" {
  set_time_limit(120s)
  open_tab("/").run_random_steps(60)
}
