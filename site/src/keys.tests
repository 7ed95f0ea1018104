import test_tabs { css, open_tab }
import ./reading { plan_edges, point_at, sample_edges }

with test_tabs

test "a sequence can be drawn, trimmed and undone by keys" {
  tab = open_tab("/")
  tab.click("New")
  tab.click("Blank rink")
  tab.press("a")
  tab.click("Three turn")
  tab.press("a")
  tab.press("a")
  expect plan_edges(tab) == "LFO LBI LFO"
  tab.press("p")
  tab.press("delete")
  expect plan_edges(tab) == "LFO LFO"
  tab.press("ctrl+z")
  expect plan_edges(tab) == "LFO LBI LFO"
}

test "the arrows move the end of the selected lobe by half a meter" {
  tab = open_tab("/")
  tab.press("shift+right")
  tab.press("shift+up")

  // That's from (-257, 5) to (-252, 0), at two units to the decimeter from (630, 345).
  expect tab.attribute(css(".highlight"), "d")?.ends_with("126.00 345.00") == true
}

test "typing in a field doesn't draw" {
  tab = open_tab("/")
  tab.press_in("Skater", each("a", "delete"))
  expect plan_edges(tab) == sample_edges
}

test "Escape cancels a drag" {
  tab = open_tab("/")
  point_at(tab, -266.0, -49.0)
  tab.pointer_down()
  point_at(tab, -220.0, -32.0)
  tab.press("escape")
  tab.pointer_up()
  expect plan_edges(tab) == sample_edges and tab.is_disabled("Undo")
}

test "where the rink stands upright, the right arrow still moves a lobe's end to the right" {
  tab = open_tab("/")
  tab.resize(500, 800)
  tab.press("shift+right")

  // It was at (355, 1144).
  expect tab.attribute(css(".highlight"), "d")?.ends_with("365.00 1144.00") == true
}
