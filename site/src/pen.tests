import test_tabs { css, open_blank_tab, open_tab }
import ./reading { click_at, edges_in, plan_edges, point_at, sample_edges }

with test_tabs

test "the next lobe is previewed, and a click adds it on the edge that its turn comes out on" {
  tab = open_tab("/")
  tab.click(css("button", text: "Mohawk"))
  point_at(tab, 90.0, -30.0)
  expect edges_in(tab, ".preview") == "LFO" and plan_edges(tab) == sample_edges
  click_at(tab, 90.0, -30.0)
  expect plan_edges(tab) == "{sample_edges} LFO"
}

test "a double click adds one lobe, and a click beyond the boards adds none" {
  tab = open_tab("/")
  click_at(tab, 90.0, -30.0)
  click_at(tab, 90.0, -30.0)
  click_at(tab, -300.0, -150.0)
  expect plan_edges(tab) == "{sample_edges} LBI"
}

test "dragging a lobe across changes its label, and rings the turns that no longer join it" {
  tab = open_tab("/")
  point_at(tab, -266.0, -49.0)
  tab.pointer_down()
  point_at(tab, -220.0, -32.0)
  expect plan_edges(tab).starts_with("LFO RFI RBI")
  tab.pointer_up()
  expect tab.count(css(".joint.broken")) == 2
  expect tab.texts(css(".plan .broken_turn")) == ["✗ x-roll", "✗ three"]
  tab.click("Undo")
  expect plan_edges(tab) == sample_edges and tab.is_disabled("Undo")
}

test "clicking a lobe doesn't bend it" {
  tab = open_tab("/")
  click_at(tab, -263.0, -49.0)
  expect tab.is_disabled("Undo")
}

test "a joint that's dropped on its neighbor goes back, and the page says why" {
  tab = open_tab("/")
  point_at(tab, -224.0, -84.0)
  tab.pointer_down()
  point_at(tab, -155.0, -50.0)
  tab.pointer_up()
  expect tab.is_visible("That would leave a lobe under 2 m long.") and tab.is_disabled("Undo")
}

test "a drag is dropped if another tab changes the tracing meanwhile" {
  (tab, other) = (open_tab("/"), open_tab("/"))
  point_at(tab, -266.0, -49.0)
  tab.pointer_down()
  point_at(tab, -220.0, -32.0)
  other.click("Mirror everything")
  tab.pointer_up()
  expect plan_edges(tab) == reading.mirrored_edges and tab.is_disabled("Undo")
}

test "a touch that the browser takes over draws nothing, though a tap does" {
  tab = open_blank_tab()
  tab.add_touch_screen()
  tab.visit("/")
  tab.finger_down(css(".plan"), 500.0, 80.0)
  tab.cancel_touch()
  expect plan_edges(tab) == sample_edges and tab.count(css(".preview")) == 0
  tab.finger_down(css(".plan"), 500.0, 80.0)
  tab.finger_up()
  expect tab.count(css(".plan .lobe")) == 13
}

test "clicking an edge's label selects its step, and doesn't draw" {
  tab = open_tab("/")
  click_at(tab, -112.0, -8.0)
  expect tab.is_visible("Step 4 of 12") and tab.is_disabled("Undo")
}

test "a joint that's dragged right off the plan stops at the boards" {
  tab = open_tab("/")
  point_at(tab, -250.0, 85.0)
  tab.pointer_down()
  point_at(tab, -150.0, -200.0)
  tab.pointer_up()

  // That's 147 decimeters up from center ice.
  expect tab.attribute(css(".joint.start"), "cy") == "51"
}
