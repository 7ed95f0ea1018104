import test_tabs { BrowserTab, css, open_blank_tab, open_tab }
import ./helpers { lengthy, numbers_in }
import ./reading {
  click_at, edges_in, expect_joint, joint_in, open_sample, plan_edges, point_at, point_in,
  sample_edges, saved_in,
}
import ./samples

with test_tabs

test "the next lobe is previewed, and a click adds it on the edge that its turn comes out on" {
  tab = open_tab("/")
  tab.click(css("button", text: "Mohawk"))
  point_at(tab, 90.0, -30.0)
  expect edges_in(tab, ".preview") == "LFO" and plan_edges(tab) == sample_edges
  click_at(tab, 90.0, -30.0)
  expect plan_edges(tab) == "{sample_edges} LFO"
}

test "a double click adds one lobe, and a click beyond the boards adds none" {
  tab = open_tab("/")
  click_at(tab, 90.0, -30.0)
  click_at(tab, 90.0, -30.0)
  click_at(tab, -300.0, -150.0)
  expect plan_edges(tab) == "{sample_edges} LBI"
}

test "dragging a lobe across changes its label, and rings the turns that no longer join it" {
  tab = open_tab("/")
  point_at(tab, -266.0, -49.0)
  tab.pointer_down()
  point_at(tab, -220.0, -32.0)
  expect plan_edges(tab).starts_with("LFO RFI RBI")
  tab.pointer_up()
  expect tab.count(css(".joint.broken")) == 2
  expect tab.texts(css(".plan .broken_turn")) == ["✗ x-roll", "✗ three"]
  tab.click("Undo")
  expect plan_edges(tab) == sample_edges and tab.is_disabled("Undo")
}

test "clicking a lobe doesn't bend it" {
  tab = open_tab("/")
  click_at(tab, -263.0, -49.0)
  expect tab.is_disabled("Undo")
}

test "a joint that's dropped on its neighbor goes back, and the page says why" {
  tab = open_tab("/")
  point_at(tab, -224.0, -84.0)
  tab.pointer_down()
  point_at(tab, -155.0, -50.0)
  tab.pointer_up()
  expect tab.is_visible("That would leave a lobe under 2 m long.") and tab.is_disabled("Undo")
}

test "a refused edit's warning stays for 5 s, and a refused placing's for 10 s" {
  tab = open_tab("/")
  tab.type("Meters to move", "0")
  tab.click("Move it")
  point_at(tab, -224.0, -84.0)
  tab.pointer_down()
  point_at(tab, -155.0, -50.0)
  tab.pointer_up()
  warnings = [
    "That would leave a lobe under 2 m long.",
    "That would leave the tracing just as it is.",
  ]
  for (pause, shown) in [(4s, [true, true]), (5s, [false, true]), (2s, [false, false])] {
    test_tabs.wait(pause)
    expect warnings.map(warning => tab.is_visible(warning)) == shown
  }
}

test "a drag is dropped if another tab changes the tracing meanwhile" {
  (tab, other) = (open_tab("/"), open_tab("/"))
  point_at(tab, -266.0, -49.0)
  tab.pointer_down()
  point_at(tab, -220.0, -32.0)
  other.click("Mirror everything")
  tab.pointer_up()
  expect plan_edges(tab) == reading.mirrored_edges and tab.is_disabled("Undo")
}

test "a touch that the browser takes over draws nothing, though a tap does" {
  tab = open_blank_tab()
  tab.add_touch_screen()
  tab.visit("/")
  tab.finger_down(css(".plan"), 500.0, 80.0)
  tab.cancel_touch()
  expect plan_edges(tab) == sample_edges and tab.count(css(".preview")) == 0
  tab.finger_down(css(".plan"), 500.0, 80.0)
  tab.finger_up()
  expect tab.count(css(".plan .lobe")) == 13
}

test "clicking an edge's label selects its step, and doesn't draw" {
  tab = open_tab("/")
  click_at(tab, -112.0, -8.0)
  expect tab.is_visible("Step 4 of 12") and tab.is_disabled("Undo")
}

test "a joint that's dragged right off the plan stops at the boards" {
  tab = open_tab("/")
  point_at(tab, -250.0, 85.0)
  tab.pointer_down()
  point_at(tab, -150.0, -200.0)
  tab.pointer_up()

  // That's 147 decimeters up from center ice.
  expect joint_in(tab, 0).y == 51.0
}

// Takes the waltz eight by the end of step 2, at (160, 0), and drags it by way of the boards.
fn drag_eight(tab: BrowserTab, by: Str, x: F64, y: F64) {
  tab.click(by)
  point_at(tab, 160.0, 0.0)
  tab.pointer_down()
  point_at(tab, 290.0, 160.0)
  point_at(tab, x, y)
}

test "a drag places the whole tracing as it goes, and is saved as one step when it's let go" {
  tab = open_sample("Waltz eight")
  (before, edges) = (saved_in(tab), plan_edges(tab))
  (by, to, far_end) = each(
    ("Move", Point(190.0, -20.0), Point(-13.0, -2.0)),
    ("Turn", Point(80.0, 60.0), Point(-12.8, -9.6)),
    ("Resize", Point(0.0, 120.0), Point(-12.0, 0.0)),
  )
  drag_eight(tab, by, to.x, to.y)
  expect_joint(tab, 6, far_end.x, far_end.y)
  expect saved_in(tab) == before and tab.count(css(".misplaced")) == 0
  tab.pointer_up()
  expect_joint(tab, 6, far_end.x, far_end.y)
  expect saved_in(tab) != before and plan_edges(tab) == edges
  tab.click("Undo")
  expect saved_in(tab) == before
}

test "Escape cancels a placing drag, even with the focus in a field" {
  set_time_limit(120s)
  tab = open_sample("Waltz eight")
  before = saved_in(tab)
  drag_eight(tab, each("Move", "Turn", "Resize"), 120.0, 30.0)
  if each(false, true) { tab.focus("Meters to move") }
  tab.press("escape")
  expect_joint(tab, 6, -16.0, 0.0)
  point_at(tab, 110.0, 20.0)
  tab.pointer_up()
  expect saved_in(tab) == before
}

test "a drag that doesn't fit is shown in outline, and refused when it's let go" {
  tab = open_sample("Waltz eight")
  before = saved_in(tab)
  (by, to, why) = each(
    ("Move", Point(160.0, 75.0), "step 3, that would put a joint off the ice"),
    ("Turn", Point(0.0, 160.0), "step 2, that would put a joint off the ice"),
    ("Resize", Point(0.0, 0.0), "step 1, that would leave a lobe's ends under 2 m apart"),
  )
  drag_eight(tab, by, to.x, to.y)

  // The joint that's held is under the pointer.
  under_pointer = to.times(2.0).plus(Point(630.0, 345.0))
  path = tab.attribute(css(".misplaced"), "d") else panic("a line has a path")
  joint = numbers_in(path.split('M').list()[3])
  expect Point(joint[0], joint[1]).rounded() == under_pointer
  tab.pointer_up()
  expect tab.is_visible("Nothing was changed. At {why}.")
  expect saved_in(tab) == before and tab.count(css(".misplaced")) == 0
}

test "a long tracing follows a drag in outline, and is labeled afresh when it's let go" {
  set_time_limit(120s)
  tab = reading.open_with(lengthy(41))
  tab.click("Move")
  point_at(tab, -250.0, -60.0)
  tab.pointer_down()
  point_at(tab, -240.0, 0.0)
  expect tab.attribute(css(".outline:not(.misplaced)"), "d")?.starts_with("M 150.00 345.00") == true
  expect_joint(tab, 0, -25.0, -6.0)
  tab.pointer_up()
  expect_joint(tab, 0, -24.0, 0.0)
  expect tab.count(css(".outline")) == 0
}

test "a placing drag is dropped if another tab changes the tracing meanwhile" {
  (tab, other) = (open_sample("Waltz eight"), open_tab("/"))
  drag_eight(tab, "Move", 190.0, -20.0)
  other.click("Mirror everything")
  tab.pointer_up()
  expect_joint(tab, 6, 16.0, 0.0)
}

test "while placing, open ice draws nothing, and dragging the start neither turns nor resizes" {
  tab = open_tab("/")
  tab.click(each("Turn", "Resize"))
  point_at(tab, -250.0, 85.0)
  tab.pointer_down()
  point_at(tab, 90.0, -30.0)
  expect tab.count(css(".preview, .misplaced")) == 0
  tab.pointer_up()
  click_at(tab, 90.0, -30.0)
  expect tab.is_disabled("Undo") and tab.screen().contains("To add a lobe, tick Draw.")
  tab.click(css("button", text: each("Draw", "Mohawk")))
  click_at(tab, 90.0, -30.0)
  expect tab.count(css(".plan .lobe")) == 13
}

test "a blank rink is drawn on, whichever tool was last used" {
  tab = open_tab("/")
  tab.click("Move")
  reading.pick(tab, "New", "Blank rink")
  expect tab.is_disabled("Move")
  click_at(tab, -180.0, 0.0)
  click_at(tab, -100.0, 0.0)
  expect plan_edges(tab) == "LFO RFO"
}

// Drags an edge's label 3 m to the right.
fn drag_label(tab: BrowserTab, code: Str) {
  label = css(".plan > :is(.left_edge, .right_edge)", text: code)
  Point { x: left, y: baseline } = point_in(tab, label, "x", "y")
  tab.point_at(css(".plan"), left + 18.0, baseline - 6.0)
  tab.pointer_down()
  tab.point_at(css(".plan"), left + 78.0, baseline - 6.0)
  tab.pointer_up()
}

test "dragging a label only selects its step while drawing, but moves the tracing with Move" {
  tab = open_sample("Waltz eight")
  before = saved_in(tab)
  drag_label(tab, "LBO")
  expect tab.is_visible("Step 3 of 8") and saved_in(tab) == before
  tab.click("Move")
  drag_label(tab, "LBO")
  for joint in 0..=8 {
    was = Point.at(samples.waltz_eight().tracing.joint(joint)).times(0.1)
    expect_joint(tab, joint, was.x + 3.0, was.y)
  }

  tab.press("a")
  expect tab.is_visible("Step 9 of 9") and tab.attribute("Draw", "aria-pressed") == "true"
}
