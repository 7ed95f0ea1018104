// What a mouse and a finger do on the rink.
import json
import random
import test_tabs { BrowserTab, css, open_blank_tab, open_tab }
import ./arc { arc_of }
import ./binder { Binder }
import ./helpers { lengthy, numbers_in }
import ./plan { upright }
import ./pupil
import ./reading {
  click_at, edges_in, expect_joint, joint_in, open_phone, open_sample, pick, plan_edges, point_at,
  point_in, sample_edges, saved_in, swipe,
}
import ./samples
import ./sequence { Sequence }

with test_tabs

// Drawing with a mouse. test/mouse_buttons.py sees that only its left button draws.

test "the next lobe is previewed, and a click adds it on the edge that its turn comes out on" {
  tab = open_tab("/")
  tab.click(css("button", text: "Mohawk"))
  point_at(tab, 90.0, -30.0)
  expect edges_in(tab, ".preview") == "LFO" and plan_edges(tab) == sample_edges
  click_at(tab, 90.0, -30.0)
  expect plan_edges(tab) == "{sample_edges} LFO"
}

test "a double click adds one lobe, and a click beyond the boards adds none" {
  tab = open_tab("/")
  click_at(tab, 90.0, -30.0)
  click_at(tab, 90.0, -30.0)
  click_at(tab, -300.0, -150.0)
  expect plan_edges(tab) == "{sample_edges} LBI"
}

test "dragging a lobe across changes its label, and rings the turns that no longer join it" {
  tab = open_tab("/")
  point_at(tab, -266.0, -49.0)
  tab.pointer_down()
  point_at(tab, -220.0, -32.0)
  expect plan_edges(tab).starts_with("LFO RFI RBI")
  tab.pointer_up()
  expect tab.count(css(".joint.broken")) == 2
  expect tab.texts(css(".plan .broken_turn")) == ["✗ x-roll", "✗ three"]
  tab.click("Undo")
  expect plan_edges(tab) == sample_edges and tab.is_disabled("Undo")
}

test "clicking a lobe doesn't bend it" {
  tab = open_tab("/")
  click_at(tab, -263.0, -49.0)
  expect tab.is_disabled("Undo")
}

test "a joint that's dropped on its neighbor goes back, and the page says why" {
  tab = open_tab("/")
  point_at(tab, -224.0, -84.0)
  tab.pointer_down()
  point_at(tab, -155.0, -50.0)
  tab.pointer_up()
  expect tab.is_visible("That would leave a lobe under 2 m long.") and tab.is_disabled("Undo")
}

test "Escape cancels a drag" {
  tab = open_tab("/")
  point_at(tab, -266.0, -49.0)
  tab.pointer_down()
  point_at(tab, -220.0, -32.0)
  tab.press("escape")
  tab.pointer_up()
  expect plan_edges(tab) == sample_edges and tab.is_disabled("Undo")
}

test "a drag is dropped if another tab changes the tracing meanwhile" {
  (tab, other) = (open_tab("/"), open_tab("/"))
  point_at(tab, -266.0, -49.0)
  tab.pointer_down()
  point_at(tab, -220.0, -32.0)
  other.click("Mirror everything")
  tab.pointer_up()
  expect plan_edges(tab) == reading.mirrored_edges and tab.is_disabled("Undo")
}

test "clicking an edge's label selects its step, and doesn't draw" {
  tab = open_tab("/")
  click_at(tab, -112.0, -8.0)
  expect tab.is_visible("Step 4 of 12") and tab.is_disabled("Undo")
}

test "a joint that's dragged right off the plan stops at the boards" {
  tab = open_tab("/")
  point_at(tab, -250.0, 85.0)
  tab.pointer_down()
  point_at(tab, -150.0, -200.0)
  tab.pointer_up()

  // That's 147 decimeters up from center ice.
  expect joint_in(tab, 0).y == 51.0
}

// Placing with a mouse.

// Takes the waltz eight by the end of step 2, at (160, 0), and drags it by way of the boards.
fn drag_eight(tab: BrowserTab, by: Str, x: F64, y: F64) {
  tab.click(by)
  point_at(tab, 160.0, 0.0)
  tab.pointer_down()
  point_at(tab, 290.0, 160.0)
  point_at(tab, x, y)
}

test "a drag places the whole tracing as it goes, and is saved as one step when it's let go" {
  tab = open_sample("Waltz eight")
  (before, edges) = (saved_in(tab), plan_edges(tab))
  (by, to, far_end) = each(
    ("Move", Point(190.0, -20.0), Point(-13.0, -2.0)),
    ("Turn", Point(80.0, 60.0), Point(-12.8, -9.6)),
    ("Resize", Point(0.0, 120.0), Point(-12.0, 0.0)),
  )
  drag_eight(tab, by, to.x, to.y)
  expect_joint(tab, 6, far_end.x, far_end.y)
  expect saved_in(tab) == before and tab.count(css(".misplaced")) == 0
  tab.pointer_up()
  expect_joint(tab, 6, far_end.x, far_end.y)
  expect saved_in(tab) != before and plan_edges(tab) == edges
  tab.click("Undo")
  expect saved_in(tab) == before
}

test "Escape cancels a placing drag, even with the focus in a field" {
  set_time_limit(120s)
  tab = open_sample("Waltz eight")
  before = saved_in(tab)
  drag_eight(tab, each("Move", "Turn", "Resize"), 120.0, 30.0)
  if each(false, true) { tab.focus("Meters to move") }
  tab.press("escape")
  expect_joint(tab, 6, -16.0, 0.0)
  point_at(tab, 110.0, 20.0)
  tab.pointer_up()
  expect saved_in(tab) == before
}

test "a drag that doesn't fit is shown in outline, and refused when it's let go" {
  tab = open_sample("Waltz eight")
  before = saved_in(tab)
  (by, to, why) = each(
    ("Move", Point(160.0, 75.0), "step 3, that would put a joint off the ice"),
    ("Turn", Point(0.0, 160.0), "step 2, that would put a joint off the ice"),
    ("Resize", Point(0.0, 0.0), "step 1, that would leave a lobe's ends under 2 m apart"),
  )
  drag_eight(tab, by, to.x, to.y)

  // The joint that's held is under the pointer.
  under_pointer = to.times(2.0).plus(Point(630.0, 345.0))
  path = tab.attribute(css(".misplaced"), "d") else panic("a line has a path")
  joint = numbers_in(path.split('M').list()[3])
  expect Point(joint[0], joint[1]).rounded() == under_pointer
  tab.pointer_up()
  expect tab.is_visible("Nothing was changed. At {why}.")
  expect saved_in(tab) == before and tab.count(css(".misplaced")) == 0
}

test "a long tracing follows a drag in outline, and is labeled afresh when it's let go" {
  set_time_limit(120s)
  tab = reading.open_with(lengthy(41))
  tab.click("Move")
  point_at(tab, -250.0, -60.0)
  tab.pointer_down()
  point_at(tab, -240.0, 0.0)
  expect tab.attribute(css(".outline:not(.misplaced)"), "d")?.starts_with("M 150.00 345.00") == true
  expect_joint(tab, 0, -25.0, -6.0)
  tab.pointer_up()
  expect_joint(tab, 0, -24.0, 0.0)
  expect tab.count(css(".outline")) == 0
}

test "a placing drag is dropped if another tab changes the tracing meanwhile" {
  (tab, other) = (open_sample("Waltz eight"), open_tab("/"))
  drag_eight(tab, "Move", 190.0, -20.0)
  other.click("Mirror everything")
  tab.pointer_up()
  expect_joint(tab, 6, 16.0, 0.0)
}

test "while placing, open ice draws nothing, and dragging the start neither turns nor resizes" {
  tab = open_tab("/")
  tab.click(each("Turn", "Resize"))
  point_at(tab, -250.0, 85.0)
  tab.pointer_down()
  point_at(tab, 90.0, -30.0)
  expect tab.count(css(".preview, .misplaced")) == 0
  tab.pointer_up()
  click_at(tab, 90.0, -30.0)
  expect tab.is_disabled("Undo") and tab.screen().contains("To add a lobe, tick Draw.")
  tab.click(css("button", text: each("Draw", "Mohawk")))
  click_at(tab, 90.0, -30.0)
  expect tab.count(css(".plan .lobe")) == 13
}

test "a blank rink is drawn on, whichever tool was last used" {
  tab = open_tab("/")
  tab.click("Move")
  pick(tab, "New", "Blank rink")
  expect tab.is_disabled("Move")
  click_at(tab, -180.0, 0.0)
  click_at(tab, -100.0, 0.0)
  expect plan_edges(tab) == "LFO RFO"
}

// Drags an edge's label 3 m to the right.
fn drag_label(tab: BrowserTab, code: Str) {
  label = css(".plan > :is(.left_edge, .right_edge)", text: code)
  Point { x: left, y: baseline } = point_in(tab, label, "x", "y")
  tab.point_at(css(".plan"), left + 18.0, baseline - 6.0)
  tab.pointer_down()
  tab.point_at(css(".plan"), left + 78.0, baseline - 6.0)
  tab.pointer_up()
}

test "dragging a label only selects its step while drawing, but moves the tracing with Move" {
  tab = open_sample("Waltz eight")
  before = saved_in(tab)
  drag_label(tab, "LBO")
  expect tab.is_visible("Step 3 of 8") and saved_in(tab) == before
  tab.click("Move")
  drag_label(tab, "LBO")
  for joint in 0..=8 {
    was = Point.at(samples.waltz_eight().tracing.joint(joint)).times(0.1)
    expect_joint(tab, joint, was.x + 3.0, was.y)
  }

  tab.press("a")
  expect tab.is_visible("Step 9 of 9") and tab.attribute("Draw", "aria-pressed") == "true"
}

// Drawing and placing with a finger.

test "a touch that the browser takes over draws nothing, though a tap does" {
  tab = open_blank_tab()
  tab.add_touch_screen()
  tab.visit("/")
  tab.finger_down(css(".plan"), 500.0, 80.0)
  tab.cancel_touch()
  expect plan_edges(tab) == sample_edges and tab.count(css(".preview")) == 0
  tab.finger_down(css(".plan"), 500.0, 80.0)
  tab.finger_up()
  expect tab.count(css(".plan .lobe")) == 13
}

test "on a phone the rink stands upright, and a finger bends a lobe" {
  tab = open_blank_tab()
  tab.add_touch_screen()
  tab.visit("/")
  tab.resize(390, 800)
  expect not tab.overflows_horizontally(css("html")) and tab.is_visible("Right side")
  tap_at(tab, Point(247.0, 1162.0))
  tab.finger_down(css(".plan"), 247.0, 1162.0)
  for y in [1140.0, 1100.0, 1070.0] { tab.finger_move(css(".plan"), 280.0, y) }
  tab.finger_up()
  expect plan_edges(tab).starts_with("LFO RFI RBI")
}

test "on a phone, a finger moves, turns and resizes the whole tracing" {
  set_time_limit(120s)
  tab = open_on_phone(samples.waltz_eight(), 1)
  (by, far_end) = each(
    ("Move", Point(465.0, 1110.0)),
    ("Turn", Point(153.0, 886.0)),
    ("Resize", Point(345.0, 830.0)),
  )
  tab.tap(by)

  // The end of step 2 goes from (160, 0) on the rink to (80, 60).
  tab.finger_down(css(".plan"), 345.0, 310.0)
  for i in 1..=4 {
    tab.finger_move(css(".plan"), 345.0 + 30.0 * F64(i), 310.0 + 40.0 * F64(i))
  }

  tab.finger_up()
  expect joint_in(tab, 6).distance_to(far_end) < 3.0
}

test "a finger keeps hold of the tracing when the highlight that it landed on goes" {
  tab = open_on_phone(samples.waltz_eight(), 1)
  tab.tap("Move")

  // This is just beside the end of step 1, so it selects step 2.
  tab.finger_down(css(".plan"), 196.0, 398.0)
  for i in 1..=4 { tab.finger_move(css(".plan"), 196.0, 398.0 + 40.0 * F64(i)) }
  tab.finger_up()
  expect joint_in(tab, 0).y.round() == 790.0
}

// That's 150 pixels on a phone.
const swipe_up = Point { x: 0.0, y: -280.0 }

// A place on a step's lobe in the first sample, as a phone shows it.
fn on_lobe(step: Int, part: F64) -> Point {
  upright.camera.show(arc_of(samples.serpentine().tracing, step - 1).point(part))
}

fn tap_at(tab: BrowserTab, spot: Point) {
  tab.finger_down(css(".plan"), spot.x, spot.y)
  tab.finger_up()
}

test "a swipe from a lobe scrolls a phone, until its step has been tapped" {
  set_time_limit(120s)
  tab = open_phone()
  for spot in [on_lobe(7, 0.5), on_lobe(9, 0.0)] {
    expect swipe(tab, css(".plan"), spot, swipe_up)
    expect plan_edges(tab) == sample_edges and tab.is_visible("Step 1 of 12")
    expect tab.is_disabled("Undo")
  }

  tap_at(tab, on_lobe(7, 0.5))
  expect tab.is_visible("Step 7 of 12") and tab.value("Depth") == "150"
  expect tab.has_text(
    css(".hint"),
    "a finger drags only the selected step's lobe and its two joints",
  )
  expect not swipe(tab, css(".plan"), on_lobe(7, 0.5), swipe_up)
  expect tab.texts(css(".step .edge-code")) == ["RBI"]
}

test "a mouse bends a lobe that isn't selected, even on a phone" {
  tab = open_phone()
  Point { x, y } = on_lobe(7, 0.5)
  tab.point_at(css(".plan"), x, y)
  tab.pointer_down()
  tab.point_at(css(".plan"), x, y + swipe_up.y)
  tab.pointer_up()
  expect tab.is_visible("Step 7 of 12") and tab.texts(css(".step .edge-code")) == ["RBI"]
}

fn open_on_phone(sample: Sequence, step: Int) -> BrowserTab {
  tab = open_phone()
  pick(tab, "New", "Sample: {sample.title}")
  for _ in 1..step { tab.click("Next step") }
  tab
}

test "a swipe from anywhere off the selected step scrolls, and changes nothing" {
  set_time_limit(480s)
  (sample, step) = each((samples.serpentine(), 7), (samples.waltz_eight(), 2))
  tab = open_on_phone(sample, step)
  lobes = List.filled_by(
    sample.tracing.lobes.size,
    i => upright.camera.show_arc(arc_of(sample.tracing, i)),
  )
  var rng = random.new(step)

  // These are every joint and lobe, the labels beside them, and some other spots.
  spots = lobes.flat_map(lobe => lobe.points(2) + [lobe.point(0.5).moved(lobe.inward(0.5), -45.0)])
    + List.filled_by(10, _ => Point(F64(rng.between(20, 670)), F64(rng.between(20, 1240))))
  before = (saved_in(tab), tab.texts(css(".step header")))
  for spot in spots {
    // A finger reaches 18 pixels.
    if pupil.gap_between(spot, lobes[step - 1]) < 35.0 { continue }

    // Each swipe heads for the far side, to stay on the screen. A sideways one has nowhere to
    // scroll.
    across = if spot.x < 345.0 { 280.0 } else { -280.0 }
    along = if spot.y < 630.0 { 280.0 } else { -280.0 }
    expect swipe(tab, css(".plan"), spot, Point(across * 0.8 * rng.float(), along))
    _ = swipe(tab, css(".plan"), spot, Point(across, along * 0.8 * rng.float()))
    expect (saved_in(tab), tab.texts(css(".step header"))) == before
  }
}

// Three of the waltz eight's joints are on one spot, where steps 1, 4, 5 and 8 meet.
test "a finger drags the selected lobe and its two joints, and no others there" {
  set_time_limit(240s)
  (eight, step) = (samples.waltz_eight(), each(1, 4, 5, 8))
  tab = open_on_phone(eight, step)
  for part in [0.0, 0.5, 1.0] {
    spot = upright.camera.show(arc_of(eight.tracing, step - 1).point(part))
    expect not swipe(tab, css(".plan"), spot, Point(0.0, 120.0))
    dragged = json.decode<Binder>(saved_in(tab) else panic("it's saved")).current().tracing
    moved = List.filled_by(9, i => i).filter(i => dragged.joint(i) != eight.tracing.joint(i))
    if part == 0.5 {
      expect moved == [] and dragged.lobes[step - 1] != eight.tracing.lobes[step - 1]
    } else {
      expect moved == [if part == 0.0 { step - 1 } else { step }]
    }

    expect tab.is_visible("Step {step} of 8")
    tab.click("Undo")
  }
}

test "a finger's tap selects by a joint or a label, even if it slips a little" {
  tab = open_phone()
  for (spot, step) in [(on_lobe(2, 0.0), 2), (on_lobe(9, 0.0), 9), (Point(329.0, 854.0), 4)] {
    expect not swipe(tab, css(".plan"), spot, Point(if step == 2 { 0.0 } else { 16.0 }, 0.0))
    expect tab.is_visible("Step {step} of 12") and tab.is_disabled("Undo")
  }
}

test "with Move ticked, a swipe from open ice only scrolls, and a tap there gets a hint" {
  (tab, spot) = (open_phone(), upright.camera.show(Point(-150.0, 90.0)))
  hint = "Drag any lobe or joint to move the whole tracing. To add a lobe, tick Draw."
  tab.tap("Move")
  expect swipe(tab, css(".plan"), spot, swipe_up)
  expect not tab.is_visible(hint) and tab.is_disabled("Undo")
  tap_at(tab, spot)
  expect tab.is_visible(hint) and tab.is_disabled("Undo")
}

test "on a blank rink, a finger drags the start" {
  tab = open_phone()
  pick(tab, "New", "Blank rink")
  expect not swipe(tab, css(".plan"), Point(345.0, 1130.0), swipe_up)
  expect joint_in(tab, 0).y.round() == 850.0
}
