import json
import random
import test_tabs { BrowserTab, css, open_blank_tab }
import ./binder { Binder }
import ./helpers { chained, flowing, straight }
import ./pupil
import ./reading { joint_in, open_phone, open_with, plan_edges, sample_edges, saved_in, swipe }
import ./rink { Spot }
import ./samples
import ./sequence { Sequence }
import ./tracing { Lobe }

test "on a phone the rink stands upright, and a finger bends a lobe" with test_tabs {
  tab = open_blank_tab()
  tab.add_touch_screen()
  tab.visit("/")
  tab.resize(390, 800)
  expect not tab.overflows_horizontally(css("html")) and tab.is_visible("Right side")
  tap_at(tab, Point(247.0, 1162.0))
  tab.finger_down(css(".plan"), 247.0, 1162.0)
  for y in [1140.0, 1100.0, 1070.0] { tab.finger_move(css(".plan"), 280.0, y) }
  tab.finger_up()
  expect plan_edges(tab).starts_with("LFO RFI RBI")
}

test "on a phone, a finger moves, turns and resizes the whole tracing" with test_tabs {
  set_time_limit(120s)
  tab = open_blank_tab()
  tab.add_touch_screen()
  tab.visit("/")
  tab.resize(390, 800)
  reading.pick(tab, "New", "Sample: Waltz eight")
  (by, far_end) = each(
    ("Move", Point(465.0, 1110.0)),
    ("Turn", Point(153.0, 886.0)),
    ("Resize", Point(345.0, 830.0)),
  )
  tab.tap(by)

  // The end of step 2 goes from (160, 0) on the rink to (80, 60).
  tab.finger_down(css(".plan"), 345.0, 310.0)
  for i in 1..=4 {
    tab.finger_move(css(".plan"), 345.0 + 30.0 * F64(i), 310.0 + 40.0 * F64(i))
  }

  tab.finger_up()
  expect joint_in(tab, 6).distance_to(far_end) < 3.0
}

test "a finger keeps hold of the tracing when the highlight that it landed on goes" with test_tabs {
  tab = open_blank_tab()
  tab.add_touch_screen()
  tab.visit("/")
  tab.resize(390, 800)
  reading.pick(tab, "New", "Sample: Waltz eight")
  tab.tap("Move")

  // This is just beside the end of step 1, so it selects step 2.
  tab.finger_down(css(".plan"), 196.0, 398.0)
  for i in 1..=4 { tab.finger_move(css(".plan"), 196.0, 398.0 + 40.0 * F64(i)) }
  tab.finger_up()
  expect joint_in(tab, 0).y.round() == 790.0
}

// That's 150 pixels on a phone.
const swipe_up = Point { x: 0.0, y: -280.0 }

// A place on a step's lobe in the first sample, as a phone shows it.
fn on_lobe(step: Int, part: F64) -> Point {
  upright.camera.show(arc_of(samples.serpentine().tracing, step - 1).point(part))
}

fn tap_at(tab: BrowserTab, spot: Point) {
  tab.finger_down(css(".plan"), spot.x, spot.y)
  tab.finger_up()
}

test "a swipe from a lobe scrolls a phone, until its step has been tapped" with test_tabs {
  set_time_limit(120s)
  tab = open_phone()
  for spot in [on_lobe(7, 0.5), on_lobe(9, 0.0)] {
    expect swipe(tab, css(".plan"), spot, swipe_up)
    expect plan_edges(tab) == sample_edges and tab.is_visible("Step 1 of 12")
    expect tab.is_disabled("Undo")
  }

  tap_at(tab, on_lobe(7, 0.5))
  expect tab.is_visible("Step 7 of 12") and tab.value("Depth") == "150"
  expect tab.has_text(
    css(".hint"),
    "a finger drags only the selected step's lobe and its two joints",
  )
  expect not swipe(tab, css(".plan"), on_lobe(7, 0.5), swipe_up)
  expect tab.texts(css(".step .edge-code")) == ["RBI"]
}

test "a mouse bends a lobe that isn't selected, even on a phone" with test_tabs {
  tab = open_phone()
  Point { x, y } = on_lobe(7, 0.5)
  tab.point_at(css(".plan"), x, y)
  tab.pointer_down()
  tab.point_at(css(".plan"), x, y + swipe_up.y)
  tab.pointer_up()
  expect tab.is_visible("Step 7 of 12") and tab.texts(css(".step .edge-code")) == ["RBI"]
}

fn open_on_phone(sample: Sequence, step: Int) -> BrowserTab {
  tab = open_phone()
  reading.pick(tab, "New", "Sample: {sample.title}")
  for _ in 1..step { tab.click("Next step") }
  tab
}

test "a swipe from anywhere off the selected step scrolls, and changes nothing" with test_tabs {
  set_time_limit(480s)
  (sample, step) = each((samples.serpentine(), 7), (samples.waltz_eight(), 2))
  tab = open_on_phone(sample, step)
  lobes = List.filled_by(
    sample.tracing.lobes.size,
    i => upright.camera.show_arc(arc_of(sample.tracing, i)),
  )
  var rng = random.new(step)

  // These are every joint and lobe, the labels beside them, and some other spots.
  spots = lobes.flat_map(lobe => lobe.points(2) + [lobe.point(0.5).moved(lobe.inward(0.5), -45.0)])
    + List.filled_by(10, _ => Point(F64(rng.between(20, 670)), F64(rng.between(20, 1240))))
  before = (saved_in(tab), tab.texts(css(".step header")))
  for spot in spots {
    // A finger reaches 18 pixels.
    if pupil.gap_between(spot, lobes[step - 1]) < 35.0 { continue }

    // Each swipe heads for the far side, to stay on the screen. A sideways one has nowhere to
    // scroll.
    across = if spot.x < 345.0 { 280.0 } else { -280.0 }
    along = if spot.y < 630.0 { 280.0 } else { -280.0 }
    expect swipe(tab, css(".plan"), spot, Point(across * 0.8 * rng.float(), along))
    _ = swipe(tab, css(".plan"), spot, Point(across, along * 0.8 * rng.float()))
    expect (saved_in(tab), tab.texts(css(".step header"))) == before
  }
}

// Three of the waltz eight's joints are on one spot, where steps 1, 4, 5 and 8 meet.
test "a finger drags the selected lobe and its two joints, and no others there" with test_tabs {
  set_time_limit(240s)
  (eight, step) = (samples.waltz_eight(), each(1, 4, 5, 8))
  tab = open_on_phone(eight, step)
  for part in [0.0, 0.5, 1.0] {
    spot = upright.camera.show(arc_of(eight.tracing, step - 1).point(part))
    expect not swipe(tab, css(".plan"), spot, Point(0.0, 120.0))
    dragged = json.decode<Binder>(saved_in(tab) else panic("it's saved")).current().tracing
    moved = List.filled_by(9, i => i).filter(i => dragged.joint(i) != eight.tracing.joint(i))
    if part == 0.5 {
      expect moved == [] and dragged.lobes[step - 1] != eight.tracing.lobes[step - 1]
    } else {
      expect moved == [if part == 0.0 { step - 1 } else { step }]
    }

    expect tab.is_visible("Step {step} of 8")
    tab.click("Undo")
  }
}

test "a finger's tap selects by a joint or a label, even if it slips a little" with test_tabs {
  tab = open_phone()
  for (spot, step) in [(on_lobe(2, 0.0), 2), (on_lobe(9, 0.0), 9), (Point(329.0, 854.0), 4)] {
    expect not swipe(tab, css(".plan"), spot, Point(if step == 2 { 0.0 } else { 16.0 }, 0.0))
    expect tab.is_visible("Step {step} of 12") and tab.is_disabled("Undo")
  }
}

test "with Move ticked, a swipe from open ice only scrolls, and a tap there gets a hint"
    with test_tabs {
  (tab, spot) = (open_phone(), upright.camera.show(Point(-150.0, 90.0)))
  hint = "Drag any lobe or joint to move the whole tracing. To add a lobe, tick Draw."
  tab.tap("Move")
  expect swipe(tab, css(".plan"), spot, swipe_up)
  expect not tab.is_visible(hint) and tab.is_disabled("Undo")
  tap_at(tab, spot)
  expect tab.is_visible(hint) and tab.is_disabled("Undo")
}

test "on a blank rink, a finger drags the start" with test_tabs {
  tab = open_phone()
  reading.pick(tab, "New", "Blank rink")
  expect not swipe(tab, css(".plan"), Point(345.0, 1130.0), swipe_up)
  expect joint_in(tab, 0).y.round() == 850.0
}

test "turns that are skated just in front of the judges are named off their table" with test_tabs {
  steps = straight([(:step, "LFO"), (:three, "LBI"), (:rocker, "LFO"), (:mohawk, "RBO")])
  lobes =
    steps.lobes.map(lobe => Lobe { ..lobe, end: Spot { x: lobe.end.x + 150, y: 144 }, sweep: 30 })
  tab = open_with(chained(Spot { x: -100, y: 144 }, lobes))
  tab.resize(each(1300, 390), 800)
  bench = tab.bounding_box(css(".plan .judges"))
  names = tab.bounding_boxes(css(".plan > :is(.turn, .broken_turn)"))
  expect names.size == 3 and names.count(name => name.overlaps(bench)) == 0
}

// Points every two units across a rectangle.
fn patch(middle: Point, width: Int, height: Int) -> List<Point> {
  var points = List<Point>()
  for x in -width / 2..=width / 2 by 2 {
    for y in -height / 2..=height / 2 by 2 { points.push(middle.plus(Point(F64(x), F64(y)))) }
  }

  points
}

test "on any plan, every label is clear of the black table, flags and starting dot" (
  seed: u32,
  judges: rink.Judges,
  is_on_phone: Bool,
) {
  (drawn, bare) = (flowing(seed, 24), if is_on_phone { upright } else { lengthwise })
  bench = patch(Point(0.0, if judges == :top { -160.0 } else { 160.0 }), 220, 12)
  black = bench.map(spot => bare.camera.show(spot))
    + flags_of(drawn, bare.camera).flat_map(flag => patch(flag, 24, 24))
    + patch(bare.camera.show(Point.at(drawn.start)), 16, 16)
  notes: List<Text> = List.filled(drawn.lobes.size, "step 10")
  for label in figure.draw(drawn, 0, notes, furnished(bare, drawn, judges)).labels {
    expect not black.any(spot => label.frame.covers(spot))
  }
}
