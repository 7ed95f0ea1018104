import test_tabs { BrowserTab, css }
import ./point { Point }
import ./reading { open_phone, saved_in, swipe }

with test_tabs

// `part` runs from 0 at a slider's left end to 1 at its right.
fn on_track(tab: BrowserTab, slider: Str, part: F64) -> Point {
  box = tab.bounding_box(slider)
  Point(box.width * part, box.height / 2.0)
}

// This leaves a finger room to go up or down.
fn scroll_to_middle(tab: BrowserTab, control: Str) {
  tab.hover(control)
  tab.scroll_by(control, 0.0, tab.bounding_box(control).y - 400.0)
}

test "a swipe up from a slider's track only scrolls, and a finger still drags its knob" {
  set_time_limit(120s)
  tab = open_phone()
  for (slider, was) in [("Wrist", "170"), ("Depth", "70")] {
    scroll_to_middle(tab, slider)
    expect swipe(tab, slider, on_track(tab, slider, 0.9), Point(0.0, -200.0))
    expect tab.value(slider) == was and tab.is_disabled("Undo")
  }

  tab.reload()
  expect tab.is_visible("170 mm (6.7 in)") and tab.is_visible("Depth: 70° of a circle")
  expect tab.value("Wrist") == "170"
  knob = on_track(tab, "Wrist", 50.0 / 115.0)
  expect not swipe(tab, "Wrist", knob, on_track(tab, "Wrist", 1.0).minus(knob))
  expect tab.is_visible("235 mm (9.3 in)")
}

const sliders = ["Wrist", "Depth"]

test "a swipe up or down from anywhere on any slider leaves the work, Undo and Redo as they were" {
  set_time_limit(240s)
  tab = open_phone()
  expect tab.count(css("input[type=range]")) == sliders.size
  tab.tap("Split in two")
  tab.tap("Undo")
  slider = each(sliders)
  before = (saved_in(tab), tab.value(slider))
  for part in [0.03, 0.2, 0.44, 0.7, 0.97] {
    lean = if part < 0.5 { 1.0 } else { -1.0 }
    for by in [Point(0.0, -120.0), Point(30.0 * lean, 120.0), Point(90.0 * lean, -100.0)] {
      scroll_to_middle(tab, slider)
      expect swipe(tab, slider, on_track(tab, slider, part), by)
      expect (saved_in(tab), tab.value(slider)) == before
      expect tab.is_disabled("Undo") and tab.is_enabled("Redo")
    }
  }
}

test "a swipe from any other kind of control only scrolls" {
  set_time_limit(240s)
  tab = open_phone()
  for control in [
    "Skater", "Mirror everything", "Backward", "Remove step", "Repeat", "Way to move",
    "Begin a phrase at step 4", "Counts for step 4", "Reminder for step 4",
  ] {
    scroll_to_middle(tab, control)
    expect swipe(tab, control, Point(8.0, 8.0), Point(0.0, -100.0))
    expect saved_in(tab) is none and tab.is_visible("Step 1 of 12")
  }
}

fn shown_size(tab: BrowserTab, slider: Str) -> Text {
  caption = tab.texts(css("label:has([aria-label={slider}])"))[0]
  caption.replace("°", "").words().list().first_where(word => word.to_int() is not none)
    else panic("a slider's box gives its value")
}

test "after a swipe, a slider still follows a finger, a tap, a mouse and the keys" {
  set_time_limit(240s)
  tab = open_phone()
  (slider, was, least, most) = each(("Wrist", "170", "120", "235"), ("Depth", "70", "30", "240"))
  (left, middle, right) =
    (on_track(tab, slider, 0.01), on_track(tab, slider, 0.5), on_track(tab, slider, 0.99))
  expect swipe(tab, slider, right, Point(0.0, -100.0))
  tab.press_in(slider, "home")
  expect shown_size(tab, slider) == least

  // A drag shows as it goes, even if it then wanders downward.
  scroll_to_middle(tab, slider)
  tab.finger_down(slider, left.x, left.y)
  tab.finger_move(slider, middle.x, middle.y)
  tab.finger_move(slider, right.x, right.y + 200.0)
  expect shown_size(tab, slider) == most
  tab.finger_up()
  expect not swipe(tab, slider, left, Point(0.0, 0.0)) and shown_size(tab, slider) == least

  tab.point_at(slider, middle.x, middle.y)
  tab.pointer_down()
  expect shown_size(tab, slider) != least
  tab.point_at(slider, right.x, right.y + 200.0)
  tab.pointer_up()
  expect shown_size(tab, slider) == most and tab.value(slider) == most
  tab.click("Undo")
  expect tab.value(slider) == was and tab.is_disabled("Undo")
}
