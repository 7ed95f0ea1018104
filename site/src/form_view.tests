import test_tabs { BrowserTab, css }
import ./point { Point }
import ./reading { open_phone, saved_in, swipe }

with test_tabs

// `part` runs from 0 at a slider's left end to 1 at its right.
fn on_track(tab: BrowserTab, slider: Str, part: F64) -> Point {
  box = tab.bounding_box(slider)
  Point(box.width * part, box.height / 2.0)
}

test "a swipe up from a slider's track only scrolls, and a finger still drags its knob" {
  set_time_limit(120s)
  tab = open_phone()
  for (slider, was) in [("Wrist", "170"), ("Depth", "70")] {
    expect swipe(tab, slider, on_track(tab, slider, 0.9), Point(0.0, -200.0))
    expect tab.value(slider) == was and tab.is_disabled("Undo")
  }

  tab.reload()
  expect tab.is_visible("170 mm (6.7 in)") and tab.is_visible("Depth: 70° of a circle")
  knob = on_track(tab, "Wrist", 50.0 / 115.0)
  expect not swipe(tab, "Wrist", knob, on_track(tab, "Wrist", 1.0).minus(knob))
  expect tab.is_visible("235 mm (9.3 in)")
}
