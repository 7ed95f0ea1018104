import test_tabs { BrowserTab, css, open_tab }
import ./helpers { lengthy, straight }
import ./reading { expect_joint, joint_in, open_sample, open_with, pick, plan_edges, saved_in }
import ./rink { Spot }

with test_tabs

fn move(tab: BrowserTab, meters: Str, toward: Str) {
  tab.type("Meters to move", meters)
  tab.type("Way to move", toward)
  tab.click("Move it")
}

fn turn(tab: BrowserTab, degrees: Str) {
  tab.type("Degrees to turn", degrees)
  tab.press("enter")
}

fn resize(tab: BrowserTab, percent: Str) {
  tab.type("Percent of its present size", percent)
  tab.press("enter")
}

test "the waltz eight can only be turned across the rink once it's smaller" {
  set_time_limit(120s)
  tab = open_sample("Waltz eight")
  before = saved_in(tab)
  turn(tab, "90")
  expect tab.is_visible("Nothing was changed. At step 2, that would put a joint off the ice.")
  expect saved_in(tab) == before
  resize(tab, "75")
  degrees = each(90, 1)
  for _ in 0..90 / degrees { turn(tab, "{degrees}") }
  expect_joint(tab, 1, 5.18, 9.0)
  expect_joint(tab, 2, 0.0, 12.0)
}

test "swing rolls can't be made tiny or moved off the ice, but may bulge into the boards" {
  tab = open_sample("Swing rolls")
  (before, edges) = (saved_in(tab), plan_edges(tab))
  resize(tab, "20")
  expect tab.is_visible(
    "Nothing was changed. At step 1, that would leave a lobe's ends under 2 m apart."
  )
  move(tab, "5", "right")
  expect tab.is_visible("Nothing was changed. At step 6, that would put a joint off the ice.")
  expect saved_in(tab) == before
  move(tab, "12", "up")
  expect_joint(tab, 0, -25.5, -12.0)
  expect plan_edges(tab) == edges
  expect tab.texts(css(".checks li"))[1..]
    == [1, 3, 5].map(step => "Step {step}: This lobe runs into the boards.")
}

test "each placing is one step to undo, and goes the way that it says with the mirror on" {
  tab = open_sample("Swing rolls")
  tab.click("Mirror everything")
  move(tab, "1,5", "left")
  tab.type("Way to turn", "counterclockwise")
  turn(tab, "10")
  expect_joint(tab, 6, -26.23, 8.86)
  tab.click("Undo")
  expect_joint(tab, 6, -27.0, 0.0)
  tab.click("Undo")
  expect_joint(tab, 6, -25.5, 0.0)
}

test "a negative distance or angle goes the other way" {
  tab = open_sample("Waltz eight")
  move(tab, "-2", "up")
  expect_joint(tab, 0, 0.0, 2.0)
  turn(tab, "-10")
  expect_joint(tab, 2, 15.76, -0.78)
}

test "where the rink stands upright, a move goes the way that it says on the screen" {
  tab = open_sample("Waltz eight")
  tab.resize(390, 800)
  move(tab, "0.1", "right")
  move(tab, "2", "down")
  expect joint_in(tab, 0).rounded() == Point(347.0, 670.0)
}

// One lobe of 2 m, which ends at (-23, 0).
fn open_short_lobe() -> BrowserTab {
  open_with(straight([(:step, "LFO")]).with_joint(1, Spot { x: -230, y: 0 }) else panic("it fits"))
}

test "a placing that's too slight to see still counts, and is a step to undo" {
  tab = open_short_lobe()
  tab.type("Skater", "Mina")
  resize(tab, "102")
  tab.click("Undo")
  expect tab.value("Skater") == "Mina"
  for percent in ["102", "1", "1000"] { resize(tab, percent) }
  expect_joint(tab, 1, -4.6, 0.0)
}

test "after anything but a placing, the next one starts from the tracing as it's shown" {
  set_time_limit(120s)
  tab = open_short_lobe()
  resize(tab, "102")
  match each(0..5) {
    0 => tab.type("Skater", "Mina")
    1 => for button in ["Undo", "Redo"] { tab.click(button) }
    2 => tab.reload()
    3 => pick(tab, "My sequences", "Untitled")
    else => open_tab("/").type("Skater", "Mina")
  }

  resize(tab, "1000")
  expect_joint(tab, 1, -5.0, 0.0)
}

test "two tabs that place by turns each build on the other's work" {
  (tab, other) = (open_sample("Waltz eight"), open_tab("/"))
  move(tab, "1", "right")
  other.type("Reminder for step 1", "push")
  move(other, "2", "down")
  move(tab, "1", "right")
  expect_joint(other, 0, 2.0, 2.0)
  expect other.value("Reminder for step 1") == "push"
}

test "an amount that makes no sense, or does nothing, is refused" {
  tab = open_tab("/")
  (field, entries, why) = each(
    ("Meters to move", ["", "0.25", "far"], "Give meters to one decimal place"),
    ("Degrees to turn", ["", "1.5", "NaN"], "Give a whole number of degrees"),
    ("Percent of its present size", ["0", "-50", "99.5"], "Give a whole percent"),
    ("Meters to move", ["0", "0.0", "-0"], "just as it is"),
    ("Degrees to turn", ["0", "360", "-720"], "just as it is"),
    ("Percent of its present size", ["100", "+100", " 100 "], "just as it is"),
  )
  for entry in entries {
    expect not tab.screen().contains(why)
    tab.type(field, entry)
    tab.press("enter")
    expect tab.screen().contains(why) and tab.is_disabled("Undo") and saved_in(tab) is none
    test_tabs.wait(1m)
  }
}

test "there's nothing to place on a blank rink" {
  tab = open_with(straight([]))
  expect ["Move it", "Turn it", "Resize it"].all(button => tab.is_disabled(button))
}

test "a sequence that's already over 200 steps can be placed, but not repeated" {
  set_time_limit(240s)
  tab = open_with(lengthy(205))
  tab.click("Move it")
  expect_joint(tab, 0, -24.0, -6.0)
  tab.click("Repeat")
  expect tab.is_visible(
    "Nothing was added. A sequence can have at most 200 steps. No copies would fit."
  )
  expect tab.is_visible("Step 1 of 205")
}
