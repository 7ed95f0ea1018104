import test_tabs { BrowserTab, css, in_row }
import ./reading { expect_joint, on_panel, open_sample, pick, plan_edges, saved_in }

with test_tabs

fn repeat(tab: BrowserTab, copies: Str, on: Str) {
  tab.type("Copies", copies)
  tab.click(on)
  tab.click("Repeat")
}

fn turns_in(tab: BrowserTab) -> List<Text> { tab.texts(css(".turn-name")) }

fn listed_in(tab: BrowserTab) -> List<Text> { tab.texts(css(".rewordings .place")) }

test "one circle, repeated on alternate feet, makes a waltz eight, and is one step to undo" {
  tab = open_sample("Waltz eight", steps: 4)
  repeat(tab, "1", "Alternate feet")
  expect plan_edges(tab) == "RFO RBI LBO RFO LFO LBI RBO LFO"
  expect [5, 6, 7, 8].map(step => tab.value("Counts for step {step}")) == ["3", "3", "6", "6"]
  expect tab.is_checked("Begin a phrase at step 5")
  expect tab.value("Name of phrase 2") == "First circle"
  expect tab.is_visible("Added 1 copy, joined by a step.")
  expect_joint(tab, 6, -16.0, 0.0)
  expect_joint(tab, 8, 0.0, 0.0)
  tab.click("Undo")
  expect plan_edges(tab) == "RFO RBI LBO RFO"
}

test "a sixth copy of a swing roll is refused, and five reach the end of the rink" {
  tab = open_sample("Swing rolls", steps: 1)
  before = saved_in(tab)
  repeat(tab, "6", "Alternate feet")
  expect tab.is_visible(
    "Nothing was added. That would put a joint off the ice. Only 5 copies would fit."
  )
  expect plan_edges(tab) == "RFO" and saved_in(tab) == before
  repeat(tab, "5", "Alternate feet")
  expect plan_edges(tab) == "RFO LFO RFO LFO RFO LFO"
  expect_joint(tab, 6, 25.5, 0.0)
}

test "a copy is entered by its original's turn, or else by the first that joins" {
  tab = open_sample("Swing rolls", steps: 2)
  tab.click("Begin a phrase at step 2")
  repeat(tab, "2", "Alternate feet")
  expect plan_edges(tab) == "RFO LFO RFO LFO" and tab.is_visible("Added 2 copies.")
  expect turns_in(tab)[2..] == ["Cross roll", "Cross roll"]
  expect_joint(tab, 4, 8.5, 0.0)
  tab.click("Undo")
  repeat(tab, "1", "Same feet")
  expect plan_edges(tab) == "RFO LFO LFO" and turns_in(tab)[2] == "Loop"
  expect tab.is_visible("Added 1 copy, joined by a loop.")
}

test "an earlier phrase is copied to the end, and both of the turns that were chosen are named" {
  tab = open_sample("Waltz eight")
  repeat(tab, "3", "Same feet")
  expect [8, 12, 16].map(index => turns_in(tab)[index]) == ["Step", "Loop", "Loop"]
  expect tab.is_visible("Added 3 copies. The first is joined by a step, and the rest by a loop.")
}

test "a mirror image's words are swapped and listed, until the switch swaps them back" {
  tab = open_sample("Serpentine steps", steps: 3)
  repeat(tab, "1", "Alternate feet")
  expect plan_edges(tab) == "LFO RFO RBI RFO LFO LBI" and turns_in(tab)[3] == "Three turn"
  expect_joint(tab, 6, -5.47, 8.55)
  expect tab.value("Reminder for step 4") == "right arm leads"
  expect listed_in(tab) == ["Step 4: reminder"]
  tab.click("Mirror everything")
  expect tab.value("Reminder for step 4") == "left arm leads"
  expect listed_in(tab) == ["Step 1: reminder"]
}

test "with the mirror on, a copy takes its original's tick, and is then edited by itself" {
  tab = open_sample("Serpentine steps", steps: 3)
  tab.click("Mirror everything")
  tab.click("Keep as typed")
  repeat(tab, "1", "Alternate feet")
  expect_joint(tab, 6, 5.47, 8.55)
  expect tab.is_checked(in_row("Step 4", "Keep as typed"))
  expect tab.value("Reminder for step 4") == "left arm leads"
  tab.type("Reminder for step 4", "rise")
  expect tab.value("Reminder for step 1") == "left arm leads"
}

test "a phrase is copied with the panel that it runs on to, and with its marked turn" {
  tab = open_sample("Waltz eight")
  tab.click("Begin a phrase at step 5")
  tab.focus("Reminder for step 2")
  tab.type("Turn into this step", "rocker")
  tab.focus("Reminder for step 7")
  expect tab.is_visible("Repeat steps 1 to 8")
  repeat(tab, "1", "Same feet")
  marked = turns_in(tab).map(name => name.starts_with("✗"))
  expect marked == List.filled_by(16, i => i + 1 is 2 | 10)
  for at, steps in [5, 3, 5, 3] {
    words = tab.texts(on_panel(at + 1, "text"))
    expect tab.count(on_panel(at + 1, ".lobe")) == steps
    expect words.has("First circle") and words.has("continued") == (steps == 3)
  }
}

test "the whole sequence is repeated up to 200 steps, and no further" {
  set_time_limit(240s)
  tab = open_sample("Waltz eight")
  tab.click("Whole sequence")
  repeat(tab, "25", "Same feet")
  expect tab.is_visible(
    "Nothing was added. A sequence can have at most 200 steps. Only 24 copies would fit."
  )
  repeat(tab, "24", "Same feet")
  expect tab.is_visible("Step 1 of 200") and tab.count(css(".steps input:checked")) == 50
  expect tab.is_visible("✓ Every turn joins its neighbors.")
  expect_joint(tab, 194, 15.97, -0.98)
}

test "a number of copies that makes no sense is refused" {
  tab = open_sample("Waltz eight")
  before = saved_in(tab)
  tab.type("Copies", each("0", "-1", "1.5", "", "two"))
  tab.press("enter")
  expect tab.is_visible("Nothing was added. Give a whole number of copies, from 1 up.")
  expect saved_in(tab) == before
}

test "there's nothing to repeat on a blank rink" {
  tab = open_sample("Waltz eight")
  pick(tab, "New", "Blank rink")
  expect ["Repeat", "Copies", "Whole sequence"].all(control => tab.is_disabled(control))
}
