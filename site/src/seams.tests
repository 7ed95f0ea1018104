import random
import test_tabs { BrowserTab, css, open_tab }
import ./helpers { straight }
import ./reading { edges_in, nth_panel, on_panel, open_sample }
import ./turns { Turn }

fn lines_between(before: Str, turn: Turn, after: Str) -> List<Text> {
  drawn = straight([(:step, before), (turn, after)])
  lines = [next_line(drawn, 1), from_line(drawn, 1)].filter_map(line => line)
  expect lines.all(line => (line.role == :broken_seam) == line.text.contains("✗"))
  lines.map(line => line.text)
}

test "each line gives the turn's short name, and the edge on its far side" {
  expect lines_between("RBI", :choctaw, "LFO") == ["next: choctaw to LFO", "from RBI by choctaw"]
  expect lines_between("LFO", :cross_roll, "RFO") == ["next: x-roll to RFO", "from LFO by x-roll"]
}

test "a plain step goes without saying" {
  expect lines_between("RFO", :step, "LFO") == ["next: LFO", "from RFO"]
}

test "a turn that can't join is named and marked, even if it's a plain step" {
  expect lines_between("RBI", :three, "LFO") == ["next: ✗ three to LFO", "from RBI by ✗ three"]
  expect lines_between("RFO", :step, "RFI") == ["next: ✗ step to RFI", "from RFO by ✗ step"]
}

test "nothing comes before the first step, whatever its turn, or after the last" {
  drawn = straight([(:rocker, "LFO")])
  expect from_line(drawn, 0) is none and next_line(drawn, 1) is none
}

// The lines on each panel of the strip, with the foot's first. The cover is panel 0.
fn lines_in(tab: BrowserTab) -> List<Text> {
  var panels = List<List<Text>>()
  for text in tab.texts(css(".panel :is(.note, .seam, .broken_seam)")) {
    if text is "SEQUENCE" | "LESSON NOTES" or text.starts_with("No.") { panels.push([]) }
    if text.starts_with("from ") or text.starts_with("next: ") {
      panels[panels.size - 1].push(text)
    }
  }

  panels.map(lines => lines.sorted().join(" / "))
}

const serpentine_lines: List<Text> = [
  "",
  "next: choctaw to LFO",
  "from RBI by choctaw / next: change to RBO",
  "from RBI by change / next: choctaw to RFI",
  "from LBO by choctaw",
]

test "the sample's turns between panels are named on both, and only drawn as symbols"
    with test_tabs {
  tab = open_tab("/")
  expect lines_in(tab) == serpentine_lines
  expect tab.texts(on_panel(2, ".turn")) == ["rocker", "cross"]
  expect tab.count(on_panel(2, `.mark:not([d=""])`)) == 3
  expect tab.texts(css(".checks li")) == ["✓ Every turn joins its neighbors."]

  // The rink still labels them.
  expect tab.texts(css(".plan .turn")).count(name => name == "choctaw") == 2
}

test "the lines are mirrored, on the strip and on the enlarged panel" with test_tabs {
  tab = open_tab("/")
  tab.click("Mirror everything")
  expect lines_in(tab)[2] == "from LBI by choctaw / next: change to LBO"
  tab.focus("Reminder for step 4")
  expect tab.texts(css(".close-up .seam")) == ["next: change to LBO", "from LBI by choctaw"]
  tab.click("Mirror everything")
  expect lines_in(tab) == serpentine_lines
}

test "a panel that a phrase runs on to has the lines too" with test_tabs {
  set_time_limit(120s)
  tab = open_sample("Waltz eight")
  expect lines_in(tab) == ["", "next: LFO", "from RFO"]
  tab.click("Begin a phrase at step 5")
  expect lines_in(tab) == ["", "next: three to LBI", "from LFO by three"]
  words = tab.texts(on_panel(2, "text"))
  expect words.has("First circle") and words.has("continued")
}

test "changing the turn between two panels changes both, and so does Undo" with test_tabs {
  set_time_limit(120s)
  tab = open_tab("/")
  tab.click("Begin a phrase at step 5")
  expect edges_in(tab, nth_panel(2)) == "LFO"
  with_rocker = lines_in(tab)
  expect with_rocker[2..4]
    == ["from RBI by choctaw / next: rocker to LBO", "from LFO by rocker / next: change to RBO"]
  tab.focus("Reminder for step 5")
  tab.type("Turn into this step", "Counter")
  expect lines_in(tab)[2..4]
    == ["from RBI by choctaw / next: counter to LBO", "from LFO by counter / next: change to RBO"]
  tab.click("Undo")
  expect lines_in(tab) == with_rocker
}

test "the lines carry on from one piece of the strip to the next, but not to the notes"
    with test_tabs {
  set_time_limit(120s)
  tab = open_tab("/")
  tab.click("Begin a phrase at step 6")
  expect lines_in(tab)[3..] == [
    "from LBO by cross / next: change to RBO",
    "from RBI by change / next: choctaw to RFI",
    "from LBO by choctaw",
    "",
  ]
  expect tab.texts(css(".sheet:last-of-type .seam")) == ["from LBO by choctaw"]
  expect tab.has_text(css(".sheet:last-of-type .panel:last-of-type"), "LESSON NOTES")
}

test "a lone panel has neither line, until it's repeated" with test_tabs {
  set_time_limit(120s)
  tab = open_sample("Swing rolls", steps: 1)
  expect lines_in(tab) == ["", "", ""]
  tab.type("Copies", "2")
  tab.click("Alternate feet")
  tab.click("Repeat")
  expect lines_in(tab) == ["", "next: LFO", "from RFO / next: RFO", "from LFO", ""]
}

test "the fullest panel is printed with both lines, and they touch nothing" with test_tabs {
  set_time_limit(120s)
  tab = open_tab("/")
  for step in [4, 7, 10] { tab.click("Begin a phrase at step {step}") }
  for step in 6..=10 { tab.type("Reminder for step {step}", "bend") }
  expect [1, 2, 3].map(number => tab.count(on_panel(number, ".lobe"))) == [5, 5, 2]
  expect lines_in(tab)[2] == "from LBO by cross / next: twizzle to RFI"
  expect tab.texts(on_panel(2, ".note")).has("continued")
  expect tab.texts(on_panel(2, ".plain")).count(line => line.ends_with(" bend")) == 5

  tab.set_printing(true)
  lines = tab.bounding_boxes(on_panel(2, ".seam"))
  continued = tab.bounding_boxes(on_panel(2, ".note"))[1]
  others = tab.bounding_boxes(on_panel(2, ":is(text:not(.seam), .ink path, .way-in)"))
  expect lines.size == 2 and lines.all(line => line.height > continued.height - 0.01)
  expect not lines.any(line => others.any(other => other.overlaps(line)))
}

// What the list of steps says that the lines should be, for the cover and each phrase's panel.
fn lines_by_the_list(tab: BrowserTab) -> List<Text> {
  (edges, names) = (tab.texts(css(".steps .edge-code")), tab.texts(css(".steps .turn-name")))
  var panels: List<List<Text>> = [[], []]
  for step in tab.texts(css(".opens-panel .step-number"))[1..] {
    index = (step.to_int() else panic("a step has a number")) - 1
    turn = Turn.all.first_where(it => names[index].ends_with(it.label)) else panic("no such turn")
    name = names[index].replace(turn.label, turn.short)
    (into, by) = if name == "step" { ("", "") } else { ("{name} to ", " by {name}") }
    panels[panels.size - 1].push("next: {into}{edges[index]}")
    panels.push(["from {edges[index - 1]}{by}"])
  }

  panels.map(lines => lines.join(" / "))
}

test "after any edits, mirrored or not, the lines agree with the list of steps" with test_tabs {
  set_time_limit(240s)
  tab = open_tab("/")
  var rng = random.new(each(0..4))
  for _ in 0..20 {
    step = rng.between(2, tab.count(css(".steps .edge-code")))
    tab.focus("Reminder for step {step}")
    match rng.below(6) {
      0 => tab.click("Mirror everything")
      1 => tab.click("Begin a phrase at step {step}")
      2 => tab.type("Turn into this step", Turn.all[rng.below(Turn.all.size)].label)
      3 => tab.click(["Left", "Right", "Forward", "Backward", "Clockwise"][rng.below(5)])
      4 => tab.click(["Split in two", "Remove step"][rng.below(2)])
      else => if not tab.is_disabled("Undo") { tab.click("Undo") }
    }

    wanted = lines_by_the_list(tab)
    expect lines_in(tab) == if wanted.size % 2 == 0 { wanted + [""] } else { wanted }
  }
}
