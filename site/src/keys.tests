import test_tabs { BrowserTab, css, open_tab }
import ./helpers { straight }
import ./reading { expect_joint, joint_in, open_with, pick, plan_edges, sample_edges }
import ./tracing

with test_tabs

test "a sequence can be drawn, trimmed and undone by keys" {
  tab = open_tab("/")
  tab.click("New")
  tab.click("Blank rink")
  tab.press("a")
  tab.click("Three turn")
  tab.press("a")
  tab.press("a")
  expect plan_edges(tab) == "LFO LBI LFO"
  tab.press("p")
  tab.press("delete")
  expect plan_edges(tab) == "LFO LFO"
  tab.press("ctrl+z")
  expect plan_edges(tab) == "LFO LBI LFO"
}

test "the arrows move the end of the selected lobe by half a meter" {
  tab = open_tab("/")
  tab.press("shift+right")
  tab.press("shift+up")

  // That's from (-257, 5) to (-252, 0), at two units to the decimeter from (630, 345).
  expect tab.attribute(css(".highlight"), "d")?.ends_with("126.00 345.00") == true
}

test "a run of arrows at one joint is one step to undo" {
  tab = open_tab("/")
  for key in ["shift+right", "shift+right", "shift+right", "n", "shift+up"] { tab.press(key) }
  expect_joint(tab, 1, -24.2, 0.5)
  expect_joint(tab, 2, -22.4, -8.9)
  tab.click("Undo")
  expect_joint(tab, 1, -24.2, 0.5)
  expect_joint(tab, 2, -22.4, -8.4)
  tab.click("Undo")
  expect_joint(tab, 1, -25.7, 0.5)
  expect tab.is_disabled("Undo")
}

test "typing in a field doesn't draw" {
  tab = open_tab("/")
  tab.press_in("Skater", each("a", "delete"))
  expect plan_edges(tab) == sample_edges
}

test "where the rink stands upright, the right arrow still moves a lobe's end to the right" {
  tab = open_tab("/")
  tab.resize(500, 800)
  tab.press("shift+right")

  // It was at (355, 1144).
  expect tab.attribute(css(".highlight"), "d")?.ends_with("365.00 1144.00") == true
}

// Where each joint is on the screen, from the start on.
fn joints_in(tab: BrowserTab) -> List<Point> {
  List.filled_by(tab.count(css(".joint")), i => joint_in(tab, i).rounded())
}

// Presses each arrow with these keys held, in a wide window and a narrow one.
fn expect_arrows_to_move(joint: Int, held: Str, drawn: tracing.Tracing) {
  tab = open_with(drawn)
  tab.resize(each(1300, 500), 800)
  for (arrow, x, y) in [
    ("left", -10.0, 0.0), ("up", 0.0, -10.0), ("right", 10.0, 0.0), ("down", 0.0, 10.0),
  ] {
    var wanted = joints_in(tab)
    wanted[joint] = wanted[joint].plus(Point(x, y))
    tab.press("{held}+{arrow}")
    expect joints_in(tab) == wanted
  }
}

test "each arrow moves just the selected lobe's end, the way that it points on the screen" {
  expect_arrows_to_move(1, "shift", straight([(:step, "LFO"), (:three, "LBI")]))
}

test "with Alt, each arrow moves just the start, even on a blank rink" {
  expect_arrows_to_move(0, "alt+shift", each(straight([]), straight([(:step, "LFO")])))
}

test "Delete in the list of sequences doesn't take a step off the rink" {
  tab = open_tab("/")
  tab.click("My sequences")
  tab.press("delete")
  expect plan_edges(tab) == sample_edges
}

test "while any menu or dialog is open, every shortcut leaves the tracing as it is" {
  set_time_limit(120s)
  tab = open_with(straight([(:step, "LFO"), (:three, "RFO")]))
  tab.press("a")
  before = joints_in(tab)
  tab.click(each("New", "My sequences", "Keys", "Print"))
  for command in commands {
    if command.keys != "escape" { tab.press(command.keys.replace("mod", "ctrl")) }
    expect joints_in(tab) == before
  }

  tab.press("escape")
  tab.press("delete")
  expect joints_in(tab).size == before.size - 1
}

test "Ctrl+Z in a field takes a new sequence away, and puts no other's words in it" {
  tab = open_tab("/")
  for key in ["ctrl+a", "backspace"] { tab.press_in("Reminder for step 1", key) }
  pick(tab, "New", "Sample: Waltz eight")
  tab.click("Reminder for step 3")
  tab.press("ctrl+z")
  expect tab.value("Sequence") == "Serpentine steps" and tab.value("Reminder for step 1") == ""
  tab.press_in("Skater", "ctrl+z")
  expect tab.value("Reminder for step 1") == "left arm leads"
  for _ in 0..2 { tab.press("ctrl+shift+z") }
  expect tab.value("Sequence") == "Waltz eight" and tab.value("Reminder for step 1") == ""
}

test "Ctrl+Z in a mirrored reminder turns the mirror off, and Ctrl+Shift+Z lists it again" {
  tab = open_tab("/")
  tab.type("Reminder for step 2", "turn right away")
  tab.click("Mirror everything")
  tab.click("Reminder for step 2")
  tab.press("ctrl+z")
  expect not tab.is_checked("Mirror everything") and not tab.is_visible(css(".rewordings"))
  expect tab.value("Reminder for step 2") == "turn right away"
  tab.press("ctrl+shift+z")
  expect tab.value("Reminder for step 2") == "turn left away"
  expect tab.texts(css(".rewordings .place button")) == ["Step 1", "Step 2", "Step 5"]
}

test "from any tick or box in the list of steps, no letter and no Delete runs a shortcut" {
  set_time_limit(120s)
  tab = open_with(straight([(:step, "LFO"), (:three, "LBI"), (:step, "RBO")]))
  before = joints_in(tab)
  controls = [
    "Name of phrase 1",
    "Begin a phrase at step 2",
    "Counts for step 2",
    "Reminder for step 2",
  ]

  // The first row's tick is disabled, and only that row has a name.
  expect tab.count(css(".steps :is(input, select, button):enabled")) == 3 * 3
  for control in controls {
    tab.focus(control)
    selected = tab.texts(css(".step header"))
    for key in "a b c d e f g h i j k l m n o p q r s t u v w x y z A N P delete".words() {
      tab.press(key)
      expect joints_in(tab) == before and tab.texts(css(".step header")) == selected
    }
  }
}

test "Undo, Redo and the arrows still work from a tick in the list of steps" {
  tab = open_with(straight([(:step, "LFO"), (:three, "LBI")]))
  before = joints_in(tab)
  tab.press_in("Begin a phrase at step 2", "shift+up")
  expect joints_in(tab) != before
  tab.press("ctrl+z")
  expect joints_in(tab) == before
  tab.press("ctrl+shift+z")
  expect joints_in(tab) != before
}
