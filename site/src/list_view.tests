import test_tabs { css, open_tab }
import ./reading { nth_panel, sample_edges }

with test_tabs

test "the list gives each step's edge, turn and counts" {
  tab = open_tab("/")
  expect tab.texts(css(".steps .edge-code")).join(" ") == sample_edges
  expect tab.texts(css(".turn-name"))[..4] == ["Start", "Cross roll", "Three turn", "Choctaw"]
  tab.type("Counts for step 1", "1")
  expect tab.texts(css(".spoken"))[..4] == ["on 1", "on 2–5", "on 6–7", "on 1–3"]
  tab.click("Backward")
  expect tab.texts(css(".wrong")) == ["✗ Cross roll"]
}

test "a new phrase starts the count again, and one that's too long runs on" {
  tab = open_tab("/")
  tab.click("Begin a phrase at step 2")
  expect tab.texts(css(".spoken"))[..4] == ["on 1–2", "on 1–4", "on 5–6", "on 1–3"]
  expect tab.texts(css(".panel-number")) == ["1", "2", "3", "4", "5"]
  expect tab.texts(css(".flag")) == ["1", "2", "3", "4", "5"]
  tab.click("Begin a phrase at step 2")
  tab.click("Begin a phrase at step 4")
  expect tab.is_visible("runs on to a new panel")
  expect tab.texts(css(".spoken"))[3..6] == ["on 9–11", "on 12–15", "on 16"]
}

test "reminders are mirrored, including one that's written while the switch is on" {
  tab = open_tab("/")
  tab.click("Mirror everything")
  tab.type("Reminder for step 2", "look left")
  expect tab.value("Reminder for step 1") == "right arm leads"
  expect tab.value("Reminder for step 2") == "look left"
  tab.click("Mirror everything")
  expect tab.value("Reminder for step 1") == "left arm leads"
  expect tab.value("Reminder for step 2") == "look right"
}

test "words that are touched up while mirrored come back with the sides that they had" {
  tab = open_tab("/")
  field = each("Reminder for step 2", "Name of phrase 1")
  tab.type(field, "hip left after 3")
  tab.click("Mirror everything")
  for key in ["end", "backspace", "4"] { tab.press_in(field, key) }
  expect tab.value(field) == "hip right after 4"
  tab.reload()
  tab.click("Mirror everything")
  expect tab.value(field) == "hip left after 4"
}

test "the cursor stays where it is while she types in front of mirrored words" {
  tab = open_tab("/")
  tab.click("Mirror everything")
  tab.click("Reminder for step 1")
  for key in ["home", "g", "o", "space"] { tab.press(key) }
  expect tab.value("Reminder for step 1") == "go right arm leads"
  tab.click("Mirror everything")
  expect tab.value("Reminder for step 1") == "go left arm leads"
}

test "the panel for the step that's being written on is shown, with its counts and reminders" {
  tab = open_tab("/")
  tab.type("Reminder for step 6", "quick")
  expect tab.texts(css(".close-up .heading")) == ["Center ice", "J"]
  expect reading.edges_in(tab, ".close-up") == "LFO LBO RBI"
  expect tab.texts(css(".close-up .turn")) == ["rocker", "cross"]
  expect tab.texts(css(".close-up .seam")) == ["next: change to RBO", "from RBI by choctaw"]
  expect tab.texts(css(".close-up .note")) == ["No.2 · 8 counts", "1–3", "4–7", "8"]
  expect tab.texts(css(".close-up .plain"))
    == ["1–3 bend, then rise", "4–7 look right, hold it", "8 quick"]
}

test "a reminder that begins with a number is set apart from its count" {
  tab = open_tab("/")
  tab.type("Reminder for step 2", "2 turns")
  drawing = each(".close-up", nth_panel(1))
  expect tab.texts(css("{drawing} .plain"))[1] == "3–6 2 turns"
  expect tab.texts(css("{drawing} .bold")) == ["1–2", "3–6", "7–8"]
}

test "a phrase's name can be typed straight after ticking it, and no key there runs a shortcut" {
  set_time_limit(120s)
  tab = open_tab("/")
  tab.click("Begin a phrase at step 2")
  for letter in "Spiral and turn".chars {
    tab.press(if letter == ' ' { "space" } else { "{letter}" })
  }

  expect tab.value("Name of phrase 2") == "Spiral and turn" and tab.is_visible("Step 2 of 12")
  tab.click("Begin a phrase at step 7")
  for key in ["a", "n", "delete"] { tab.press(key) }
  expect not tab.is_checked("Begin a phrase at step 7") and tab.is_visible("Step 7 of 12")

  // This is on step 7's lobe.
  reading.click_at(tab, -27.5, 89.0)
  tab.press("a")
  expect tab.is_visible("Step 13 of 13")
}

test "ticking a phrase by mouse or keyboard puts the cursor at the end of its name" {
  set_time_limit(120s)
  tab = open_tab("/")
  tab.click("Begin a phrase at step 4")
  (step, name) = each((2, ""), (4, "Center ice"))
  tick = "Begin a phrase at step {step}"
  if each(true, false) { tab.click(tick) } else { tab.press_in(tick, "space") }
  tab.press("a")
  expect tab.is_focused("Name of phrase 2") and tab.value("Name of phrase 2") == "{name}a"

  // The name goes with the tick, and takes the focus with it.
  for key in ["ctrl+z", "ctrl+z"] { tab.press(key) }
  expect not tab.is_checked(tick)
  for key in ["a", "ctrl+shift+z"] { tab.press(key) }
  expect tab.is_checked(tick) and tab.is_visible("Step {step} of 12")
}

test "a finger ticks a phrase without bringing up the keyboard" {
  tab = reading.open_phone()
  tab.tap("Next step")
  tab.tap("Begin a phrase at step 2")
  expect tab.is_checked("Begin a phrase at step 2") and not tab.is_focused("Name of phrase 2")
}
