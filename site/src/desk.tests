// Saving, Undo and warnings.
import json
import test_tabs { css, open_blank_tab, open_tab, role }
import ./reading { mirrored_edges, names_in, pick, plan_edges, point_at }

with test_tabs

test "the form is still filled in after a reload" {
  tab = open_tab("/")
  tab.type("Skater", "Mina")
  tab.click("Mirror everything")
  tab.reload()
  expect tab.value("Skater") == "Mina" and tab.is_checked("Mirror everything")
  expect plan_edges(tab) == mirrored_edges
}

test "every kind of change is kept in the storage that outlasts a crash" {
  set_time_limit(120s)
  tab = open_tab("/")
  for (field, text) in [("Skater", "Mina"), ("Reminder for step 2", "rise"), ("Wrist", "140")] {
    tab.type(field, text)
  }

  tab.click(each("Split in two", "Mirror everything", "Begin a phrase at step 2", "Undo", "New"))
  if tab.is_visible("Blank rink") { tab.click("Blank rink") }
  restarted = open_tab("/", browser: "restarted")
  for key in tab.stored_keys(:unsent) { restarted.store(:unsent, key, tab.stored(:unsent, key)) }
  restarted.reload()
  expect restarted.texts(css(".sheet text")) == tab.texts(css(".sheet text"))
  for either in [tab, restarted] { either.click("My sequences") }
  expect restarted.texts(role(:menuitemradio)) == tab.texts(role(:menuitemradio))
}

test "the sequences that an earlier version of the page saved are all kept" {
  set_time_limit(120s)
  var earlier = Binder(samples.waltz_eight())
  earlier.add(samples.swing_rolls())
  tab = open_blank_tab()
  tab.store(:local, "wrist-cards", json.encode(earlier))
  tab.visit("/")
  tab.click("My sequences")
  if each(true, false) { tab.click("Waltz eight") } else { tab.press("escape") }
  tab.type("Coach", "Irina")
  tab.reload()
  expect tab.value("Coach") == "Irina"
  tab.click("My sequences")
  expect tab.texts(role(:menuitemradio)) == ["Waltz eight", "Swing rolls"]
}

test "a run of typing is undone in one step, and can be redone" {
  tab = open_tab("/")
  tab.click("Mirror everything")
  for typed in ["M", "Mi", "Mina"] { tab.type("Skater", typed) }
  tab.click("Undo")
  expect tab.value("Skater") == "" and tab.is_checked("Mirror everything")
  tab.click("Undo")
  expect tab.is_disabled("Undo") and not tab.is_checked("Mirror everything")
  tab.click("Redo")
  tab.click("Redo")
  expect tab.value("Skater") == "Mina" and tab.is_disabled("Redo")
}

test "a sample takes the coach but not the skater, and opening a sequence ends a run of typing" {
  tab = open_tab("/")
  tab.type("Coach", "Irina")
  tab.type("Skater", "Mina")
  pick(tab, "New", "Sample: Swing rolls")
  expect tab.value("Coach") == "Irina" and tab.value("Skater") == ""
  tab.type("Skater", "Theo")
  pick(tab, "My sequences", "Serpentine steps for Mina")
  tab.type("Skater", "Mina K")
  tab.click("Undo")
  expect names_in(tab) == ["Serpentine steps for Mina", "Swing rolls for Theo"]
}

test "Undo can't erase what was done in another tab" {
  (first, second) = (open_tab("/"), open_tab("/"))
  first.type("Skater", "Mina")
  second.type("Coach", "Irina")
  expect first.value("Coach") == "Irina" and second.value("Skater") == "Mina"
  expect first.is_disabled("Undo")
}

test "a refused edit's warning stays for 5 s, and a refused placing's for 10 s" {
  tab = open_tab("/")
  tab.type("Meters to move", "0")
  tab.click("Move it")
  point_at(tab, -224.0, -84.0)
  tab.pointer_down()
  point_at(tab, -155.0, -50.0)
  tab.pointer_up()
  warnings = [
    "That would leave a lobe under 2 m long.",
    "That would leave the tracing just as it is.",
  ]
  for (pause, shown) in [(4s, [true, true]), (5s, [false, true]), (2s, [false, false])] {
    test_tabs.wait(pause)
    expect warnings.map(warning => tab.is_visible(warning)) == shown
  }
}
