import json
import test_tabs { BrowserTab, open_tab, role }
import ./binder { Binder }
import ./reading { mirrored_edges, names_in, pick, plan_edges, sample_edges }

with test_tabs

fn delete_in(tab: BrowserTab) {
  pick(tab, "My sequences", "Delete this one")
  tab.click("Delete")
}

test "a copy can be mirrored for another skater, leaving the first as it was" {
  tab = open_tab("/")
  tab.type("Skater", "Mina")
  pick(tab, "New", "Copy for another skater")
  tab.type("Skater", "Theo")
  tab.click("Mirror everything")
  pick(tab, "My sequences", "Serpentine steps for Mina")
  expect plan_edges(tab) == sample_edges
  pick(tab, "My sequences", "Serpentine steps for Theo")
  expect plan_edges(tab) == mirrored_edges
}

test "a blank rink has nothing to print, and a sample opens beside it" {
  tab = open_tab("/")
  pick(tab, "New", "Blank rink")
  expect tab.is_disabled("Print")
    and tab.is_visible("There's nothing to print until you draw a lobe.")
  pick(tab, "New", "Sample: Waltz eight")
  expect plan_edges(tab) == "RFO RBI LBO RFO LFO LBI RBO LFO"
  tab.click("My sequences")
  expect tab.texts(role(:menuitemradio)) == ["Serpentine steps", "Untitled", "Waltz eight"]
}

test "deleting asks first, and declining changes nothing" {
  tab = open_tab("/")
  pick(tab, "My sequences", "Delete this one")
  expect tab.has_text(role(:dialog), "Delete “Serpentine steps”, which has 12 steps?")
  if each(true, false) { tab.press("escape") } else { tab.click("Keep it") }
  expect not tab.is_visible(role(:dialog)) and tab.is_disabled("Undo")
  tab.reload()
  expect plan_edges(tab) == sample_edges
}

test "a stray Enter doesn't agree to delete" {
  tab = open_tab("/")
  pick(tab, "My sequences", "Delete this one")
  tab.press("enter")
  expect plan_edges(tab) == sample_edges
}

test "deleting the only sequence leaves a blank rink, and Undo brings it back" {
  tab = open_tab("/")
  delete_in(tab)
  expect plan_edges(tab) == ""
  tab.click("Undo")
  expect plan_edges(tab) == sample_edges
}

test "Undo still brings back a deleted sequence after another tab has opened one" {
  (tab, other) = (open_tab("/"), open_tab("/"))
  pick(tab, "New", "Blank rink")
  pick(tab, "New", "Sample: Waltz eight")
  delete_in(tab)
  pick(other, "My sequences", "Serpentine steps")
  tab.click("Undo")
  expect tab.value("Sequence") == "Waltz eight"
}

test "whatever another tab does during the question, no sequence goes but the one named" {
  set_time_limit(120s)
  (tab, other) = (open_tab("/"), open_tab("/"))
  pick(tab, "New", "Sample: Swing rolls")
  pick(tab, "New", "Sample: Waltz eight")
  pick(tab, "My sequences", "Swing rolls")
  pick(tab, "My sequences", "Delete this one")
  (meanwhile, left, open) = each(
    ("open another", "Serpentine steps, Waltz eight", "Waltz eight"),
    ("start another", "Serpentine steps, Waltz eight, Untitled", ""),
    ("delete another", "Waltz eight", "Waltz eight"),
    ("delete it", "Serpentine steps, Waltz eight", "Serpentine steps"),
    ("change it", "Serpentine steps, Swing rolls, Waltz eight", "Swing rolls"),
  )

  match meanwhile {
    "open another" => pick(other, "My sequences", "Waltz eight")
    "start another" => pick(other, "New", "Blank rink")
    "delete another" => {
      pick(other, "My sequences", "Serpentine steps")
      delete_in(other)
    }
    "delete it" => delete_in(other)
    else => other.click("Split in two")
  }

  expect tab.has_text(role(:dialog), "Delete “Swing rolls”, which has 6 steps?")
  tab.click("Delete")
  is_refused = tab.is_visible("Nothing was deleted, since another tab changed your sequences.")
  expect is_refused == meanwhile.ends_with(" it")
  expect names_in(other).join(", ") == left and other.value("Sequence") == open
  if is_refused { return }
  tab.click("Undo")
  expect names_in(other).has("Swing rolls")
}

type Deed = look | keep_a_file | write | mirror | start | delete

fn carry_out(tab: BrowserTab, deed: Deed) {
  match deed {
    :look => pick(tab, "My sequences", "Untitled for Mina")
    :keep_a_file => pick(tab, "My sequences", "Save this one to a file")
    :write => tab.type("Coach", "Irina")
    :mirror => tab.click("Mirror everything")
    :start => pick(tab, "New", "Blank rink")
    :delete => delete_in(tab)
  }
}

test "another tab ends Undo and Redo just when it changes a sequence" {
  set_time_limit(120s)
  (tab, other) = (reading.open_with(Sequence.blank().tracing), open_tab("/"))
  tab.type("Skater", "Mina")
  pick(tab, "New", "Blank rink")
  tab.type("Skater", "Theo")
  tab.click("Undo")
  deed = Deed.all[each(0..Deed.all.size)]
  carry_out(other, deed)
  is_change = deed is not :look | :keep_a_file
  expect tab.is_disabled("Undo") == is_change and tab.is_disabled("Redo") == is_change
}

test "a saved file opens on another device, and a damaged one is refused" {
  tab = open_tab("/")
  tab.click("Mirror everything")
  pick(tab, "My sequences", "Save this one to a file")
  saved = tab.downloads()[0]
  expect saved.name == "Serpentine steps.json"
  other = open_tab("/", browser: "tablet")

  // This moves the end of the first lobe onto its start.
  damaged = saved.text().replace(`"x":257,"y":5`, `"x":250,"y":85`)
  other.add_file("damaged.json", "application/json", damaged)
  other.type("Sequence file", "damaged.json")
  expect other.is_visible("That file isn't a sequence from this page.")
  other.add_file("whole.json", "application/json", saved.body)
  other.type("Sequence file", "whole.json")
  expect plan_edges(other) == mirrored_edges
}

test "the page says so if it can't read what was saved" {
  tab = open_tab("/")
  tab.store(:unsent, "wrist-cards", `{"sequences":[`)
  tab.reload()
  expect tab.texts(role(:alert)).any(notice => notice.contains("can't be read"))
}

test "whatever was saved, in either area, is shown or else offered whole as a file" {
  whole = json.encode(Binder(samples.waltz_eight()))
  text = each(
    whole,
    whole[..200],
    whole.replace(`"mohawk"`, `"walley"`),
    whole.replace(`"wrist":170`, `"wrist":999`),
    whole.replace(`"open_at":0`, `"open_at":1`),
  )

  tab = open_tab("/")
  tab.store(each(:unsent, :local), "wrist-cards", text)
  tab.reload()
  if text == whole {
    expect tab.value("Sequence") == "Waltz eight" and not tab.is_visible("Save them to a file")
  } else {
    tab.click("Save them to a file")
    expect tab.downloads()[0].text() == text
  }
}
