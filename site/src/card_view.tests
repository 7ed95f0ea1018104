import json
import random
import test_tabs { BrowserTab, css, in_row, open_tab, role }
import ./binder { Binder }
import ./helpers { chained, straight }
import ./reading { edges_in, nth_panel, on_panel, open_with, pick }
import ./samples
import ./tracing { Lobe }

with test_tabs

test "a sound sequence prints without a question" {
  tab = open_tab("/")
  expect tab.texts(css(".checks li")) == ["✓ Every turn joins its neighbors."]
  tab.click("Print the card")
  expect not tab.is_visible(role(:dialog))
}

test "a turn that can't join is listed, marked on the card, and asked about" {
  tab = open_tab("/")
  tab.click("Backward")
  expect tab.texts(css(".checks li"))
    == ["Step 2: Cross roll needs an outside edge to start from, not LBI."]
  expect tab.texts(css(".panel .broken_turn")) == ["✗ x-roll"]
  tab.click(each("Print", "Print the card"))
  expect tab.has_text(role(:dialog), "Print with 1 turn that can't be skated?")
  tab.click(each("Go back", "Print anyway"))
  expect not tab.is_visible(role(:dialog))
  tab.click(css(".fault button"))
  expect tab.is_visible("Step 2 of 12") and tab.is_visible("Use choctaw")
}

test "the question counts every broken turn, including the last, and one that opens a panel" {
  tab = open_tab("/")
  for step in [4, 12] {
    tab.focus("Reminder for step {step}")
    tab.type("Turn into this step", "Loop")
  }

  expect tab.texts(css(".fault button")) == ["Step 4", "Step 12"]
  marks = List.filled_by(5, i => tab.count(on_panel(i, ".broken_turn")))
  expect marks == [0, 0, 0, 0, 1] and tab.count(css(".panel .mark.broken")) == 2
  expect tab.texts(on_panel(1, ".broken_seam")) == ["next: ✗ loop to LFO"]
  expect tab.texts(on_panel(2, ".broken_seam")) == ["from RBI by ✗ loop"]
  tab.click("Print")
  expect tab.has_text(role(:dialog), "Print with 2 turns that can't be skated?")
}

// Each line of the list of changed words, as "where | as typed | as it reads".
fn rewordings_in(tab: BrowserTab) -> List<Text> {
  tab.texts(css(".rewordings li :is(.place, q)")).chunks(3).map(parts => parts.join(" | "))
}

const step_1_reworded = "Step 1: reminder | left arm leads | right arm leads"
const step_5_reworded = "Step 5: reminder | look right, hold it | look left, hold it"

test "the words that mirroring changed are listed, which doesn't hold up printing" {
  tab = open_tab("/")
  expect not tab.is_visible(css(".rewordings"))
  tab.click("Mirror everything")
  expect rewordings_in(tab) == [step_1_reworded, step_5_reworded]
  tab.click("Print")
  expect not tab.is_visible(role(:dialog))
  tab.click("Mirror everything")
  expect not tab.is_visible(css(".rewordings"))
}

test "an idiom is swapped and listed, and a look-alike or a title is neither" {
  tab = open_tab("/")
  tab.type("Reminder for step 2", "turn right after 3")
  tab.type("Reminder for step 6", "arms in L position")
  tab.type("Sequence", "Left turns")
  tab.click("Mirror everything")
  card = tab.texts(css(".panel text"))
  expect ["3–6 turn left after 3", "8 arms in L position", "Left turns"].all(line => card.has(line))
  step_2_reworded = "Step 2: reminder | turn right after 3 | turn left after 3"
  expect rewordings_in(tab) == [step_1_reworded, step_2_reworded, step_5_reworded]
}

test "the list of changed words isn't printed" {
  tab = open_tab("/")
  tab.click("Mirror everything")
  expect tab.is_visible(css(".rewordings"))
  tab.set_printing(true)
  expect not tab.is_visible(css(".rewordings"))
}

fn tick_for(place: Str) -> Text { in_row(place, "Keep as typed") }

test "ticked words read as typed either way round, and the tick is one step to undo" {
  tab = open_tab("/")
  tab.type("Reminder for step 2", "get it right")
  tab.click("Mirror everything")
  tab.click(tick_for("Step 2"))
  expect tab.texts(css(".panel .plain"))[..2] == ["1–2 right arm leads", "3–6 get it right"]
  expect tab.value("Reminder for step 2") == "get it right"
  tab.click("Undo")
  expect tab.texts(css(".panel .plain"))[1] == "3–6 get it left"
  tab.click("Redo")
  expect tab.texts(css(".panel .plain"))[1] == "3–6 get it right"
  tab.reload()
  tab.click("Mirror everything")
  expect tab.texts(css(".panel .plain"))[..2] == ["1–2 left arm leads", "3–6 get it right"]
  expect rewordings_in(tab) == ["Step 2: reminder | get it right | get it right"]
  expect tab.is_checked("Keep as typed")
}

test "a phrase's name keeps its tick in a file, and in a copy for another skater" {
  tab = open_tab("/")
  tab.type("Name of phrase 2", "Right away")
  tab.click("Mirror everything")
  expect tab.texts(on_panel(2, ".heading"))[0] == "Left away"
  tab.click(tick_for("Step 4"))
  if each(true, false) {
    pick(tab, "My sequences", "Save this one to a file")
    reading.open_file(tab, tab.downloads()[0].text())
  } else {
    pick(tab, "New", "Copy for another skater")
  }

  expect tab.texts(on_panel(2, ".heading"))[0] == "Right away"
  expect edges_in(tab, nth_panel(2)).starts_with("RFO")
  tab.click(tick_for("Step 4"))
  expect tab.texts(on_panel(2, ".heading"))[0] == "Left away"
  tab.click("My sequences")
  expect tab.count(role(:menuitemradio)) == 2
}

test "a name is only listed while its step begins a phrase, and keeps its tick meanwhile" {
  tab = open_tab("/")
  tab.type("Name of phrase 2", "Right away")
  tab.click("Mirror everything")
  tab.click(tick_for("Step 4"))
  tab.click("Begin a phrase at step 4")
  expect rewordings_in(tab) == [step_1_reworded, step_5_reworded]
  tab.click("Begin a phrase at step 4")
  expect tab.is_checked(tick_for("Step 4")) and tab.value("Name of phrase 2") == "Right away"
}

test "a sequence from before there were ticks opens with nothing ticked" {
  older = json.encode(Binder(samples.serpentine().mirrored())).replace(`,"is_kept":false`, "")
  expect not older.contains("is_kept")
  tab = open_tab("/")
  tab.store(:unsent, "wrist-cards", older)
  tab.reload()
  expect rewordings_in(tab) == [step_1_reworded, step_5_reworded]
  expect not tab.is_checked(tick_for("Step 1")) and not tab.is_checked(tick_for("Step 5"))
}

table Blank   | label: Str            | place: Str {
  first_name  | "Name of phrase 1"    | "Step 1: phrase name"
  second_name | "Name of phrase 2"    | "Step 2: phrase name"
  reminder    | "Reminder for step 2" | "Step 2: reminder"
}

const cues = ["get it right", "look left", "R", "hold LFO", "anticlockwise", "right angle", ""]

// What the coach last typed in a blank, and whether her tick should still stand.
data Wish { typed: Text = "", is_ticked: Bool = false }

test "whatever is typed, ticked and mirrored, just the changed and ticked words are listed" {
  set_time_limit(120s)
  drawn = straight([(:step, "LFO"), (:three, "LBI")])
  lobes = drawn.lobes.map(lobe => Lobe { ..lobe, begins_phrase: true })
  tab = open_with(chained(drawn.start, lobes))
  var rng = random.new(each(0..8)), wishes = List.filled(Blank.all.size, Wish {})
  for _ in 0..100 {
    blank = Blank.all[rng.below(Blank.all.size)]
    edit wish = wishes[Int(blank)]
    match rng.below(3) {
      0 => tab.click("Mirror everything")
      1 if tab.is_visible(tick_for(blank.place)) => {
        wish.is_ticked = not wish.is_ticked
        tab.click(tick_for(blank.place))
      }
      else => {
        wish.typed = cues[rng.below(cues.size)]
        if wish.typed == "" { wish.is_ticked = false }
        tab.type(blank.label, wish.typed)
      }
    }

    expect_wishes_met(tab, wishes)
  }
}

fn expect_wishes_met(tab: BrowserTab, wishes: [Wish]) {
  var wanted = List<Text>()
  for blank in Blank.all {
    (wish, shown) = (wishes[Int(blank)], tab.value(blank.label))
    if wish.is_ticked { expect shown == wish.typed }
    if wish.is_ticked or shown != wish.typed {
      wanted.push("{blank.place} | {wish.typed} | {shown}")
      expect tab.is_checked(tick_for(blank.place)) == wish.is_ticked
    }
  }

  expect rewordings_in(tab) == wanted
}
