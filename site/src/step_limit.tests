// The limit on a sequence's length.
import json
import test_tabs { BrowserTab, css, open_tab }
import ./binder { Binder }
import ./helpers { lengthy }
import ./reading { click_at, names_in, open_file, pick, plan_edges, sample_edges }
import ./samples
import ./sequence { Sequence }

with test_tabs

const no_more = "No step was added. A sequence can have at most 200 steps."

fn long_one(steps: Int) -> Sequence { Sequence { title: "Long", tracing: lengthy(steps) } }

test "a file of 201 steps is refused" {
  set_time_limit(120s)
  tab = open_tab("/")
  open_file(tab, json.encode(long_one(201)))
  expect tab.is_visible("That file has 201 steps. A sequence can have at most 200.")
  expect names_in(tab) == ["Serpentine steps"] and tab.is_disabled("Undo")
}

test "a file of 200 steps opens, and takes another only once one is removed" {
  set_time_limit(960s)
  tab = open_tab("/")
  open_file(tab, json.encode(long_one(200)))
  click_at(tab, 0.0, 142.0)
  expect tab.is_visible(no_more) and tab.is_visible("Step 1 of 200")
  tab.focus("Reminder for step 200")
  tab.click("Remove step")
  click_at(tab, 0.0, 142.0)
  expect tab.is_visible("Step 200 of 200")
}

test "at 200 steps, the key and the split are refused too, and nothing changes" {
  set_time_limit(960s)
  tab = open_tab("/")
  open_file(tab, json.encode(long_one(200)))
  before = tab.stored(:unsent, "wrist-cards")
  tab.press("a")
  expect_refusal(tab, "Step 1 of 200")
  tab.click("Split in two")
  expect_refusal(tab, "Step 1 of 200")

  // This lobe is also too short to split, but lengthening it wouldn't help.
  tab.click("Next step")
  tab.click("Split in two")
  expect_refusal(tab, "Step 2 of 200")
  expect tab.stored(:unsent, "wrist-cards") == before
}

fn expect_refusal(tab: BrowserTab, selected: Str) {
  expect tab.is_visible(no_more) and tab.is_visible(selected)
  test_tabs.wait(1m)
  expect not tab.is_visible(no_more)
}

fn holding_205_steps() -> BrowserTab {
  var held = Binder(long_one(205))
  held.add(samples.serpentine())
  held.open(0)
  tab = open_tab("/")
  tab.store(:unsent, "wrist-cards", json.encode(held))
  tab.reload()
  tab
}

test "a longer sequence that's already held opens whole, and can be shortened, but can't grow" {
  set_time_limit(960s)
  tab = holding_205_steps()
  expect tab.count(css(".plan .lobe")) == 205 and not tab.is_visible(css(".unreadable"))
  tab.focus("Reminder for step 205")
  tab.click("Remove step")
  tab.press("a")
  expect_refusal(tab, "Step 204 of 204")
  tab.click("Undo")
  expect tab.is_visible("Step 205 of 205")
  pick(tab, "My sequences", "Serpentine steps")
  expect plan_edges(tab) == sample_edges
}

test "a longer sequence that's already held can be copied, mirrored, printed and deleted" {
  set_time_limit(960s)
  tab = holding_205_steps()
  pick(tab, "New", "Copy for another skater")
  tab.click("Mirror everything")
  tab.click("Print")
  expect plan_edges(tab).starts_with("RFO LFO") and tab.count(css(".panel .lobe")) == 205
  pick(tab, "My sequences", "Delete this one")
  tab.click("Delete")
  expect names_in(tab) == ["Long", "Serpentine steps"]
}
