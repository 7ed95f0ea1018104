import test_tabs { css, open_tab }
import ./reading { plan_edges, sample_edges }

with test_tabs

test "the edge is worked out again as the foot, the direction and the curve are chosen" {
  tab = open_tab("/")
  for (choice, code) in [("Right", "RFI"), ("Backward", "RBO"), ("Clockwise", "RBI")] {
    tab.click(choice)
    expect tab.texts(css(".step .edge-code")) == [code] and plan_edges(tab).starts_with(code)
  }

  expect tab.is_visible("Right backward inside edge")
}

test "a turn that can't join is explained, and one that can is offered" {
  tab = open_tab("/")
  tab.click("Next step")
  tab.click("Next step")
  tab.type("Turn into this step", "Rocker")
  expect tab.texts(css(".objection p")) == ["Rocker from RFO comes out on RBO, not RBI."]
  expect tab.texts(css(".objection button")) == ["Use three turn", "Use bracket", "Use twizzle"]
  expect tab.count(css(".joint.broken")) == 1
  tab.click("Use bracket")
  expect tab.count(css(".joint.broken")) == 0 and plan_edges(tab) == sample_edges
}

test "a new turn can be kept, and the later feet changed to suit" {
  tab = open_tab("/")
  tab.click("Next step")
  tab.click("Next step")
  tab.type("Turn into this step", "Mohawk")
  tab.click("Keep it, and change the steps to suit")
  expect plan_edges(tab) == "LFO RFO LBO RFI RBI LBO LBI RFI RBI LFO LFO LBI"
  expect tab.count(css(".joint.broken")) == 0
}

test "a lobe is split by a step onto the other foot" {
  tab = open_tab("/")
  tab.click("Split in two")
  expect plan_edges(tab).starts_with("LFO RFI RFO") and tab.is_visible("Step 1 of 13")
}

test "a split step's halves share its depth and counts, and the first keeps its phrase" {
  tab = open_tab("/")
  tab.focus("Reminder for step 7")
  tab.click("Split in two")
  expect tab.texts(css(".steps .edge-code"))[6..8] == ["RBO", "LBI"] and tab.value("Depth") == "75"
  expect tab.texts(css(".spoken"))[6..9] == ["on 1–2", "on 3", "on 4–5"]
  expect tab.is_checked("Begin a phrase at step 7")
  expect tab.value("Name of phrase 3") == "To the judges"
  expect tab.texts(css(".checks li")) == ["Step 9: Mohawk from LBI comes out on RFI, not LFO."]
  tab.click("Next step")
  expect tab.is_visible("Step 8 of 13") and tab.value("Depth") == "75"
}

test "every step can be removed, and a new one drawn" {
  tab = open_tab("/")
  for _ in 0..12 { tab.click("Remove step") }
  expect plan_edges(tab) == "" and tab.has_text(css(".step"), "There are no steps yet.")
  reading.click_at(tab, 0.0, 0.0)
  expect plan_edges(tab) == "LFO"
}
