import test_tabs { css, open_tab, role }

with test_tabs

test "a sound sequence prints without a question" {
  tab = open_tab("/")
  expect tab.texts(css(".checks li")) == ["✓ Every turn joins its neighbors."]
  tab.click("Print the card")
  expect not tab.is_visible(role(:dialog))
}

test "a turn that can't join is listed, marked on the card, and asked about" {
  tab = open_tab("/")
  tab.click("Backward")
  expect tab.texts(css(".checks li"))
    == ["Step 2: Cross roll needs an outside edge to start from, not LBI."]
  expect tab.texts(css(".panel .broken_turn")) == ["✗ x-roll"]
  tab.click(each("Print", "Print the card"))
  expect tab.has_text(role(:dialog), "Print with 1 turn that can't be skated?")
  tab.click(each("Go back", "Print anyway"))
  expect not tab.is_visible(role(:dialog))
  tab.click(css(".fault button"))
  expect tab.is_visible("Step 2 of 12") and tab.is_visible("Use choctaw")
}

test "the question counts every broken turn, including the last, and one that opens a panel" {
  tab = open_tab("/")
  for step in [4, 12] {
    tab.focus("Reminder for step {step}")
    tab.type("Turn into this step", "Loop")
  }

  expect tab.texts(css(".fault button")) == ["Step 4", "Step 12"]
  marks = List.filled_by(5, i => tab.count(css(".panel:nth-of-type({i + 1}) .broken_turn")))
  expect marks == [0, 0, 1, 0, 1] and tab.count(css(".panel .mark.broken")) == 2
  tab.click("Print")
  expect tab.has_text(role(:dialog), "Print with 2 turns that can't be skated?")
}
