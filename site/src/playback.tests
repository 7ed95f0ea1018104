import test_tabs { css, open_tab, wait }
import ./helpers { straight }

test "the skater faces the way she's going, until she turns backward" {
  drawn = straight([(:step, "LFO"), (:three, "LBI")])
  expect pose_after(drawn, 1.0)?.facing == 0.0
  expect pose_after(drawn, 3.0)?.facing == 180.0
  expect pose_after(drawn, 4.0) is none
}

test "the skater keeps to the counts, and leaves when they're over" with test_tabs {
  tab = open_tab("/")
  tab.set_frame_rate(10)
  tab.click("Skate it through")
  wait(1300ms)
  expect tab.texts(css(".skater")) == ["3"]
  wait(3500ms)
  expect tab.texts(css(".skater")) == ["2"]
  wait(12s)
  expect tab.count(css(".skater")) == 0
  tab.click("Skate it through")
  expect tab.texts(css(".skater")) == ["1"]
  tab.click("Stop")
  expect tab.count(css(".skater")) == 0
}
