import test_tabs { css, open_blank_tab }
import ./reading { plan_edges }

test "on a phone the rink stands upright, and a finger bends a lobe" with test_tabs {
  tab = open_blank_tab()
  tab.add_touch_screen()
  tab.visit("/")
  tab.resize(390, 800)
  expect not tab.overflows_horizontally(css("html")) and tab.is_visible("Right side")
  tab.finger_down(css(".plan"), 247.0, 1162.0)
  for y in [1140.0, 1100.0, 1070.0] { tab.finger_move(css(".plan"), 280.0, y) }
  tab.finger_up()
  expect plan_edges(tab).starts_with("LFO RFI RBI")
}
