import test_tabs { css, open_blank_tab }
import ./helpers { chained, straight }
import ./reading { open_with, plan_edges }
import ./rink { Spot }
import ./tracing { Lobe }

test "on a phone the rink stands upright, and a finger bends a lobe" with test_tabs {
  tab = open_blank_tab()
  tab.add_touch_screen()
  tab.visit("/")
  tab.resize(390, 800)
  expect not tab.overflows_horizontally(css("html")) and tab.is_visible("Right side")
  tab.finger_down(css(".plan"), 247.0, 1162.0)
  for y in [1140.0, 1100.0, 1070.0] { tab.finger_move(css(".plan"), 280.0, y) }
  tab.finger_up()
  expect plan_edges(tab).starts_with("LFO RFI RBI")
}

test "turns that are skated just in front of the judges are named off their table" with test_tabs {
  steps = straight([(:step, "LFO"), (:three, "LBI"), (:rocker, "LFO"), (:mohawk, "RBO")])
  lobes =
    steps.lobes.map(lobe => Lobe { ..lobe, end: Spot { x: lobe.end.x + 150, y: 144 }, sweep: 30 })
  tab = open_with(chained(Spot { x: -100, y: 144 }, lobes))
  tab.resize(each(1300, 390), 800)
  bench = tab.bounding_box(css(".plan .judges"))
  names = tab.bounding_boxes(css(".plan > :is(.turn, .broken_turn)"))
  expect names.size == 3 and names.count(name => name.overlaps(bench)) == 0
}
