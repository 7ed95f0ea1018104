import test_tabs { css, open_tab }
import ./reading { mirrored_edges, plan_edges, sample_edges }

with test_tabs

test "the page opens with a sample on the rink" {
  tab = open_tab("/")
  expect tab.count(css(".plan .lobe")) == 12
  expect plan_edges(tab) == sample_edges
}

test "the switch swaps the feet and keeps the edges, and switching back restores them" {
  tab = open_tab("/")
  tab.click("Mirror everything")
  expect plan_edges(tab) == mirrored_edges
  tab.click("Mirror everything")
  expect plan_edges(tab) == sample_edges
}

test "clicking and typing at random breaks nothing" {
  set_time_limit(120s)
  open_tab("/").run_random_steps(60)
}
