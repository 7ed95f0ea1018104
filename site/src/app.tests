import test_tabs { css, open_tab }

with test_tabs

test "the page opens with a sample on the rink" {
  tab = open_tab("/")
  expect tab.count(css(".plan .lobe")) == 12
}
