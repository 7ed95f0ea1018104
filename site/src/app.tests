import test_tabs { css, open_tab }

with test_tabs

test "the page opens with a sample on the rink" {
  tab = open_tab("/")
  expect tab.count(css(".plan .lobe")) == 12
  expect tab.texts(css(".plan .left_edge, .plan .right_edge")).join(" ")
    == "LFO RFO RBI LFO LBO RBI RBO LFO LBO RFI RFI RBO"
}
