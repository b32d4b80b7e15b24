import test_tabs { css, open_tab }

test "she is drawn with two arms and two legs" with test_tabs {
  tab = open_tab("/")
  expect tab.count(css(".arm")) == 2 and tab.count(css(".leg")) == 2
}
