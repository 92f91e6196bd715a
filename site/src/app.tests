import test_tabs { css, open_tab }

test "every piece is drawn" with test_tabs {
  tab = open_tab("/")
  expect tab.count(css("svg.script")) == 74
}
