import test_tabs { css, open_tab, wait }

test "a building is painted on bare paper" with test_tabs {
  tab = open_tab("/")
  wait(100ms)
  expect tab.color_at(css("canvas"), 2, 2).g == 244
  expect tab.color_at(css("canvas"), 600, 400).g < 235
}
