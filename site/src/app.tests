import test_tabs { css, open_tab, wait }

test "a tank's shadow falls away from the sun" with test_tabs {
  tab = open_tab("/")
  tab.resize(900, 900)
  wait(100ms)
  expect tab.color_at(css("canvas"), 790.0, 460.0).b == 14
  expect tab.color_at(css("canvas"), 120.0, 460.0).b > 50
}
