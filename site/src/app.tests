import test_tabs { css, open_tab }

test "the page shows a blue peak on pale linen" with test_tabs {
  tab = open_tab("/")
  tab.resize(1440, 1960)
  peak = tab.color_at(css("canvas"), 820.0, 500.0)
  linen = tab.color_at(css("canvas"), 100.0, 300.0)
  expect peak.b > peak.r and linen.r > linen.b > 170
}
