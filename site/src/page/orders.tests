import test_tabs { css, open_tab, wait }

with test_tabs

test "with no GPU to obey them, the dials still follow the latest order" {
  tab = open_tab("/")
  for level in ["30", "60"] { tab.type("Traffic", level) }
  tab.click("Start over")
  wait(1s)
  expect tab.texts(css("#traffic")) == ["Traffic 60%"] and not tab.is_checked("Rising waves")

  tab.click("Rising waves")
  expect tab.texts(css("#traffic")) == ["Traffic 100%"] and tab.is_checked("Rising waves")
}
