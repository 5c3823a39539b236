import test_tabs { css, open_tab }

test "the page has sixteen panels" with test_tabs {
  expect open_tab("/").count(css(".board canvas")) == 16
}
