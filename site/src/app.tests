import test_tabs { css, open_tab }

test "the first cardigan is drawn with all of its sleeves and fits" with test_tabs {
  tab = open_tab("/")
  expect tab.count(css(".sleeve")) == 10 and tab.count(css(".fit")) == 20
}
