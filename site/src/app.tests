import test_tabs { css, open_tab }

with test_tabs

test "the voices begin on C, E and G" {
  tab = open_tab("/")
  expect tab.count(css(".key")) == 37
  expect tab.texts(css(".key.down")) == ["C", "G", "E"]
}
