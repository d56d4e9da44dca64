import test_tabs { css, open_tab }

with test_tabs

test "the page opens on four twins, each with a walk and a star" {
  tab = open_tab("/")
  expect tab.count(css(".walker")) == 4
  expect tab.count(css(".trail .star")) == 4
}
