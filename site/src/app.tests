import test_tabs { css, open_tab }

with test_tabs

test "the page opens on an orb web, whose spans are all taut" {
  tab = open_tab("/")
  expect tab.count(css(".span")) == 71 and tab.count(css(".span.slack")) == 0
}
