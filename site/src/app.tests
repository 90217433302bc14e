import test_tabs { css, open_tab, wait }
import ./helpers { SilentSpeaker, heard, sweep }

with test_tabs, Speaker = SilentSpeaker {}

test "the page opens on an orb web, whose spans are all taut" {
  tab = open_tab("/")
  expect tab.count(css(".span")) == 71 and tab.count(css(".span.slack")) == 0
}

test "a sweep plucks the span that it crosses, which shakes its neighbors and dies away" {
  tab = open_tab("/")
  sweep(tab, (440, 140), (510, 140))
  expect heard() == ["G5"] and tab.texts(css(".ring text")) == ["G5"]

  // The first knot has three more spans, and the three knots beyond those have three each.
  wait(200ms)
  expect heard().size == 13 and tab.count(css(".tremor")) == 12
  wait(4s)
  expect heard().is_empty() and tab.count(css(".ring")) == 0
}
