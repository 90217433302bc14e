import test_tabs { css, open_tab }
import ../audio/speaker { Speaker }
import ../helpers { SilentSpeaker, beads, choose_entry, link, open_list, open_two_threads, weave }
import ../rules/webs

with test_tabs, Speaker = SilentSpeaker {}

test "a bead is drawn in the middle of its span, and on no other" {
  tab = open_tab("/#moonrise_1.100-6.100-310000_2.100-7.100-542420-50")
  expect beads(tab) == 1
  expect tab.attribute(css(".bead"), "cx")?.to_float() is some(x) and x.is_near(602.0, 3.0)
  expect tab.attribute(css(".bead"), "cy")?.to_float() is some(y) and y.is_near(288.0, 3.0)
}

test "a bead is saved, shows in another tab, and is kept and pictured in Earlier webs" {
  set_time_limit(120s)
  tab = open_two_threads()
  other = open_tab("/")
  tab.visit("/#{webs.bridge}-55")
  expect beads(other) == 0
  tab.click("Tune 1")
  tuned = link(tab)
  expect beads(other) == 1 and tuned.ends_with("-55")
  tab.reload()
  weave(tab, "Bare branches")
  open_list(tab)
  pictures = [1, 2].map(n => tab.attribute(css("li:nth-child({n}) .strands"), "d") else "")
  expect pictures.map(path => path.contains("a14 14")) == [true, false]
  tab.click("Close")
  choose_entry(tab, 0)
  expect beads(tab) == 1 and link(tab) == tuned
}
