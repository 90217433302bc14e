import test_tabs { BrowserTab, open_blank_tab, open_tab }
import ./audio/speaker { Speaker }
import ./helpers { SilentSpeaker, choose_entry, drag, link, listed, open, open_fork, spans, weave }

with test_tabs, Speaker = SilentSpeaker {}

test "a web that New web replaced can be had back after a reload, as a step that can be undone" {
  set_time_limit(120s)
  tab = open_fork()
  fork = link(tab)
  weave(tab, "Lyre")
  tab.reload()
  expect listed(tab) == ["Moonrise 3 spans"]
  choose_entry(tab, 0)
  expect link(tab) == fork and listed(tab) == ["Moonrise 3 spans"]
  tab.click("Undo")
  expect spans(tab) == (17, 0)
}

test "so can one that a change to a link's web replaced" {
  set_time_limit(120s)
  tab = open_fork()
  tab.visit("/#mist_2.100-7.100-540000")
  expect listed(tab) == []
  tab.type("Scale", "Blossom")
  tab.reload()
  expect listed(tab) == ["Moonrise 3 spans"]
  choose_entry(tab, 0)
  expect tab.value("Scale") == "moonrise"
  expect listed(tab) == ["Blossom 1 span", "Moonrise 3 spans"]
}
