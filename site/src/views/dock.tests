import test_tabs { BrowserTab, css, wait }
import ../audio/speaker { Speaker }
import ../helpers { SilentSpeaker, drag, open, remark, spans, sweep, weave }

with test_tabs, Speaker = SilentSpeaker {}

fn open_and_cut(pattern: Str, place: (Int, Int)) -> BrowserTab {
  tab = open()
  weave(tab, pattern)
  tab.click("Cut")
  drag(tab, place, place)
  wait(4s)
  tab
}

// Presses Tune, and expects the spans to end up in tune, with none gone slack.
fn expect_to_tune(tab: BrowserTab) {
  tab.click(css(".tune"))
  expect remark(tab).starts_with("Tuned to Moonrise.") and remark(tab).ends_with("changed pitch.")
  expect tab.is_disabled("In tune")
  wait(4s)
}

test "Tune keeps a span that a cut left barely taut" {
  set_time_limit(120s)
  tab = open_and_cut("Orb web", (750, 351))
  expect spans(tab) == (67, 5)
  expect_to_tune(tab)
  expect spans(tab) == (67, 5)
}

test "Tune keeps every taut span of an orb that has lost a spoke" {
  set_time_limit(120s)
  tab = open_and_cut("Orb web", (732, 685))
  expect spans(tab) == (59, 13)
  expect_to_tune(tab)
  expect spans(tab) == (59, 13)
}

// The notes of the spans on a line through the middle of the web.
fn notes_across(tab: BrowserTab) -> List<Text> {
  sweep(tab, (350, 380), (850, 380))
  tab.texts(css(".ring text"))
}

test "Tune keeps every taut span of a cut rosette, and one Undo takes it back" {
  set_time_limit(120s)
  tab = open_and_cut("Rosette", (673, 309))
  expect spans(tab) == (70, 3)
  untuned = notes_across(tab)
  expect_to_tune(tab)
  expect spans(tab) == (70, 3) and notes_across(tab) != untuned
  tab.click("Undo")
  expect notes_across(tab) == untuned
}
