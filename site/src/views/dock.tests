import test_tabs { BrowserTab, css, wait }
import ../audio/speaker { Speaker }
import ../helpers { SilentSpeaker, click, heard, open, remark, sounding, spans, sweep, weave }
import ../rules/webs

with test_tabs, Speaker = SilentSpeaker {}

// Presses Tune, and expects the spans to end up in tune, with none gone slack.
fn expect_to_tune(tab: BrowserTab, of_slack_spans: Str) {
  tab.click(css(".tune"))
  expect remark(tab).starts_with("Tuned to Moonrise.")
  expect remark(tab).ends_with("changed pitch. {of_slack_spans}")
  expect tab.texts(css(".tune"))
    == [if of_slack_spans.contains("stayed slack") { "Take in" } else { "In tune" }]
  wait(4s)
}

test "Tune keeps a span that a cut left barely taut" {
  set_time_limit(120s)
  tab = open(tool: "Cut")
  click(tab, (750, 351))
  wait(4s)
  expect spans(tab) == (67, 5)
  expect_to_tune(tab, "3 spans were taken in.")
  expect spans(tab) == (70, 2)
}

test "Tune keeps every taut span of an orb that has lost a spoke" {
  set_time_limit(120s)
  tab = open(tool: "Cut")
  click(tab, (732, 685))
  wait(4s)
  expect spans(tab) == (59, 13)
  expect_to_tune(tab, "9 spans were taken in. 2 spans stayed slack.")
  expect spans(tab) == (68, 4)
}

// The pitches that a sweep through the middle of the web sounds. Escape forgets where the pointer
// was, so that it plucks nothing on its way there.
fn pitches_across(tab: BrowserTab) -> Map<Int, F64> {
  tab.press("escape")
  sweep(tab, (350, 380), (850, 380))
  _ = heard()
  sounding()
}

// A web never comes to rest in quite the same place twice, so this allows a cent.
fn are_alike(a: Map<Int, F64>, b: Map<Int, F64>) -> Bool {
  a.size == b.size
    and a.all((span, hertz) => b.get(span) is some(other) and other.is_near(hertz, 0.0006 * hertz))
}

test "Tune keeps every taut span of a cut rosette, and one Undo takes it back" {
  set_time_limit(120s)
  tab = open(tool: "Cut")
  weave(tab, "Rosette")
  click(tab, (673, 309))
  wait(4s)
  expect spans(tab) == (70, 3)
  untuned = pitches_across(tab)
  expect_to_tune(tab, "1 span was taken in.")
  expect spans(tab) == (71, 2) and not are_alike(pitches_across(tab), untuned)
  tab.click("Undo")
  expect are_alike(pitches_across(tab), untuned)
}

test "choosing another scale keeps a span that's barely taut" {
  // The thread sounds 34.3 Hz. Its nearest note is C1, at 32.7 Hz, where it would be slack.
  tab = open()
  tab.visit("/#moonrise_2.100-7.100-591900")
  expect spans(tab) == (1, 0)
  tab.type("Scale", "Mist")
  wait(1s)
  expect remark(tab) == "Tuned to Mist. 1 span changed pitch." and heard() == ["D1"]
}

test "a span that can't be tuned safely goes on sounding, and the button goes on counting it" {
  // The stub is barely taut. It can go no higher, and would be slack on the note below.
  tab = open()
  tab.visit("/#{webs.in_scale(:moonrise, webs.stuck_stub(223_229))}")
  expect spans(tab) == (2, 1)
  tab.type("Scale", "Mist")
  expect remark(tab) == "Tuned to Mist. 1 span changed pitch. 1 span stayed out of tune."
  wait(4s)
  expect spans(tab) == (2, 1) and not tab.is_disabled("Tune 1")

  // Once the light thread is taken in, the stub can be tuned.
  tab.click("Tune 1")
  expect remark(tab) == "Tuned to Mist. 1 span changed pitch. 1 span was taken in."
  expect tab.is_disabled("In tune")
}

test "a span that's in the scale but off its bead's note counts as out of tune" {
  tab = open()
  tab.visit("/#{webs.bridge}-55")
  tab.click("Tune 1")
  expect remark(tab) == "Tuned to Moonrise. 1 span changed pitch."
  wait(2s)
  expect heard() == ["G3"] and tab.is_disabled("In tune")
}

test "and goes on counting, if it would be slack on that note" {
  tab = open()
  tab.visit("/#{webs.bridge}-24")
  tab.click("Tune 1")
  expect remark(tab) == "Tuned to Moonrise. 1 span changed pitch. 1 span stayed out of tune."
  wait(4s)
  expect spans(tab) == (1, 0) and not tab.is_disabled("Tune 1")
}
