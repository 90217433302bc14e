// The Tune button and the list of scales, as a player meets them.
import test_tabs { BrowserTab, css, wait }
import ../audio/speaker { Speaker }
import ../helpers {
  SilentSpeaker, beads, click, drag, heard, link, middle_of, open, open_bridge, point, remark,
  sounding, spans, sweep, weave,
}
import ../rules/helpers as rules { read }
import ../rules/notes { Scale }
import ../rules/webs

with test_tabs, Speaker = SilentSpeaker {}

test "a tie puts both halves out of tune, and Tune brings them back" {
  tab = open_bridge()
  expect remark(tab) == "The new thread sings D3." and tab.is_disabled("In tune")
  drag(tab, (602, 288), (455, 715))
  expect spans(tab) == (3, 0)
  tab.click("Tune 2")
  expect remark(tab) == "Tuned to Moonrise. 2 spans changed pitch." and tab.is_disabled("In tune")
}

// Presses Tune, and expects the spans to end up in tune, with none gone slack.
fn expect_to_tune(tab: BrowserTab, of_slack_spans: Str) {
  tab.click(css(".tune"))
  expect remark(tab).starts_with("Tuned to Moonrise.")
  expect remark(tab).ends_with("changed pitch. {of_slack_spans}")
  expect tab.texts(css(".tune"))
    == [if of_slack_spans.contains("stayed slack") { "Take in" } else { "In tune" }]
  wait(4s)
}

test "Tune keeps a span that a cut left barely taut" {
  set_time_limit(120s)
  tab = open(tool: "Cut")
  click(tab, (750, 351))
  wait(4s)
  expect spans(tab) == (67, 5)
  expect_to_tune(tab, "3 spans were taken in.")
  expect spans(tab) == (70, 2)
}

test "Tune keeps every taut span of an orb that has lost a spoke" {
  set_time_limit(120s)
  tab = open(tool: "Cut")
  click(tab, (732, 685))
  wait(4s)
  expect spans(tab) == (59, 13)
  expect_to_tune(tab, "9 spans were taken in. 2 spans stayed slack.")
  expect spans(tab) == (68, 4)
}

// The pitches that a sweep through the middle of the web sounds. Escape forgets where the pointer
// was, so that it plucks nothing on its way there.
fn pitches_across(tab: BrowserTab) -> Map<Int, F64> {
  tab.press("escape")
  sweep(tab, (350, 380), (850, 380))
  _ = heard()
  sounding()
}

// A web never comes to rest in quite the same place twice, so this allows a cent.
fn are_alike(a: Map<Int, F64>, b: Map<Int, F64>) -> Bool {
  a.size == b.size
    and a.all((span, hertz) => b.get(span) is some(other) and other.is_near(hertz, 0.0006 * hertz))
}

test "Tune keeps every taut span of a cut rosette, and one Undo takes it back" {
  set_time_limit(120s)
  tab = open(tool: "Cut")
  weave(tab, "Rosette")
  click(tab, (673, 309))
  wait(4s)
  expect spans(tab) == (70, 3)
  untuned = pitches_across(tab)
  expect_to_tune(tab, "1 span was taken in.")
  expect spans(tab) == (71, 2) and not are_alike(pitches_across(tab), untuned)
  tab.click("Undo")
  expect are_alike(pitches_across(tab), untuned)
}

test "choosing another scale keeps a span that's barely taut" {
  // The thread sounds 34.3 Hz. Its nearest note is C1, at 32.7 Hz, where it would be slack.
  tab = open()
  tab.visit("/#moonrise_2.100-7.100-591900")
  expect spans(tab) == (1, 0)
  tab.type("Scale", "Mist")
  wait(1s)
  expect remark(tab) == "Tuned to Mist. 1 span changed pitch." and heard() == ["D1"]
}

test "a span that can't be tuned safely goes on sounding, and the button goes on counting it" {
  // The stub is barely taut. It can go no higher, and would be slack on the note below.
  tab = open()
  tab.visit("/#{webs.in_scale(:moonrise, webs.stuck_stub(223_229))}")
  expect spans(tab) == (2, 1)
  tab.type("Scale", "Mist")
  expect remark(tab) == "Tuned to Mist. 1 span changed pitch. 1 span stayed out of tune."
  wait(4s)
  expect spans(tab) == (2, 1) and not tab.is_disabled("Tune 1")

  // Once the light thread is taken in, the stub can be tuned.
  tab.click("Tune 1")
  expect remark(tab) == "Tuned to Mist. 1 span changed pitch. 1 span was taken in."
  expect tab.is_disabled("In tune")
}

test "a span that's in the scale but off its bead's note counts as out of tune" {
  tab = open()
  tab.visit("/#{webs.bridge}-55")
  tab.click("Tune 1")
  expect remark(tab) == "Tuned to Moonrise. 1 span changed pitch."
  wait(2s)
  expect heard() == ["G3"] and tab.is_disabled("In tune")
}

test "a span that would be slack on its bead's note goes on counting as out of tune" {
  tab = open()
  tab.visit("/#{webs.bridge}-24")
  tab.click("Tune 1")
  expect remark(tab) == "Tuned to Moonrise. 1 span changed pitch. 1 span stayed out of tune."
  wait(4s)
  expect spans(tab) == (1, 0) and not tab.is_disabled("Tune 1")
}

// What Reel shows for the middle of each span, once the web is at rest.
fn sung(tab: BrowserTab) -> List<Text> {
  wait(6s)
  tab.click("Reel")
  List.filled_by(tab.count(css(".span")), span => {
    (x, y) = middle_of(tab, span)
    point(tab, x, y)
    tab.texts(css(".reading text")).join(", ")
  })
}

test "a slack span is taken in to its lowest note, with no bead, as one step" {
  set_time_limit(120s)
  tab = open(webs.one_slack)
  tab.click("Take in")
  expect remark(tab) == "Tuned to Moonrise. 1 span was taken in." and tab.is_disabled("In tune")
  expect sung(tab) == ["C2"] and beads(tab) == 0
  tab.click("Undo")
  expect link(tab) == webs.one_slack and not tab.is_disabled("Take in")
}

test "a slack span that has a bead goes on to its note, or to the one that stands in for it" {
  set_time_limit(120s)
  (scale, note) = each((Scale.moonrise, "A3"), (Scale.midnight, "B♭3"))
  tab = open(webs.in_scale(scale, "{webs.one_slack}-57"))
  tab.press("t")
  expect sung(tab) == ["{note}, bead A3"] and link(tab).ends_with("-57")
}

test "a span that comes taut by another's pull counts as taken in" {
  set_time_limit(120s)
  tab = open(webs.slack_pair)
  tab.click("Take in")
  expect remark(tab) == "Tuned to Moonrise. 2 spans were taken in."
  expect sung(tab) == ["E4", "C2"] and beads(tab) == 0
}

test "the button counts only taut spans, and tuning and taking in are one step" {
  set_time_limit(120s)
  web = "{webs.one_slack}_3.100-8.100-530000"
  tab = open(web)
  tab.click("Tune 1")
  expect remark(tab) == "Tuned to Moonrise. 1 span changed pitch. 1 span was taken in."
  expect sung(tab) == ["C2", "E3"]
  tab.click("Undo")
  expect link(tab) == web
}

// Opening a link is a step, so one Undo leaves it for the orb.
test "a press that takes nothing in says so, and is no step" {
  web = webs.hanging_loop + each("", "_6.100-7.100-210000")
  tab = open(web)
  tab.click("Take in")
  expect remark(tab) == "Tuned to Moonrise. 3 spans stayed slack."
  expect link(tab) == web and not tab.is_disabled("Take in")
  tab.click("Undo")
  expect spans(tab) == (71, 0)
}

test "loose spans give Tune nothing to do" {
  web = webs.cut_bridge
  tab = open(web)
  hint = remark(tab)
  tab.press("t")
  expect tab.is_disabled("In tune") and remark(tab) == hint and link(tab) == web
  tab.click("Undo")
  expect spans(tab) == (71, 0)
}

test "choosing a scale takes nothing in" {
  tab = open(webs.one_slack)
  tab.type("Scale", "Midnight")
  expect remark(tab) == "Tuned to Midnight."
    and link(tab) == webs.in_scale(:midnight, webs.one_slack)
  expect not tab.is_disabled("Take in")
}

// The cut also leaves eight loose halves, which are in neither count.
test "after a cut down the orb, the page's counts are those of the web as it comes to rest" {
  set_time_limit(180s)
  tab = open()
  tab.click("Cut")
  drag(tab, (820, 20), (820, 680))
  expect remark(tab).ends_with("23 spans went slack.")
  wait(each(0s, 6s))
  tab.click(css(".tune"))
  expect remark(tab).ends_with("changed pitch. 21 spans were taken in. 2 spans stayed slack.")
  wait(10s)
  expect spans(tab) == (44 + 21, 8 + 2) and beads(tab) == 0 and tab.is_visible("Take in")
}

// One press hasn't time to rule out all the loops.
test "on a large web, each press goes on from where the last one stopped" {
  set_time_limit(180s)
  tab = open(webs.loops_and_one_slack(79))
  tab.press("t")
  expect remark(tab) == "Tuned to Moonrise. 238 spans stayed slack."
  for _ in 0..60 {
    if not remark(tab).contains("taken in") { tab.press("t") }
  }

  expect remark(tab) == "Tuned to Moonrise. 1 span was taken in. 237 spans stayed slack."
}

test "a press leaves ten spans on their beads' notes, and says that the eleventh stayed off its own" {
  tab = open(webs.beads_at_odds)
  tab.click("Tune 1")
  expect remark(tab) == "Tuned to Blossom. 1 span stayed out of tune." and tab.is_enabled("Tune 1")
}

test "a press counts five slack spans truly, and every one that it takes in can be heard" {
  set_time_limit(120s)
  tab = open(webs.shrinks_to_a_speck)
  tab.press("t")
  expect remark(tab) == "Tuned to Mist. 5 spans were taken in."
  wait(6s)
  pitches = read(link(tab)).pitches().values()
  expect spans(tab) == (5, 0) and pitches.size == 5 and pitches.all(hertz => hertz <= 12_000.0)
}

test "the help says that Tune takes in slack spans" {
  tab = open(webs.one_slack)
  tab.click("How to play")
  expect tab.has_text(css(".help"), "also takes in slack spans")
}

test "undoing a change of scale brings back the old scale" {
  tab = open()
  tab.type("Scale", "Blossom")
  tab.click("Undo")
  expect tab.value("Scale") == "moonrise" and tab.is_disabled("In tune")
}

// The bead is for G9, which is 12,544 Hz.
test "a press won't follow a bead above 12 kHz, but choosing a scale does" {
  web = "{webs.bridge}-127"
  tab = open(web)
  tab.click("Tune 1")
  expect remark(tab) == "Tuned to Moonrise. 1 span stayed out of tune." and link(tab) == web
  tab.type("Scale", "Midnight")
  expect remark(tab) == "Tuned to Midnight. 1 span changed pitch." and tab.is_disabled("In tune")
  expect link(tab) == "midnight_2.100-7.100-15636-127"
}

test "choosing a scale may take spans off their beads' notes" {
  tab = open(webs.in_scale(:mist, webs.beads_at_odds))
  tab.type("Scale", "Blossom")
  expect remark(tab) == "Tuned to Blossom. 3 spans changed pitch. 2 spans stayed out of tune."
  expect tab.is_enabled("Tune 2")
}
