// Tune and slack silk, as a player meets them.
import test_tabs { BrowserTab, css, open_tab, wait }
import ./audio/speaker { Speaker }
import ./helpers { SilentSpeaker, beads, drag, link, middle_of, open, point, remark, spans }
import ./rules/piece { Piece }

with test_tabs, Speaker = SilentSpeaker {}

const one_slack = "moonrise_2.100-7.100-900000"
const hanging_loop = "moonrise_2.100-0-100000_0-1-50000_0-1-60000"

fn open_web(web: Str) -> BrowserTab {
  tab = open_tab("/#{web}")
  tab.set_frame_rate(20)
  tab
}

// What Reel shows for the middle of each span, once the web is at rest.
fn sung(tab: BrowserTab) -> List<Text> {
  wait(6s)
  tab.click("Reel")
  List.filled_by(tab.count(css(".span")), span => {
    (x, y) = middle_of(tab, span)
    point(tab, x, y)
    tab.texts(css(".reading text")).join(", ")
  })
}

test "a slack span is taken in to its lowest note, with no bead, as one step" {
  set_time_limit(120s)
  tab = open_web(one_slack)
  tab.click("Take in")
  expect remark(tab) == "Tuned to Moonrise. 1 span was taken in." and tab.is_disabled("In tune")
  expect sung(tab) == ["C2"] and beads(tab) == 0
  tab.click("Undo")
  expect link(tab) == one_slack and not tab.is_disabled("Take in")
}

test "one that has a bead goes on to its note, or to the one that stands in for it" {
  set_time_limit(120s)
  (scale, note) = each(("moonrise", "A3"), ("midnight", "B♭3"))
  tab = open_web("{scale}_2.100-7.100-900000-57")
  tab.press("t")
  expect sung(tab) == ["{note}, bead A3"] and link(tab).ends_with("-57")
}

test "one that comes taut by another's pull counts as taken in" {
  set_time_limit(120s)
  tab = open_web("moonrise_2.100-0-100000_0-7.100-900000")
  tab.click("Take in")
  expect remark(tab) == "Tuned to Moonrise. 2 spans were taken in."
  expect sung(tab) == ["E4", "C2"] and beads(tab) == 0
}

test "the button counts only taut spans, and tuning and taking in are one step" {
  set_time_limit(120s)
  web = "{one_slack}_3.100-8.100-530000"
  tab = open_web(web)
  tab.click("Tune 1")
  expect remark(tab) == "Tuned to Moonrise. 1 span changed pitch. 1 span was taken in."
  expect sung(tab) == ["C2", "E3"]
  tab.click("Undo")
  expect link(tab) == web
}

// Opening a link is a step, so one Undo leaves it for the orb.
test "a press that takes nothing in says so, and is no step" {
  web = hanging_loop + each("", "_6.100-7.100-210000")
  tab = open_web(web)
  tab.click("Take in")
  expect remark(tab) == "Tuned to Moonrise. 3 spans stayed slack."
  expect link(tab) == web and not tab.is_disabled("Take in")
  tab.click("Undo")
  expect spans(tab) == (71, 0)
}

test "loose spans give Tune nothing to do" {
  web = "moonrise_2.100-0-252699_1-7.100-257018"
  tab = open_web(web)
  hint = remark(tab)
  tab.press("t")
  expect tab.is_disabled("In tune") and remark(tab) == hint and link(tab) == web
  tab.click("Undo")
  expect spans(tab) == (71, 0)
}

test "choosing a scale takes nothing in, and the controls keep to two rows on a phone" {
  tab = open_web(one_slack)
  tab.type("Scale", "Midnight")
  expect remark(tab) == "Tuned to Midnight." and link(tab) == "midnight_2.100-7.100-900000"
  expect not tab.is_disabled("Take in")
  tab.resize(each(360, 390), 800)
  expect Set.of(tab.bounding_boxes(css(".controls > div")).map(box => box.y.to_fixed(0))).size == 2
}

// The cut also leaves eight loose halves, which are in neither count.
test "after a cut down the orb, the page's counts are those of the web as it comes to rest" {
  set_time_limit(180s)
  tab = open()
  tab.click("Cut")
  drag(tab, (820, 20), (820, 680))
  expect remark(tab).ends_with("23 spans went slack.")
  wait(each(0s, 6s))
  tab.click(css(".tune"))
  expect remark(tab).ends_with("changed pitch. 21 spans were taken in. 2 spans stayed slack.")
  wait(10s)
  expect spans(tab) == (44 + 21, 8 + 2) and beads(tab) == 0 and tab.is_visible("Take in")
}

// Only the last span can be taken in, and one press hasn't time to rule out all the loops.
test "on a large web, each press goes on from where the last one stopped" {
  set_time_limit(180s)
  loops = List.filled_by(79, i => {
    (top, bottom) = (2 * i, 2 * i + 1)
    "_1.{20 + i}-{top}-100000_{top}-{bottom}-50000_{top}-{bottom}-60000"
  })

  tab = open_web("moonrise{loops.join("")}_6.100-7.100-900000")
  tab.press("t")
  expect remark(tab) == "Tuned to Moonrise. 238 spans stayed slack."
  for _ in 0..60 {
    if not remark(tab).contains("taken in") { tab.press("t") }
  }

  expect remark(tab) == "Tuned to Moonrise. 1 span was taken in. 237 spans stayed slack."
}

test "a press leaves ten spans on their beads' notes, and says that the eleventh stayed off its own" {
  tab = open_web(
    "blossom_0-1-245940-48_1.38-2-135636-67_6.51-0-66561-86_0-3-372726-55_3-1-154444-68_0.94-2-184652-72_4-5-131792-55_2-6.51-523505-51_1-4-43270-74_2-5-74828-84_5-3-17945-108_4-6-58115_7-9.85-58115"
  )
  tab.click("Tune 1")
  expect remark(tab) == "Tuned to Blossom. 1 span stayed out of tune." and tab.is_enabled("Tune 1")
}

test "a press counts five slack spans truly, and every one that it takes in can be heard" {
  set_time_limit(120s)
  tab = open_web("mist_5.32-0-490314_1-0-264670_1-2-562611_0-2-304793-60_2-5.96-160383")
  tab.press("t")
  expect remark(tab) == "Tuned to Mist. 5 spans were taken in."
  wait(6s)
  pitches = Piece.parse(link(tab))?.harp.pitches().values() else panic("the link is a web")
  expect spans(tab) == (5, 0) and pitches.size == 5 and pitches.all(hertz => hertz <= 12_000.0)
}

test "the help says that Tune takes in slack spans" {
  tab = open_web(one_slack)
  tab.click("How to play")
  expect tab.has_text(css(".help"), "also takes in slack spans")
}
