// The Reel tool, as a player meets it.
import test_tabs { BrowserTab, css, open_tab, wait }
import ./audio/speaker { Speaker }
import ./helpers { SilentSpeaker, beads, drag, heard, link, open, point, remark, spans, start_drag }

with test_tabs, Speaker = SilentSpeaker {}

// One span, which sings D3.
const bridge = "moonrise_2.100-7.100-542420"
const middle = (600, 288)

const fork = "moonrise_2.100-0-270743_0-7.100-271677_0-4.100-355042"
const left_arm = (454, 330)
const right_arm = (740, 330)
const stem = (520, 540)

fn open_with_reel(web: Str) -> BrowserTab {
  tab = open_tab("/#{web}")
  tab.set_frame_rate(20)
  tab.click("Reel")
  tab
}

fn above(place: (Int, Int), steps: Int) -> (Int, Int) { (place.0, place.1 - 30 * steps) }

fn reel(tab: BrowserTab, place: (Int, Int), steps: Int) { drag(tab, place, above(place, steps)) }

// What the page shows beside the pointer.
fn shown(tab: BrowserTab) -> Text { tab.texts(css(".reading text")).join(", ") }

fn hover(tab: BrowserTab, place: (Int, Int)) -> Text {
  point(tab, place.0, place.1)
  shown(tab)
}

test "each 30 units is a step, which is shown and plucked, and the whole drag is one Undo" {
  set_time_limit(120s)
  tab = open_with_reel(bridge)
  expect hover(tab, middle) == "D3"
  tab.pointer_down()
  expect hover(tab, (600, 259)) == "D3" and heard().is_empty() and beads(tab) == 0
  expect hover(tab, (600, 258)) == "E3, bead E3" and heard().size == 1
  expect hover(tab, (700, 228)) == "G3, bead G3"
  tab.pointer_up()
  expect remark(tab) == "The span sings G3." and beads(tab) == 1
  wait(2s)
  expect heard() == ["G3"]
  tab.click("Undo")
  expect link(tab) == bridge and beads(tab) == 0
}

test "a span stops at the last note that it can hold, and the page says why" {
  set_time_limit(120s)
  (steps, note, why) = each(
    (
      12,
      "D5",
      "That span can't be reeled that way, since it would stretch to over twice its silk.",
    ),
    (-8, "C2", "That span can't be reeled any lower, since the notes end at C2."),
  )
  tab = open_with_reel(bridge)

  // A tall window leaves room to drag above the scene.
  tab.resize(700, 1200)
  start_drag(tab, middle, above(middle, steps))
  expect shown(tab) == "{note}, bead {note}" and remark(tab) == why
  tab.pointer_up()
  expect remark(tab) == "The span sings {note}."
}

test "reeling one arm retunes the others, which keep their silk" {
  set_time_limit(120s)
  tab = open_with_reel(fork)
  expect hover(tab, left_arm) == "E4 −48"
  tab.pointer_down()
  expect [1, 2, 3].map(steps => hover(tab, above(left_arm, steps)))
    == ["E4, bead E4", "G4, bead G4", "A4, bead A4"]
  tab.pointer_up()
  expect remark(tab) == "The span sings A4. 2 spans changed pitch."
  expect link(tab).ends_with("-69_0-7.100-271677_0-4.100-355042")
}

test "a bead keeps to its note through other scales, and a reload" {
  set_time_limit(120s)
  tab = open_with_reel(bridge)
  reel(tab, middle, 3)
  for (scale, note) in [("Midnight", "B♭3"), ("Mist", "A♭3"), ("Moonrise", "A3")] {
    if scale == "Moonrise" {
      tab.reload()
      tab.click("Reel")
    }

    tab.type("Scale", scale)
    expect hover(tab, middle) == "{note}, bead A3" and tab.is_disabled("In tune")
  }
}

test "slack silk is taken in, if that can make it taut" {
  set_time_limit(120s)
  slack = "moonrise_2.100-0-100000_0-7.100-900000"
  tab = open_with_reel(slack)
  expect hover(tab, (308, 350)) == "slack"
  reel(tab, (308, 350), 1)
  expect remark(tab) == "That span can't be reeled that way, since it would hang slack."
  expect link(tab) == slack
  reel(tab, (630, 679), 1)
  wait(4s)
  expect remark(tab) == "The span sings C2." and spans(tab) == (2, 0)
}

test "a drag that's dropped, or that returns to where it began, changes nothing" {
  set_time_limit(120s)
  tab = open()
  orb = link(tab)
  tab.click("Reel")
  expect hover(tab, (612, 189)) == "E3"
  start_drag(tab, (612, 189), above((612, 189), 5))
  expect shown(tab) == "E4, bead E4"
  if each(true, false) { tab.press("escape") } else { point(tab, 612, 189) }
  tab.pointer_up()
  expect link(tab) == orb and beads(tab) == 0 and tab.is_disabled("Undo")
}

test "so does one whose release is lost, or that a change of tool interrupts" {
  set_time_limit(120s)
  tab = open_with_reel(bridge)
  start_drag(tab, middle, above(middle, 2))
  match each("pointermove", "contextmenu", "p") {
    "p" => tab.press("p")
    event => tab.fire_event(css(".web"), event)
  }

  expect beads(tab) == 0
  point(tab, 600, 100)
  tab.pointer_up()
  expect link(tab) == bridge
}

test "a web that another tab saves isn't touched by the drag that it interrupts" {
  set_time_limit(120s)
  tab = open_with_reel(bridge)
  reel(tab, middle, 1)
  start_drag(tab, middle, above(middle, 2))
  tab.store(:local, "piece", "\"{fork}\"")
  point(tab, 600, 100)
  tab.pointer_up()
  expect link(tab) == fork
}

test "a tie or a cut takes the bead, and loose spans can't be reeled" {
  set_time_limit(120s)
  tab = open_with_reel(bridge)
  reel(tab, middle, 2)
  tab.click("Spin")
  drag(tab, (602, 288), (455, 715))
  expect tab.count(css(".span")) == 3 and beads(tab) == 0
  tab.click("Undo")
  expect beads(tab) == 1
  tab.click("Cut")
  drag(tab, (600, 250), (600, 330))
  wait(6s)
  expect spans(tab) == (0, 2) and beads(tab) == 0
  cut = link(tab)
  for half in [(312, 450), (905, 450)] {
    tab.click("Reel")
    reel(tab, half, 1)
    expect remark(tab) == "That span is loose, so it can't hold a note." and link(tab) == cut
  }
}

test "while one finger reels, another doesn't" {
  set_time_limit(120s)
  tab = open_with_reel("moonrise_2.100-7.100-542420_3.100-8.100-575000")
  tab.finger_down(css(".web"), 600.0, 288.0)
  tab.finger_down(css(".web"), 600.0, 513.0, finger: 2)
  tab.finger_move(css(".web"), 600.0, 420.0, finger: 2)
  tab.finger_move(css(".web"), 600.0, 220.0)
  for finger in each([1, 2], [2, 1]) { tab.finger_up(finger: finger) }

  expect link(tab).ends_with("-55_3.100-8.100-575000")
}
