// The Reel tool, as a player meets it.
import test_tabs { BrowserTab, css, open_tab, wait }
import ../audio/speaker { Speaker }
import ../helpers {
  SilentSpeaker, beads, choose_entry, click, drag, heard, link, listed, middle_of, open, open_fork,
  point, press_all, remark, saved, spans, start_drag, weave,
}
import ../rules/webs { bridge, fork }

with test_tabs, Speaker = SilentSpeaker {}

// These are on the bridge and on the fork.
const middle = (600, 288)
const left_arm = (454, 330)

fn above(place: (Int, Int), steps: Int) -> (Int, Int) { (place.0, place.1 - 30 * steps) }

fn reel(tab: BrowserTab, place: (Int, Int), steps: Int) { drag(tab, place, above(place, steps)) }

// What the page shows beside the pointer.
fn shown(tab: BrowserTab) -> Text { tab.texts(css(".reading text")).join(", ") }

fn hover(tab: BrowserTab, place: (Int, Int)) -> Text {
  point(tab, place.0, place.1)
  shown(tab)
}

test "each 30 units is a step, which is shown and plucked, and the whole drag is one Undo" {
  set_time_limit(120s)
  tab = open(bridge, tool: "Reel")
  expect hover(tab, middle) == "D3"
  tab.pointer_down()
  expect hover(tab, (600, 259)) == "D3" and heard().is_empty() and beads(tab) == 0
  expect hover(tab, (600, 258)) == "E3, bead E3" and heard().size == 1
  expect hover(tab, (700, 228)) == "G3, bead G3"
  tab.pointer_up()
  expect remark(tab) == "The span sings G3." and beads(tab) == 1
  wait(2s)
  expect heard() == ["G3"]
  tab.click("Undo")
  expect link(tab) == bridge and beads(tab) == 0
}

test "a span stops at the last note that it can hold, and the page says why" {
  set_time_limit(120s)
  (steps, note, why) = each(
    (
      12,
      "D5",
      "That span can't be reeled that way, since it would stretch to over twice its silk.",
    ),
    (-8, "C2", "That span can't be reeled any lower, since the notes end at C2."),
  )
  tab = open(bridge, tool: "Reel")

  // A tall window leaves room to drag above the scene.
  tab.resize(700, 1200)
  start_drag(tab, middle, above(middle, steps))
  expect shown(tab) == "{note}, bead {note}" and remark(tab) == why
  tab.pointer_up()
  expect remark(tab) == "The span sings {note}."
}

test "reeling one arm retunes the others, which keep their silk" {
  set_time_limit(120s)
  tab = open(fork, tool: "Reel")
  expect hover(tab, left_arm) == "E4 −48"
  tab.pointer_down()
  expect [1, 2, 3].map(steps => hover(tab, above(left_arm, steps)))
    == ["E4, bead E4", "G4, bead G4", "A4, bead A4"]
  tab.pointer_up()
  expect remark(tab) == "The span sings A4. 2 spans changed pitch."
  expect link(tab).ends_with("-69_0-7.100-271677_0-4.100-355042")
}

test "a bead keeps to its note through other scales, and a reload" {
  set_time_limit(120s)
  tab = open(bridge, tool: "Reel")
  reel(tab, middle, 3)
  for (scale, note) in [("Midnight", "B♭3"), ("Mist", "A♭3"), ("Moonrise", "A3")] {
    if scale == "Moonrise" {
      tab.reload()
      tab.click("Reel")
    }

    tab.type("Scale", scale)
    expect hover(tab, middle) == "{note}, bead A3" and tab.is_disabled("In tune")
  }
}

test "slack silk is taken in, if that can make it taut" {
  set_time_limit(120s)
  slack = webs.slack_pair
  tab = open(slack, tool: "Reel")
  expect hover(tab, (308, 350)) == "slack"
  reel(tab, (308, 350), 1)
  expect remark(tab) == "That span can't be reeled that way, since it would hang slack."
  expect link(tab) == slack
  reel(tab, (630, 679), 1)
  wait(4s)
  expect remark(tab) == "The span sings C2." and spans(tab) == (2, 0)
}

test "a reel that's dropped, or that returns to where it began, changes nothing" {
  set_time_limit(120s)
  tab = open()
  orb = link(tab)
  tab.click("Reel")
  expect hover(tab, (612, 189)) == "E3"
  start_drag(tab, (612, 189), above((612, 189), 5))
  expect shown(tab) == "E4, bead E4"
  if each(true, false) { tab.press("escape") } else { point(tab, 612, 189) }
  tab.pointer_up()
  expect link(tab) == orb and beads(tab) == 0 and tab.is_disabled("Undo")
}

test "a reel changes nothing if its release is lost, or a change of tool interrupts it" {
  set_time_limit(120s)
  tab = open(bridge, tool: "Reel")
  start_drag(tab, middle, above(middle, 2))
  match each("pointermove", "contextmenu", "p") {
    "p" => tab.press("p")
    event => tab.fire_event(css(".web"), event)
  }

  expect beads(tab) == 0
  point(tab, 600, 100)
  tab.pointer_up()
  expect link(tab) == bridge
}

test "a web that another tab saves isn't touched by the drag that it interrupts" {
  set_time_limit(120s)
  tab = open(bridge, tool: "Reel")
  reel(tab, middle, 1)
  start_drag(tab, middle, above(middle, 2))
  tab.store(:local, "piece", "\"{fork}\"")
  point(tab, 600, 100)
  tab.pointer_up()
  expect link(tab) == fork
}

test "a tie or a cut takes the bead, and loose spans can't be reeled" {
  set_time_limit(120s)
  tab = open(bridge, tool: "Reel")
  reel(tab, middle, 2)
  tab.click("Spin")
  drag(tab, (602, 288), (455, 715))
  expect tab.count(css(".span")) == 3 and beads(tab) == 0
  tab.click("Undo")
  expect beads(tab) == 1
  tab.click("Cut")
  drag(tab, (600, 250), (600, 330))
  wait(6s)
  expect spans(tab) == (0, 2) and beads(tab) == 0
  cut = link(tab)
  for half in [(312, 450), (905, 450)] {
    tab.click("Reel")
    reel(tab, half, 1)
    expect remark(tab) == "That span is loose, so it can't hold a note." and link(tab) == cut
  }
}

test "while one finger reels, others neither reel nor add a bead" {
  set_time_limit(120s)
  tab = open("{bridge}_3.100-8.100-575000", tool: "Reel")
  tab.finger_down(css(".web"), 600.0, 288.0)
  tab.finger_down(css(".web"), 600.0, 513.0, finger: 2)
  tab.finger_move(css(".web"), 600.0, 420.0, finger: 2)
  tab.finger_move(css(".web"), 600.0, 220.0)
  tab.finger_down(css(".web"), 700.0, 511.0, finger: 3)
  tab.finger_up(finger: 3)
  for finger in each([1, 2], [2, 1]) { tab.finger_up(finger: finger) }

  expect link(tab).ends_with("-55_3.100-8.100-575000")
}

test "a click puts on a bead for the nearest note, another takes it off, and each can be undone" {
  set_time_limit(120s)
  tab = open(fork, tool: "Reel")
  beaded = fork.replace("270743", "270743-64")
  click(tab, left_arm)
  expect shown(tab) == "E4 −48, bead E4" and remark(tab) == "The span has a bead for E4."
  expect link(tab) == beaded

  // A click may wobble.
  drag(tab, left_arm, (460, 310))
  expect remark(tab) == "The bead is off." and link(tab) == fork
  tab.click("Undo")
  expect link(tab) == beaded
}

test "a click takes a slack span's bead off, but puts none on" {
  set_time_limit(120s)
  tab = open("moonrise_2.100-0-100000-60_0-7.100-900000", tool: "Reel")
  expect hover(tab, (308, 350)) == "slack, bead C4"
  click(tab, (308, 350))
  click(tab, (308, 350))
  expect remark(tab) == "A slack span has no note for a bead to keep." and beads(tab) == 0
  tab.click("Undo")
  expect beads(tab) == 1
}

test "a drag to the side isn't a click, and nor is a step that's refused" {
  set_time_limit(120s)
  web = "moonrise_2.100-7.100-100000"
  tab = open(web, tool: "Reel")
  drag(tab, middle, each((700, 288), above(middle, 1)))
  expect link(tab) == web
}

fn fork_notes(tab: BrowserTab) -> List<Text> {
  wait(3s)
  List.filled_by(3, span => hover(tab, middle_of(tab, span)))
}

test "Tune brings a span back to its bead's note, and to the nearest once the bead is off" {
  set_time_limit(120s)
  tab = open(fork, tool: "Reel")
  reel(tab, left_arm, 3)
  wait(3s)
  reel(tab, middle_of(tab, 2), 7)
  expect remark(tab) == "The span sings C5. 2 spans changed pitch."
  expect fork_notes(tab)[0] == "B4 +12, bead A4"
  tab.click("Tune 2")
  expect fork_notes(tab) == ["A4, bead A4", "C5", "C5, bead C5"]
  tab.click("Undo")
  click(tab, middle_of(tab, 0))
  tab.click("Tune 2")
  expect fork_notes(tab) == ["C5", "C5", "C5, bead C5"]
}

test "a pattern with a bead can be shared, and is kept in Earlier webs" {
  set_time_limit(120s)
  tab = open()
  weave(tab, "Lyre")
  lyre = link(tab)
  tab.click("Reel")
  click(tab, (456, 442))
  beaded = link(tab)
  expect remark(tab) == "The span has a bead for A2."
  expect beaded != lyre and beaded.replace("-45_", "_") == lyre
  friend = open_tab("/#{beaded}", browser: "friend")
  friend.click("Reel")
  expect hover(friend, (456, 442)) == "A2, bead A2"
  weave(tab, "Rosette")
  tab.reload()
  expect listed(tab) == ["Moonrise 17 spans"]
  choose_entry(tab, 0)
  expect link(tab) == beaded
}

// The keys' pointer is left on the bridge.
fn open_with_keys() -> BrowserTab {
  tab = open_tab("/#{bridge}")
  tab.press_in(css(".web"), "e")
  for _ in 0..8 { tab.press("down") }
  tab
}

test "a span can be reeled with the keys alone" {
  tab = open_with_keys()
  press_all(tab, "space up up left shift+up down space")
  expect remark(tab) == "The span sings G3." and shown(tab) == "G3, bead G3"
  tab.press("ctrl+z")
  tab.press("right")
  expect shown(tab) == "D3"
}

test "a key's step that's refused doesn't count" {
  tab = open_with_keys()
  press_all(tab, "space{" up".repeat(12)} down space")
  expect remark(tab) == "The span sings C5."
}

test "the keys can click, come back to the start, or drop the span" {
  (keys, bead) = each(("space space", "-50"), ("space up down space", ""), ("space up escape", ""))
  tab = open_with_keys()
  press_all(tab, keys)
  expect link(tab) == bridge + bead
}

test "on a phone, the note is on the screen and clear of the finger, wherever that goes" {
  set_time_limit(120s)
  tab = open(bridge, tool: "Reel")
  tab.resize(390, 800)
  tab.finger_down(css(".web"), 600.0, 288.0)
  surface = tab.bounding_box(css(".web"))
  scale = surface.width / 1200.0
  for (x, y) in [(600.0, 220.0), (160.0, 40.0), (1040.0, -150.0), (599.0, 900.0)] {
    tab.finger_move(css(".web"), x, y)
    finger_x = surface.x + x * scale
    finger_y = surface.y + surface.height / 2.0 + (y - 400.0) * scale
    note = tab.bounding_box(css(".reading .note"))
    expect note.x > 0.0 and note.x + note.width < 390.0 and note.y > 0.0 and note.height > 20.0
    expect note.y < finger_y and (note.x + note.width / 2.0 - finger_x).abs() > 60.0
  }
}

test "a press on nothing, or a step down on a slack span, says why it changes nothing" {
  tab = open(webs.one_slack, tool: "Reel")
  click(tab, (600, 60))
  expect remark(tab) == "Press on a span to reel it."
  drag(tab, (619, 633), (619, 673))
  expect remark(tab) == "That span is slack already. Reel it up to take it in."
  expect link(tab) == webs.one_slack
}

test "reeling a link's web lists the player's own, which one Undo saves again" {
  set_time_limit(120s)
  tab = open_fork()
  own = saved(tab)
  tab.visit("/#{webs.from_a_friend}")
  tab.click("Reel")
  drag(tab, middle, (600, 250))
  expect remark(tab) == "The span sings E3." and saved(tab) == "mist_2.100-7.100-530858-52"
  expect listed(tab) == ["Moonrise 3 spans"]
  tab.click("Undo")
  expect saved(tab) == own and listed(tab) == ["Moonrise 3 spans"]
}
