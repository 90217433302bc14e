// The blade and moving silk, as a player meets them.
import test_tabs { BrowserTab, css, wait }
import ./audio/speaker { Speaker }
import ./helpers {
  SilentSpeaker, drag, link, open, open_fork, point, remark, spans, start_drag, weave,
}

with test_tabs, Speaker = SilentSpeaker {}

// Whether a path of silk leads from one tree to the other. In a link, the left tree's branches are
// numbered 0 to 4, and the right's 5 to 9.
fn are_trees_joined(tab: BrowserTab) -> Bool {
  ties = link(tab).split('_').list()[1..].map(span => span.split('-').list()[..2].map(end => {
    (branch, some(_)) = end.cut('.') else return "knot {end}"
    if branch < "5" { "left" } else { "right" }
  }))

  var reached = Set<Text>()
  reached.add("left")
  for _ in ties {
    for ends in ties {
      if ends.any(end => reached.has(end)) { reached.extend(ends) }
    }
  }

  reached.has("right")
}

fn open_to_cut(pattern: Str) -> BrowserTab {
  tab = open()
  if pattern != "Orb web" { weave(tab, pattern) }
  tab.click("Cut")
  tab
}

test "a stroke down the orb in one jump cuts 12 spans, and parts it" {
  tab = open_to_cut("Orb web")
  expect are_trees_joined(tab)
  drag(tab, (610, 20), (610, 790))
  expect remark(tab) == "Cut 12 spans. 16 spans changed pitch. 43 spans went slack."
  expect not are_trees_joined(tab)
}

test "so does one that pauses halfway, and it's one step" {
  set_time_limit(120s)
  tab = open_to_cut("Orb web")
  whole = link(tab)
  start_drag(tab, (610, 20), (610, 340))
  wait(1s)
  point(tab, 610, 790)
  tab.pointer_up()
  expect not are_trees_joined(tab)
  tab.click("Undo")
  expect link(tab) == whole and spans(tab) == (71, 0) and tab.is_disabled("Undo")
}

test "a stroke at a steady speed parts the orb and the rosette" {
  set_time_limit(180s)
  tab = open_to_cut(each("Orb web", "Rosette"))
  moves = 10 * each(1, 2, 3)
  start_drag(tab, (610, 20), (610, 20))
  for move in 1..=moves {
    wait(100ms)
    point(tab, 610, 20 + 770 * move / moves)
  }

  tab.pointer_up()
  expect not are_trees_joined(tab)
}

// The stem holds the middle of the bridge down at (600, 364). Without it, that is at (600, 288).
fn open_fork_to_cut() -> BrowserTab {
  tab = open_fork()
  wait(2s)
  tab.click("Cut")
  tab
}

test "silk that springs into a blade is cut there and then, though the hand is still" {
  set_time_limit(120s)
  tab = open_fork_to_cut()
  start_drag(tab, (450, 550), (650, 550))
  for (x, y) in [(950, 420), (950, 200), (700, 200), (700, 305)] { point(tab, x, y) }
  expect tab.count(css(".span")) == 3 + 1
  wait(1s)
  expect tab.count(css(".span")) == 3 + 2
  tab.pointer_up()
  expect remark(tab).starts_with("Cut 2 spans.")
}

test "but a slow click cuts only its one span, when it's let go" {
  set_time_limit(120s)
  tab = open_fork_to_cut()
  drag(tab, (450, 550), (650, 550))
  start_drag(tab, (700, 300), (700, 300))
  wait(1s)
  expect tab.count(css(".span")) == 3 + 1
  tab.pointer_up()
  expect remark(tab).starts_with("Cut 1 span.") and tab.count(css(".span")) == 3 + 2
}
