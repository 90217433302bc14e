// The blade and moving silk, as a player meets them.
import test_tabs { BrowserTab, css, wait }
import ./audio/speaker { Speaker }
import ./helpers {
  SilentSpeaker, drag, link, open, open_fork, point, remark, spans, start_drag, weave,
}
import ./rules/helpers as rules { are_trees_joined, read }

with test_tabs, Speaker = SilentSpeaker {}

test "a stroke down the orb in one jump cuts 12 spans, and parts it" {
  tab = open(tool: "Cut")
  expect are_trees_joined(read(link(tab)))
  drag(tab, (610, 20), (610, 790))
  expect remark(tab) == "Cut 12 spans. 16 spans changed pitch. 43 spans went slack."
  expect not are_trees_joined(read(link(tab)))
}

test "so does one that pauses halfway, and it's one step" {
  set_time_limit(120s)
  tab = open(tool: "Cut")
  whole = link(tab)
  start_drag(tab, (610, 20), (610, 340))
  wait(1s)
  point(tab, 610, 790)
  tab.pointer_up()
  expect not are_trees_joined(read(link(tab)))
  tab.click("Undo")
  expect link(tab) == whole and spans(tab) == (71, 0) and tab.is_disabled("Undo")
}

test "a stroke at a steady speed parts the orb and the rosette" {
  set_time_limit(180s)
  tab = open(tool: "Cut")
  weave(tab, each("Orb web", "Rosette"))
  moves = 10 * each(1, 2, 3)
  start_drag(tab, (610, 20), (610, 20))
  for move in 1..=moves {
    wait(100ms)
    point(tab, 610, 20 + 770 * move / moves)
  }

  tab.pointer_up()
  expect not are_trees_joined(read(link(tab)))
}

// The stem holds the middle of the bridge down at (600, 364). Without it, that is at (600, 288).
fn open_fork_to_cut() -> BrowserTab {
  tab = open_fork()
  wait(2s)
  tab.click("Cut")
  tab
}

test "silk that springs into a blade is cut there and then, though the hand is still" {
  set_time_limit(120s)
  tab = open_fork_to_cut()
  start_drag(tab, (450, 550), (650, 550))
  for (x, y) in [(950, 420), (950, 200), (700, 200), (700, 305)] { point(tab, x, y) }
  expect tab.count(css(".span")) == 3 + 1
  wait(1s)
  expect tab.count(css(".span")) == 3 + 2
  tab.pointer_up()
  expect remark(tab).starts_with("Cut 2 spans.")
}

test "but a slow click cuts only its one span, when it's let go" {
  set_time_limit(120s)
  tab = open_fork_to_cut()
  drag(tab, (450, 550), (650, 550))
  start_drag(tab, (700, 300), (700, 300))
  wait(1s)
  expect tab.count(css(".span")) == 3 + 1
  tab.pointer_up()
  expect remark(tab).starts_with("Cut 1 span.") and tab.count(css(".span")) == 3 + 2
}
