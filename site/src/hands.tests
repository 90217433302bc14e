import test_tabs { css, wait }
import ./audio/speaker { Speaker }
import ./helpers { SilentSpeaker, lose_release, open_bridge }

with test_tabs, Speaker = SilentSpeaker {}

test "a finger and the keys' pointer go on through a long press, and whatever the mouse does" {
  set_time_limit(120s)
  tab = open_bridge()
  tab.finger_down(css(".web"), 500.0, 290.0)
  tab.finger_move(css(".web"), 455.0, 715.0)
  tab.focus(css(".web"))
  for _ in 0..8 { tab.press("down") }
  tab.press("space")
  wait(2s)
  lose_release(tab)
  expect tab.count(css(".cast")) == 2
  tab.finger_up()
  expect tab.count(css(".span")) == 3
}
