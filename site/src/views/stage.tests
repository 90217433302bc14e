// How the scene and the controls share a screen.
import test_tabs { BrowserTab, css, open_blank_tab }
import ../audio/speaker { Speaker }
import ../helpers { SilentSpeaker, remark, spans, weave }

with test_tabs, Speaker = SilentSpeaker {}

const one_slack = "moonrise_2.100-7.100-900000"

fn open_with_touch(web: Str) -> BrowserTab {
  tab = open_blank_tab()
  tab.add_touch_screen()
  tab.visit("/#{web}")
  tab
}

fn rows(tab: BrowserTab) -> Int {
  Set.of(tab.bounding_boxes(css(".controls > div")).map(box => box.y.to_fixed(0))).size
}

test "on a phone, the controls take two rows, whatever the Tune button reads" {
  set_time_limit(120s)
  (web, label) = each(
    (one_slack, "Take in"),
    ("moonrise_2.100-7.100-542420", "In tune"),
    ("moonrise" + "_2.100-7.100-542420-84".repeat(20), "Tune 20"),
  )
  tab = open_with_touch(web)
  expect tab.is_visible(label)
  for (width, height) in [(360, 640), (375, 553), (390, 800)] {
    tab.resize(width, height)
    expect rows(tab) == 2
  }
}

test "on a small phone, a finger can spin from the tips of the lowest branches" {
  set_time_limit(120s)
  (width, height) = each((320, 568), (375, 553), (750, 342), (844, 390))
  tab = open_with_touch(one_slack)
  tab.resize(width, height)
  weave(tab, "Bare branches")
  tab.click("Spin")
  for (from, to) in [((455.0, 715.0), (900.0, 280.0)), ((750.0, 720.0), (305.0, 295.0))] {
    tab.finger_down(css(".web"), from.0, from.1)
    tab.finger_move(css(".web"), to.0, to.1)
    tab.finger_up()
    expect remark(tab).starts_with("The new thread sings")
  }

  expect spans(tab) == (2, 0)
}
