// How the scene and the controls share a screen.
import test_tabs { BoundingBox, BrowserTab, css, open_blank_tab }
import ../audio/speaker { Speaker }
import ../helpers { SilentSpeaker, open, remark, spans, weave }
import ../rules/trees { Branch }
import ../rules/webs

with test_tabs, Speaker = SilentSpeaker {}

const twenty_out_of_tune = webs.repeated("{webs.bridge}-84", 20)

fn open_with_touch(web: Str) -> BrowserTab {
  tab = open_blank_tab()
  tab.add_touch_screen()
  tab.visit("/#{web}")
  tab
}

fn rows(tab: BrowserTab) -> Int {
  Set.of(tab.bounding_boxes(css(".controls > div")).map(box => box.y.to_fixed(0))).size
}

test "the controls fit a small phone" {
  tab = open()
  tab.resize(340, 640)
  expect tab.bounding_boxes(css("button, select, h1"))
    .all(box => box.x >= 0.0 and box.x + box.width <= 340.0)
}

test "the controls take two rows on an upright phone, and one on a phone that's on its side" {
  (width, height, count) = each((360, 740, 2), (740, 360, 1))
  tab = open()
  tab.resize(width, height)
  expect rows(tab) == count
}

test "with a mouse, the controls keep to two rows on a phone while the button reads Take in" {
  tab = open(webs.one_slack)
  tab.type("Scale", "Midnight")
  expect tab.is_enabled("Take in")
  tab.resize(each(360, 390), 800)
  expect rows(tab) == 2
}

test "on a touch screen, the controls take two rows, whatever the Tune button reads" {
  set_time_limit(120s)
  (web, label) =
    each((webs.one_slack, "Take in"), (webs.bridge, "In tune"), (twenty_out_of_tune, "Tune 20"))
  tab = open_with_touch(web)
  expect tab.is_visible(label)
  for (width, height) in [(360, 640), (375, 553), (390, 800)] {
    tab.resize(width, height)
    expect rows(tab) == 2
  }
}

test "on a small phone, a finger can spin from the tips of the lowest branches" {
  set_time_limit(120s)
  (width, height) = each((320, 568), (375, 553), (750, 342), (844, 390))
  tab = open_with_touch(webs.one_slack)
  tab.resize(width, height)
  weave(tab, "Bare branches")
  tab.click("Spin")
  for (from, to) in [((455.0, 715.0), (900.0, 280.0)), ((750.0, 720.0), (305.0, 295.0))] {
    tab.finger_down(css(".web"), from.0, from.1)
    tab.finger_move(css(".web"), to.0, to.1)
    tab.finger_up()
    expect remark(tab).starts_with("The new thread sings")
  }

  expect spans(tab) == (2, 0)
}

// The side branches that have a control within 40 of the scene's units of their tips.
fn covered_tips(tab: BrowserTab) -> List<Branch> {
  surface = tab.bounding_box(css(".web"))
  scale = min(surface.width / 1200.0, surface.height / 800.0)
  controls = tab.bounding_boxes(css(".controls > div, .actions"))
  Branch.all.filter(branch => {
    x = surface.x + surface.width / 2.0 + (branch.tip.x - 600.0) * scale
    y = surface.y + surface.height / 2.0 + (branch.tip.y - 400.0) * scale
    room = 40.0 * scale
    around = BoundingBox { x: x - room, y: y - room, width: 2.0 * room, height: 2.0 * room }
    not branch.is_trunk() and controls.any(box => box.overlaps(around))
  })
}

test "at any size, the controls are clear of the tips, in two rows at most, and easy to hit" {
  set_time_limit(180s)
  has_touch = each(true, false)
  tab = if has_touch { open_with_touch(twenty_out_of_tune) } else { open(twenty_out_of_tune) }
  for width in [320, 360, 375, 412, 480, 520, 568, 640, 667, 750, 810, 844, 932, 1280] {
    for height in [320, 342, 390, 480, 553, 640, 800] {
      tab.resize(width, height)
      expect (width, height, covered_tips(tab)) == (width, height, [])
      expect width < 360 or rows(tab) <= 2
    }

    for box in tab.bounding_boxes(css(".controls :is(button, select)")) {
      expect box.x >= 0.0 and box.x + box.width <= F64(width)
      expect not has_touch or min(box.width, box.height) >= 44.0
    }
  }
}
