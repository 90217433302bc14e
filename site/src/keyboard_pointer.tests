import test_tabs { BrowserTab, css, wait }
import ./audio/speaker { Speaker }
import ./helpers { SilentSpeaker, heard, link, open, press_all, remark, weave }
import ./rules/trees { Branch }

with test_tabs, Speaker = SilentSpeaker {}

fn drawn_at(tab: BrowserTab, axis: Str) -> F64 {
  tab.attribute(css(".pointer"), axis)?.to_float() else panic("the pointer is always drawn")
}

// Moves the pointer as near to a point as the keys can take it, with Shift for the last stretch.
fn steer(tab: BrowserTab, x: F64, y: F64) {
  tab.focus(css(".web"))
  for (axis, goal, less, more) in [("cx", x, "left", "right"), ("cy", y, "up", "down")] {
    for _ in 0..70 {
      gap = goal - drawn_at(tab, axis)
      if gap.abs() <= 0.5 { break }
      key = if gap < 0.0 { less } else { more }
      tab.press(if gap.abs() < step { "shift+{key}" } else { key })
    }
  }
}

test "the keys can cut just the middle one of three threads that lie close together" {
  set_time_limit(120s)
  tab = open()

  // These cross the middle at heights of 287.5, 289.3 and 291.
  tab.visit("/#mist_2.100-7.100-580000_2.98-7.100-585000_2.96-7.100-590000")
  tab.press("c")
  steer(tab, 600.0, 289.0)
  tab.press("space")
  tab.press("space")
  web = link(tab)
  expect ["2.100", "2.98", "2.96"].map(end => web.contains("_{end}-7.100-")) == [true, false, true]
}

test "the keys can point at both ends of every branch" {
  set_time_limit(120s)
  goal = each(Branch.all).at_rest().point(each(0.0, 1.0))
  tab = open()
  tab.visit("/#mist")
  steer(tab, goal.x, goal.y)
  expect at(drawn_at(tab, "cx"), drawn_at(tab, "cy")).distance_to(goal) < 1.0
}

test "a thread can be spun and plucked with the keys alone" {
  tab = open()
  weave(tab, "Bare branches")
  tab.press_in(css(".web"), "s")
  press_all(tab, "{"left ".repeat(9)}{"up ".repeat(4)}space {"right ".repeat(19)}space")

  // 320 units at a tension of 0.146 would sound 239 Hz, which is just nearer A3 than C4.
  expect remark(tab) == "The new thread sings A3."
  wait(7s)
  press_all(tab, "left ".repeat(9))
  expect heard().is_empty()
  tab.press("up")
  expect heard() == ["A3"]
}
