import test_tabs { BrowserTab, css }
import ./audio/speaker { Speaker }
import ./helpers { SilentSpeaker, open, spans, weave }

with test_tabs, Speaker = SilentSpeaker {}

fn is_on(tab: BrowserTab, button: Str) -> Bool { tab.attribute(button, "aria-pressed") == "true" }

test "M mutes just after a scale was chosen, and doesn't choose one that begins with M" {
  tab = open()
  tab.type("Scale", "Blossom")
  tab.press_in("Scale", "m")
  expect tab.value("Scale") == "blossom" and is_on(tab, "Mute")
}

test "M that's held a little too long still mutes" {
  tab = open()
  tab.key_down("m")
  tab.key_repeat("m")
  tab.key_up("m")
  expect is_on(tab, "Mute")
}

test "a key presses its button once, wherever the focus is and however long it's held" {
  (key, button) = each(("s", "Spin"), ("c", "Cut"), ("e", "Reel"), ("r", "Rain"), ("m", "Mute"))
  tab = open()
  tab.focus(each("Scale", "New web", "Rain", css(".web")))
  tab.key_down(key)
  for _ in 0..3 {
    expect is_on(tab, button)
    tab.key_repeat(key)
  }
}

test "Undo goes on for as long as its keys are held" {
  tab = open()
  weave(tab, "Lyre")
  weave(tab, "Bare branches")
  tab.key_down("ctrl")
  tab.key_down("z")
  tab.key_repeat("z")
  expect spans(tab) == (71, 0)
}

test "an open menu keeps its letters" {
  tab = open()
  tab.press_in("New web", "enter")
  tab.press("r")
  expect tab.is_focused("Rosette") and not is_on(tab, "Rain")
}
