import test_tabs { BrowserTab, open_blank_tab, open_tab }
import ./audio/speaker { Speaker }
import ./helpers {
  SilentSpeaker, drag, link, open, open_bridge, open_two_threads, spans, start_drag, weave,
}
import ./rules/notes { Scale }
import ./rules/webs

with test_tabs, Speaker = SilentSpeaker {}

const one_thread = "/#{webs.from_a_friend}"

test "a reload keeps what was spun, and what was undone" {
  tab = open_bridge()
  drag(tab, (602, 288), (455, 715))
  tab.reload()
  expect spans(tab) == (3, 0)
  weave(tab, "Lyre")
  tab.click("Undo")
  tab.reload()
  expect spans(tab) == (3, 0)
}

test "a copied link opens the same web for a friend" {
  tab = open()
  tab.type("Scale", "Mist")
  weave(tab, "Lyre")
  friend = open_tab("/#{link(tab)}", browser: "friend")
  expect spans(friend) == (17, 0) and friend.value("Scale") == "mist"
  expect friend.is_disabled("In tune")
}

test "opening a link leaves the player's own web saved" {
  tab = open()
  weave(tab, "Lyre")
  visitor = open_tab(one_thread)
  expect spans(visitor) == (1, 0) and spans(open()) == (17, 0)
  visitor.click("Undo")
  expect spans(visitor) == (17, 0)
}

test "a change to a link's web outlasts a reload" {
  tab = open_tab(one_thread)
  tab.type("Scale", "Blossom")
  tab.reload()
  expect tab.address() == "/" and tab.value("Scale") == "blossom" and spans(tab) == (1, 0)
}

test "a damaged link says so, and the usual web opens" {
  tab = open_tab("/#mist_2.100-7")
  expect tab.is_visible("That link's web is damaged, so it wasn't opened.")
    and spans(tab) == (71, 0)
}

test "Undo and Redo on a link's web leave the player's own saved" {
  weave(open(), "Lyre")
  visitor = open_tab(one_thread)
  visitor.click("Undo")
  visitor.click("Redo")
  expect spans(visitor) == (1, 0) and spans(open()) == (17, 0)
}

test "undoing a change to a link's web saves the player's own again" {
  weave(open(), "Lyre")
  visitor = open_tab(one_thread)
  visitor.type("Scale", "Blossom")
  expect spans(open()) == (1, 0)
  visitor.click("Undo")
  expect spans(visitor) == (1, 0) and spans(open()) == (17, 0)
}

test "Back leaves a link's web for the player's own, and Forward returns to it" {
  tab = open()
  weave(tab, "Lyre")
  tab.visit(one_thread)
  tab.back()
  expect spans(tab) == (17, 0)
  tab.forward()
  expect spans(tab) == (1, 0)
}

// Enough to tell the webs in these tests apart.
fn shown(tab: BrowserTab) -> (Text, (Int, Int)) { (tab.value("Scale"), spans(tab)) }

// None of these changes a web. The links have nothing to tidy, and nothing that Tune can mend.
type Browse = open_slack_link | open_untunable_link | undo | redo | tune | tidy | reload
type Browsing = List<Browse> where it.size <= 10

test "until a web is changed, the saved one stays, and the address opens what's shown" (
  steps: Browsing,
) {
  set_time_limit(180s)
  tab = open_two_threads()

  // This takes them in, so that Tune has nothing more to do on the player's own web either.
  tab.press("t")
  tab.reload()
  own = tab.stored(:local, "piece")
  for step in steps {
    match step {
      :open_slack_link => tab.visit("/#{webs.in_scale(:midnight, webs.hanging_loop)}")
      :open_untunable_link => tab.visit("/#mist_2.100-7.100-591429-24")
      :undo => tab.press("ctrl+z")
      :redo => tab.press("ctrl+shift+z")
      :tune => tab.press("t")
      :tidy => tab.press("l")
      :reload => tab.reload()
    }

    expect tab.stored(:local, "piece") == own
  }

  expect shown(open_tab(tab.address())) == shown(tab)
}

test "a tab that was left open doesn't save its old web over one that was made since" {
  left_open = open()
  other = open()
  weave(other, "Lyre")
  other.close()
  left_open.type("Scale", "Mist")
  expect shown(open()) == ("mist", (17, 0))
}

test "a tab that was left open on a link doesn't save its old web over a newer one" {
  visitor = open_tab(one_thread)
  weave(open(), "Lyre")
  expect spans(visitor) == (1, 0)
  visitor.click("Undo")
  expect spans(visitor) == (17, 0) and spans(open()) == (17, 0)
}

test "a cut that's under way gives way to another tab's web, and Undo brings back this one's" {
  tab = open_bridge()
  tab.click("Cut")
  start_drag(tab, (600, 200), (600, 380))
  expect spans(tab) == (0, 2)
  tab.store(:local, "piece", `"mist"`)
  tab.pointer_up()
  expect shown(tab) == ("mist", (0, 0)) and shown(open()) == ("mist", (0, 0))
  tab.click("Undo")
  expect shown(tab) == ("moonrise", (1, 0))
}

type Deed = weave_lyre | clear | choose(Scale) | undo | redo | reload
type Turns = List<(Bool, Deed)> where it.size <= 5

test "whatever two tabs do by turns, both have the web that's saved" (turns: Turns) {
  set_time_limit(180s)
  (first, second) = (open_two_threads(), open_tab("/"))
  for (is_first, deed) in turns {
    tab = if is_first { first } else { second }
    match deed {
      :weave_lyre => weave(tab, "Lyre")
      :clear => weave(tab, "Bare branches")
      :choose(scale) => tab.type("Scale", scale.label)
      :undo => tab.press("ctrl+z")
      :redo => tab.press("ctrl+shift+z")
      :reload => tab.reload()
    }

    expect shown(first) == shown(second)
  }

  expect shown(open_tab("/")) == shown(first)
}

test "a tab that slept through another's save catches up when it's shown" {
  tab = open_two_threads()
  tab.hide()
  tab.store(:local, "piece", `"mist"`, is_heard: false)
  tab.show()
  expect shown(tab) == ("mist", (0, 0))
}

test "a tab that slept keeps a web that it couldn't save" {
  tab = open_two_threads()
  tab.set_storage_full(true)
  weave(tab, "Lyre")
  expect tab.is_visible("Your changes couldn't be saved on this device.")
  tab.hide()
  tab.show()
  expect spans(tab) == (17, 0)
}

test "a tab that slept keeps a change to its own web that it couldn't save" {
  tab = open_two_threads()
  tab.set_storage_full(true)
  tab.type("Scale", "Midnight")
  expect tab.is_visible("Your changes couldn't be saved on this device.")
  tab.hide()
  tab.show()
  expect tab.value("Scale") == "midnight"
}

test "opening the link to the web that's showing keeps what can be redone" {
  tab = open(tool: "Cut")
  drag(tab, (560, 370), (640, 370))
  weave(tab, "Lyre")
  tab.click("Undo")
  tab.visit("/#{link(tab)}")
  expect tab.is_enabled("Redo")
}

const unreadable = "Your saved web couldn't be read, so the orb has taken its place."

test "a saved web that can't be read says so, as the orb opens" {
  tab = open_blank_tab()
  tab.store(:local, "piece", each(`"mist_2.100-7"`, `"mist_0-1-1000"`, `""`, `"mist`, "7", ""))
  tab.visit("/")
  expect tab.is_visible(unreadable) and spans(tab) == (71, 0)
}

test "neither a first visit nor a saved web that reads is said to be unreadable" {
  expect not open().is_visible(unreadable)
  tab = open_two_threads()
  expect not tab.is_visible(unreadable) and spans(tab) == (0, 2)
}
