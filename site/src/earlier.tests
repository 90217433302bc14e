import test_tabs { BrowserTab, open_blank_tab, open_tab }
import ./audio/speaker { Speaker }
import ./helpers {
  SilentSpeaker, choose_entry, drag, link, listed, open, open_fork, open_two_threads, spans, weave,
}
import ./rules/notes { Scale }
import ./rules/patterns { Pattern }
import ./rules/piece { Piece }

with test_tabs, Speaker = SilentSpeaker {}

test "a web that New web replaced can be had back after a reload, as a step that can be undone" {
  set_time_limit(120s)
  tab = open_fork()
  fork = link(tab)
  weave(tab, "Lyre")
  tab.reload()
  expect listed(tab) == ["Moonrise 3 spans"]
  choose_entry(tab, 0)
  expect link(tab) == fork and listed(tab) == ["Moonrise 3 spans"]
  tab.click("Undo")
  expect spans(tab) == (17, 0)
}

test "so can one that a change to a link's web replaced" {
  set_time_limit(120s)
  tab = open_fork()
  tab.visit("/#mist_2.100-7.100-540000")
  expect listed(tab) == []
  tab.type("Scale", "Blossom")
  tab.reload()
  expect listed(tab) == ["Moonrise 3 spans"]
  choose_entry(tab, 0)
  expect tab.value("Scale") == "moonrise"
  expect listed(tab) == ["Blossom 1 span", "Moonrise 3 spans"]
}

fn saved(tab: BrowserTab) -> Text {
  (tab.stored(:local, "piece") else panic("a web is saved")).replace(`"`, "")
}

fn describe(link: Str) -> Text {
  scale = Scale.from_name(link.cut('_').0) else panic("a link begins with its scale")
  "{scale.label} {(link.split('_').list().size - 1).with_noun("span", "spans")}"
}

// A plain model of the list, which holds links, once the player's own web has been replaced.
fn after_replacing(own: Str, links: [Text]) -> List<Text> {
  lyres = Scale.all.map(scale => Piece { harp: Pattern.lyre.woven(scale), scale }.to_text())
  if not own.contains("_") or lyres.has(own) { return links.list() }
  front: List<Text> = [own]
  front + links.filter(other => other != own)
}

type Deed = weave_lyre | clear | retune | open_link | choose(u8) | undo | redo | reload
type Turns = List<(Bool, Deed)> where it.size <= 7

test "whatever two tabs do, both list just the webs that were replaced, and each comes back" (
  turns: Turns,
) {
  set_time_limit(180s)
  (first, second) = (open_two_threads(), open_tab("/"))
  var model = List<Text>()
  for (is_first, deed) in turns {
    tab = if is_first { first } else { second }
    if_replaced = after_replacing(saved(tab), model)
    match deed {
      :weave_lyre | :clear => {
        weave(tab, if deed == :clear { "Bare branches" } else { "Lyre" })
        model = if_replaced
      }
      :retune => {
        if tab.address() != "/" { model = if_replaced }
        tab.type("Scale", if tab.value("Scale") == "mist" { "Moonrise" } else { "Mist" })
      }
      :open_link => tab.visit("/#midnight_2.100-7.100-900000")
      :choose(number) => if not model.is_empty() {
        position = Int(number) % model.size
        choose_entry(tab, position)
        expect saved(tab) == model[position] and link(tab) == model[position]
        model = if_replaced
      }
      :undo => tab.press("ctrl+z")
      :redo => tab.press("ctrl+shift+z")
      :reload => tab.reload()
    }
  }

  first.reload()
  expect listed(first) == model.map(describe) and listed(second) == model.map(describe)
}
