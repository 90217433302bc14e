import test_tabs { BrowserTab, css, open_blank_tab, open_tab, role }
import ./audio/speaker { Speaker }
import ./helpers {
  SilentSpeaker, choose_entry, drag, link, listed, open, open_fork, open_list, open_two_threads,
  saved, spans, weave,
}
import ./rules/notes { Scale }
import ./rules/patterns { Pattern }
import ./rules/piece { Piece }
import ./rules/trees { Branch }
import ./rules/webs

with test_tabs, Speaker = SilentSpeaker {}

test "a web that New web replaced can be had back after a reload, as a step that can be undone" {
  set_time_limit(120s)
  tab = open_fork()
  fork = link(tab)
  weave(tab, "Lyre")
  tab.reload()
  expect listed(tab) == ["Moonrise 3 spans"]
  choose_entry(tab, 0)
  expect link(tab) == fork and listed(tab) == ["Moonrise 3 spans"]
  tab.click("Undo")
  expect spans(tab) == (17, 0)
}

test "a web that a change to a link's web replaced can be had back after a reload" {
  set_time_limit(120s)
  tab = open_fork()
  tab.visit("/#{webs.from_a_friend}")
  expect listed(tab) == []
  tab.type("Scale", "Blossom")
  tab.reload()
  expect listed(tab) == ["Moonrise 3 spans"]
  choose_entry(tab, 0)
  expect tab.value("Scale") == "moonrise"
  expect listed(tab) == ["Blossom 1 span", "Moonrise 3 spans"]
}

fn remove_entry(tab: BrowserTab, position: Int) {
  open_list(tab)
  tab.click(css("li:nth-child({position + 1}) .icon"))
  tab.click("Remove")
  tab.click("Close")
}

fn describe(link: Str) -> Text {
  scale = Scale.from_name(link.cut('_').0) else panic("a link begins with its scale")
  "{scale.label} {(link.split('_').list().size - 1).with_noun("span", "spans")}"
}

// A plain model of the list, which holds links, once the player's own web has been replaced.
fn after_replacing(own: Str, links: [Text]) -> List<Text> {
  lyres = Scale.all.map(scale => Piece { harp: Pattern.lyre.woven(scale), scale }.to_text())
  if not own.contains("_") or lyres.has(own) { return links.list() }
  front: List<Text> = [own]
  front + links.filter(other => other != own)
}

type Deed = weave_lyre | clear | retune | open_link | choose(u8) | remove(u8) | undo | redo | reload
type Turns = List<(Bool, Deed)> where it.size <= 7

test "whatever two tabs do, both list just the webs that were replaced, and each comes back" (
  turns: Turns,
) {
  set_time_limit(180s)
  (first, second) = (open_two_threads(), open_tab("/"))
  var model = List<Text>()
  for (is_first, deed) in turns {
    tab = if is_first { first } else { second }
    if_replaced = after_replacing(saved(tab), model)
    match deed {
      :weave_lyre | :clear => {
        weave(tab, if deed == :clear { "Bare branches" } else { "Lyre" })
        model = if_replaced
      }
      :retune => {
        if tab.address() != "/" { model = if_replaced }
        tab.type("Scale", if tab.value("Scale") == "mist" { "Moonrise" } else { "Mist" })
      }
      :open_link => tab.visit("/#{webs.in_scale(:midnight, webs.one_slack)}")
      :choose(number) => if not model.is_empty() {
        position = Int(number) % model.size
        choose_entry(tab, position)
        expect saved(tab) == model[position] and link(tab) == model[position]
        model = if_replaced
      }
      :remove(number) => if not model.is_empty() {
        position = Int(number) % model.size
        remove_entry(tab, position)
        model.remove(position)
      }
      :undo => tab.press("ctrl+z")
      :redo => tab.press("ctrl+shift+z")
      :reload => tab.reload()
    }
  }

  first.reload()
  expect listed(first) == model.map(describe) and listed(second) == model.map(describe)
}

test "patterns and bare branches aren't listed, and the empty list says what's to come" {
  tab = open()
  weave(tab, "Lyre")
  tab.reload()
  for pattern in ["Rosette", "Bare branches", "Lyre"] { weave(tab, pattern) }
  expect listed(tab) == []
  open_list(tab)
  expect tab.has_text(css(".empty"), "will appear here")
  expect tab.has_text(role(:dialog), "keeps the last 24 webs")
}

test "changing one's own web lists nothing, and doesn't alter the entry that it came from" {
  set_time_limit(120s)
  tab = open_fork()
  fork = link(tab)
  weave(tab, "Bare branches")
  choose_entry(tab, 0)
  drag(tab, (450, 100), (770, 85))
  tab.click("Cut")
  drag(tab, (450, 550), (600, 550))
  tab.click("Tidy loose ends")
  tab.type("Scale", "Mist")
  expect listed(tab) == ["Moonrise 3 spans"]
  choose_entry(tab, 0)
  expect link(tab) == fork and listed(tab) == ["Mist 3 spans", "Moonrise 3 spans"]
}

test "a web comes back with just the spans and silk that it had, loose ends and all" {
  set_time_limit(120s)
  tab = open(tool: "Cut")
  drag(tab, (560, 370), (640, 370))
  (cut_orb, count) = (link(tab), tab.count(css(".span")))
  weave(tab, "Lyre")
  tab.reload()
  open_list(tab)
  expect tab.texts(css(".entry")) == ["Moonrise {count} spans"]
  expect tab.attribute(css(".strands"), "d")?.bytes.count(byte => byte == 'M') == count
  tab.click(css(".entry"))
  expect link(tab) == cut_orb and tab.count(css(".span")) == count
}

// The links of the entries, found by choosing each. The player's own web has to be one that isn't
// listed.
fn listed_links(tab: BrowserTab) -> List<Text> {
  List.filled_by(listed(tab).size, position => {
    choose_entry(tab, position)
    chosen = saved(tab)
    tab.click("Undo")
    chosen
  })
}

test "the 25th web drops the first" {
  set_time_limit(180s)
  tab = open(tool: "Spin")
  made = List.filled_by(25, i => {
    weave(tab, "Bare branches")
    end = Branch.right_trunk.at_rest().point(0.3 + 0.025 * F64(i))
    drag(tab, (305, 295), (end.x.to_int_clamped(0, 1200), end.y.to_int_clamped(0, 800)))
    saved(tab)
  })

  weave(tab, "Bare branches")
  expect Set.of(made).size == 25 and listed_links(tab) == made[1..].reversed()
}

fn thread(number: Int) -> Text { "mist_2.100-7.100-{900_000 + number}" }

// A tab on bare branches, whose list has threads 23 down to 0.
fn open_full_list() -> BrowserTab {
  tab = open_blank_tab()
  tab.store(:local, "piece", `"mist"`)
  for number in 0..24 { store_entry(tab, thread(number), number) }
  tab.visit("/")
  tab
}

fn store_entry(tab: BrowserTab, link: Str, rank: Int) {
  tab.store(:local, "earlier/{link}", json.fill(`{"rank":?,"picture":{"wood":"","silk":""}}`, rank))
}

test "a web that's listed again moves to the front of a full list, and pushes nothing out" {
  set_time_limit(120s)
  tab = open_full_list()
  choose_entry(tab, 23)
  weave(tab, "Bare branches")
  expect listed_links(tab) == List.filled_by(24, i => thread((24 - i) % 24))
}

test "the last entry of a full list opens, though the web that it replaces pushes it out" {
  set_time_limit(120s)
  tab = open_full_list()
  tab.store(:local, "piece", json.encode(thread(24)))
  choose_entry(tab, 23)
  expect saved(tab) == thread(0)
  tab.store(:local, "piece", `"mist"`)
  expect listed_links(tab) == List.filled_by(24, i => thread(24 - i))
}

test "an entry that can't be read costs no other its place" {
  set_time_limit(120s)
  tab = open_full_list()
  store_entry(tab, "mist_2.100-7", 90)
  store_entry(tab, "mist_0-1-1000", 91)
  tab.store(:local, "earlier/{thread(5)}", each("", `{"rank":`, "[]", `{"rank":"5"}`))
  tab.store(:local, "piece", json.encode(thread(24)))
  weave(tab, "Bare branches")
  expect listed(tab).size == 24
  choose_entry(tab, 23)
  expect saved(tab) == thread(0)
}

test "two tabs add to one list" {
  set_time_limit(120s)
  second = open()
  first = open_fork()
  weave(first, "Bare branches")
  second.click("Spin")
  drag(second, (305, 295), (900, 280))
  open_list(first)
  weave(second, "Lyre")
  expect first.texts(css(".entry")) == ["Moonrise 1 span", "Moonrise 3 spans"]
  expect listed(second) == ["Moonrise 1 span", "Moonrise 3 spans"]
}

test "a tab doesn't erase an entry that it hasn't heard of, and shows it on waking" {
  tab = open_two_threads()
  record = `{"rank":7,"picture":{"wood":"","silk":""}}`
  tab.store(:local, "earlier/{thread(1)}", record, is_heard: false)
  weave(tab, "Lyre")
  open_list(tab)
  expect tab.texts(css(".entry")) == ["Blossom 2 spans", "Mist 1 span"]
  tab.hide()
  tab.store(:local, "earlier/{thread(1)}", none, is_heard: false)
  tab.show()
  expect tab.texts(css(".entry")) == ["Blossom 2 spans"]
}

test "an entry can be chosen with the keys alone" {
  tab = open_two_threads()
  weave(tab, "Lyre")
  tab.press_in("New web", "enter")
  for key in ["e", "enter", "tab", "enter"] { tab.press(key) }
  expect spans(tab) == (0, 2) and tab.is_focused("New web")
}

test "a full list fits a small phone, where a tap reaches its last entry" {
  set_time_limit(120s)
  tab = open_full_list()
  tab.resize(340, 640)
  tab.tap("New web")
  tab.tap("Earlier webs")
  expect not tab.overflows_horizontally(role(:dialog))
  expect tab.bounding_boxes(css("dialog, dialog button"))
    .all(box => box.x >= 0.0 and box.x + box.width <= 340.0)
  tab.tap(css("li:last-child .entry"))
  expect saved(tab) == thread(0)
}

test "a web that's replaced twice is listed once, and can be removed for good" {
  set_time_limit(120s)
  tab = open_fork()
  weave(tab, "Lyre")
  tab.click("Undo")
  weave(tab, "Rosette")
  expect listed(tab) == ["Moonrise 3 spans"]
  remove_entry(tab, 0)
  expect listed(tab) == [] and spans(tab) == (72, 0)
  tab.reload()
  expect listed(tab) == [] and spans(tab) == (72, 0)
}

test "the keys can remove an entry, which stays until the player confirms" {
  tab = open_full_list()
  open_list(tab)
  for key in ["tab", "tab", "enter"] { tab.press(key) }
  expect tab.is_visible("Mist, 1 span. This can't be undone.")
  tab.press("escape")
  expect tab.count(css(".entry")) == 24
  tab.press("enter")
  tab.press_in("Remove", "enter")
  expect tab.count(css(".entry")) == 23
  for key in ["tab", "enter"] { tab.press(key) }
  expect saved(tab) == thread(22)
}

const unsaved = "Your changes couldn't be saved on this device."

test "with the storage full, the page says so, and a reload shows the web that it couldn't list" {
  set_time_limit(120s)
  tab = open_fork()
  tab.set_storage_full(true)
  weave(tab, "Bare branches")
  expect tab.is_visible(unsaved) and tab.has_text(css(".dock"), "couldn't be added to Earlier webs")
  tab.reload()
  expect spans(tab) == (3, 0)
}

test "a web that couldn't be listed isn't lost to a change that's made once there's room" {
  tab = open_two_threads()
  tab.set_storage_full(true)
  weave(tab, "Lyre")
  tab.set_storage_full(false)
  if each(true, false) { tab.type("Scale", "Mist") } else { weave(tab, "Lyre") }
  tab.reload()
  expect spans(tab) == (17, 0) and listed(tab) == ["Blossom 2 spans"]
}

test "removing an entry makes room for each web that's waiting, and saves the one that's showing" {
  tab = open_full_list()
  tab.store(:local, "piece", json.encode(thread(24)))
  tab.set_storage_full(true)
  choose_entry(tab, 0)
  tab.type("Scale", "Blossom")
  weave(tab, "Bare branches")
  tab.set_storage_full(false)
  expect saved(tab) == thread(24) and tab.count(css(".dock [role=alert]")) == 1
  remove_entry(tab, 5)
  expect saved(tab) == "blossom" and tab.count(css(".dock [role=alert]")) == 0
  expect listed(tab)[..2] == ["Blossom 1 span", "Mist 1 span"]
}

type Mishap = fill | make_room | weave_lyre | retune | open_link | leave_link | undo | redo | reload
type Mishaps = List<Mishap> where it.size <= 7

test "however the storage fills and empties, a replaced web is listed or is still the saved one" (
  steps: Mishaps,
) {
  set_time_limit(180s)
  tab = open_two_threads()
  own = saved(tab)
  tab.set_storage_full(true)
  weave(tab, "Lyre")
  for step in steps {
    match step {
      :fill | :make_room => tab.set_storage_full(step == :fill)
      :weave_lyre => weave(tab, "Lyre")
      // Tuning the two threads themselves wouldn't replace them.
      :retune => if spans(tab) != (0, 2) {
        tab.type("Scale", if tab.value("Scale") == "mist" { "Moonrise" } else { "Mist" })
      }
      :open_link => tab.visit("/#{webs.in_scale(:midnight, webs.one_slack)}")
      :leave_link => if tab.address() != "/" { tab.visit("/#") }
      :undo => tab.press("ctrl+z")
      :redo => tab.press("ctrl+shift+z")
      :reload => tab.reload()
    }

    expect saved(tab) == own or tab.stored(:local, "earlier/{own}") is not none
  }
}
