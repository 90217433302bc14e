import test_tabs { BrowserTab, css, open_blank_tab, open_tab, wait }
import ./audio/speaker { Speaker }
import ./rules/notes
import ./rules/ringing { Tone }

pub data SilentSpeaker {}

pub SilentSpeaker is Speaker {
  fn wake(self) {}
  fn play(self, _tones: [Tone]) {}
}

// Listens for a few frames, and names the tones that the speaker was last given, loudest first.
pub fn heard() -> List<Text> {
  wait(50ms)
  call = Speaker.play.calls.last() else return []
  call.args.tones.sorted_by(tone => -tone.level).map(tone => notes.name_of(tone.hertz))
}

// The pitch of each span that the speaker is sounding.
pub fn sounding() -> Map<Int, F64> {
  call = Speaker.play.calls.last() else return Map()
  Map.of(call.args.tones, tone => (tone.span, tone.hertz))
}

// Opens a link's web, or else the saved one, and may choose a tool. Few frames make for quick
// tests.
pub fn open(web: Str? = none, tool: Str? = none) -> BrowserTab {
  tab = open_tab(if web is some(text) { "/#{text}" } else { "/" })
  tab.set_frame_rate(20)
  if tool is some(label) { tab.click(label) }
  tab
}

// A tab whose saved web is two threads, which are quicker to open than the orb.
pub fn open_two_threads() -> BrowserTab {
  tab = open_blank_tab()
  tab.store(:local, "piece", `"blossom_2.100-7.100-900000_3.100-8.100-900000"`)
  tab.visit("/")
  tab
}

pub fn remark(tab: BrowserTab) -> Text { tab.texts(css(".remark")).join("") }

// How many spans are drawn taut, and how many slack.
pub fn spans(tab: BrowserTab) -> (Int, Int) {
  (tab.count(css(".span:not(.slack)")), tab.count(css(".span.slack")))
}

pub fn beads(tab: BrowserTab) -> Int { tab.count(css(".bead")) }

// Where the middle of a span is drawn.
pub fn middle_of(tab: BrowserTab, span: Int) -> (Int, Int) {
  path = tab.attribute(css(".span:nth-child({span + 1})"), "d") else panic("a span is a path")
  [x, y, ..] = (path.cut('Q').1 else "").split(' ').list().filter_map(it => it.to_float()) else {
    panic("a span has a control point")
  }

  (x.to_int_clamped(0, 1200), y.to_int_clamped(0, 800))
}

pub fn point(tab: BrowserTab, x: Int, y: Int) { tab.point_at(css(".web"), F64(x), F64(y)) }

pub fn sweep(tab: BrowserTab, from: (Int, Int), to: (Int, Int)) {
  point(tab, from.0, from.1)
  point(tab, to.0, to.1)
}

// Presses at one point and moves to another, without letting go.
pub fn start_drag(tab: BrowserTab, from: (Int, Int), to: (Int, Int)) {
  point(tab, from.0, from.1)
  tab.pointer_down()
  point(tab, to.0, to.1)
}

pub fn drag(tab: BrowserTab, from: (Int, Int), to: (Int, Int)) {
  start_drag(tab, from, to)
  tab.pointer_up()
}

pub fn click(tab: BrowserTab, place: (Int, Int)) { drag(tab, place, place) }

// Tries each sign that the mouse's release is lost. The menu may open over anything.
pub fn lose_release(tab: BrowserTab) {
  (target, event) = each((".web", "pointermove"), (".web", "contextmenu"), ("h1", "contextmenu"))
  tab.fire_event(css(target), event)
}

// The keys have spaces between them.
pub fn press_all(tab: BrowserTab, keys: Str) {
  for key in keys.words() { tab.press(key) }
}

pub fn weave(tab: BrowserTab, pattern: Str) {
  tab.click("New web")
  tab.click(pattern)
}

// A page with one thread, which sings D3 and passes through (600, 288). The tool is Spin.
pub fn open_bridge() -> BrowserTab {
  tab = open()
  weave(tab, "Bare branches")
  tab.click("Spin")
  drag(tab, (305, 295), (900, 280))
  tab
}

// Spins three spans from the bridge, and leaves the tool on Spin.
pub fn open_fork() -> BrowserTab {
  tab = open_bridge()
  drag(tab, (602, 288), (455, 715))
  tab
}

// The part of the link that says what's on the screen.
pub fn link(tab: BrowserTab) -> Text {
  tab.click("Copy a link")
  tab.copied()?.cut('#').1 else panic("no link was copied")
}

// The link of the web that a reload would open.
pub fn saved(tab: BrowserTab) -> Text {
  (tab.stored(:local, "piece") else panic("a web is saved")).replace(`"`, "")
}

pub fn open_list(tab: BrowserTab) {
  tab.click("New web")
  tab.click("Earlier webs")
}

// What each entry of Earlier webs says, from the front.
pub fn listed(tab: BrowserTab) -> List<Text> {
  open_list(tab)
  entries = tab.texts(css(".entry"))
  tab.click("Close")
  entries
}

pub fn choose_entry(tab: BrowserTab, position: Int) {
  open_list(tab)
  tab.click(css("li:nth-child({position + 1}) .entry"))
}
