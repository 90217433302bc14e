// What the page says of the spans that a change has pulled on.
import test_tabs { BrowserTab }
import ./audio/speaker { Speaker }
import ./helpers { SilentSpeaker, drag, link, middle_of, open, remark }
import ./rules/helpers as rules { read }
import ./rules/trees { Perch }
import ./rules/webs

with test_tabs, Speaker = SilentSpeaker {}

// The pitch of each span between two branches, by its ends. A slack one has none.
fn threads(text: Str) -> Map<(Perch, Perch), F64?> {
  harp = read(text)
  var pitches = Map<(Perch, Perch), F64?>()
  for id, span in harp.web.spans {
    if (span.from, span.to) is (:perch(from), :perch(to)) { pitches[(from, to)] = harp.pitch(id) }
  }

  pitches
}

fn counted(remark: Str, happened: Str) -> Int {
  sentence = remark.split('.').list().first_where(it => it.ends_with(happened)) else return 0
  sentence.words().list().first()?.to_int() else panic("a count comes first")
}

// A thread pulls up on the left tree's lowest branch, and a loose rope weighs it down. Two upright
// threads feel any change in that, and one of them is barely taut.
fn delicate_web() -> Text {
  "moonrise_4.100-7.100-570000_1.100-4.100-609500_1.90-4.90-590000_4.100-0-2000{webs.rope(30, 2000)}"
}

fn drag_with(tab: BrowserTab, tool: Str, from: (Int, Int), to: (Int, Int)) {
  tab.click(tool)
  drag(tab, from, to)
}

type Change = spin | cut | reel | tune | choose_scale | tidy

test "every kind of change counts the other spans that it retunes or silences" {
  set_time_limit(120s)
  tab = open(delicate_web())
  (x, y) = middle_of(tab, 0)
  change = each(Change.all)
  match change {
    :spin => drag_with(tab, "Spin", (450, 100), (750, 720))
    :cut => drag_with(tab, "Cut", (x, y), (x, y))
    :reel => drag_with(tab, "Reel", (x, y), (x, y - 100))
    :tune => tab.press("t")
    :choose_scale => tab.type("Scale", "Blossom")
    :tidy => tab.press("l")
  }

  said = remark(tab)
  (before, after) = (threads(delicate_web()), threads(link(tab)))
  var retuned = 0, silenced = 0
  for ends, was in before {
    if change == :reel and before.position(ends) == 0 { continue }
    match (was, after.get(ends)) {
      (some(old_pitch), some(some(now))) => if (1200.0 * (now / old_pitch).log2()).abs() >= 8.0 {
        retuned += 1
      }
      (some(_), some(none)) => silenced += 1
      else => {}
    }
  }

  expect retuned + silenced > 0
  expect (counted(said, "changed pitch"), counted(said, "went slack")) == (retuned, silenced)
}
