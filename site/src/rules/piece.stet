// What a player has made, and the text that it's saved and shared as.
//
// The text is the scale's name and then each span, with "_" between them. A span is its two ends
// and its silk, as in "2.100-7-271210", and then its bead's note if it has one, as in
// "2.100-7-271210-69". An end is a branch's number and a percent, or a knot's number. Positions are
// left out, since the knots find their own balance.
import ./harp { Harp, most_spans }
import ./notes { Note, Scale }
import ./patterns { Pattern }
import ./pose { Pose }
import ./spans { End, Span, Spans }
import ./trees { Branch, Percent, Perch }
import ./web { Web }

// A harp at rest, and the scale that the player is working in.
pub data Piece { harp: Harp, scale: Scale }

// This is twice the bulk of any web that's spun by hand.
const most_bulk = 4 * most_spans

// How many spans a web could be cut into. Unlike its number of spans, no cut adds to this, so a web
// that was small enough to read still is when it's saved.
fn bulk(harp: Harp) -> Int { 2 * harp.web.spans.size - harp.pose.knots.size }

// This is a hundred scenes wide. Anything longer wasn't spun by hand.
type SavedSilk = Int where 0 <= it <= 120_000_000

// Whether New web would make just this. Weaving is slow, so the spans are counted first.
pub fn Piece.is_pattern(self) -> Bool {
  Pattern.all.any(
    pattern => pattern.span_count(@scale) == @harp.web.spans.size
      and Piece { harp: pattern.woven(@scale), scale: @scale }.to_text() == @to_text()
  )
}

// Knots are numbered as they're met, so a web has the same text once it's read back.
pub fn Piece.to_text(self) -> Text {
  var text = "{@scale.name}", numbers = Map<Int, Int>()
  for _, span in @harp.web.spans {
    from = end_text(span.from, edit numbers)
    to = end_text(span.to, edit numbers)
    text.add("_{from}-{to}-{span.silk}")
    if span.bead is some(note) { text.add("-{note}") }
  }

  text
}

fn end_text(end: End, edit numbers: Map<Int, Int>) -> Text {
  match end {
    :perch(perch) => "{Int(perch.branch)}.{perch.percent}"
    :knot(knot) => "{numbers.get_or_insert(knot, numbers.size)}"
  }
}

pub fn Piece.parse(text: Str) -> Piece? {
  (harp, scale) = try parse_unsettled(text)
  Piece { harp: harp.settled(), scale }
}

pub data Summary { scale: Scale, spans: Int }

// This reads just the texts that `Piece.parse` does, but doesn't wait for the web to come to rest.
pub fn Summary.parse(text: Str) -> Summary? {
  (harp, scale) = try parse_unsettled(text)
  Summary { scale, spans: harp.web.spans.size }
}

fn parse_unsettled(text: Str) -> (Harp, Scale)? {
  parts = text.split('_').list()
  scale = try Scale.from_name(try parts.first())
  if parts.size - 1 > most_bulk { return none }

  var spans = Spans()
  for id, part in parts[1..] { spans[id] = try parse_span(part) }
  harp = Harp(try Web.of(spans, spans.size), Pose {})
  if bulk(harp) > most_bulk { return none }
  (harp, scale)
}

fn parse_span(text: Str) -> Span? {
  fields = text.split('-').list()
  [from, to, silk, ..] = fields else return none
  bead: Note? = match fields[3..] {
    [] => none
    [note] => some(try Note.of(try note.to_int()))
    else => return none
  }

  if from == to { return none }
  Span {
    from: try parse_end(from),
    to: try parse_end(to),
    silk: try SavedSilk.of(try silk.to_int()),
    bead,
  }
}

fn parse_end(text: Str) -> End? {
  (branch, some(percent)) = text.cut('.') else return :knot(try text.to_int())
  :perch(Perch {
    branch: try Branch.all.get(try branch.to_int()),
    percent: try Percent.of(try percent.to_int()),
  })
}
