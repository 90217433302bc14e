// What a press of Tune does: it tunes the taut spans, and takes in the slack ones. Every harp here
// is at rest.
import ./dangling { is_loose }
import ./harp { Harp }
import ./notes { Scale }
import ./physics { Effort }
import ./pitch
import ./reeling
import ./spans { are_tied_alike, keeps_beads }
import ./tuning
import ./tuning/bounds { Bounds }
import ./tuning/raising { Raising }

// How many times the spans that another slackens are tightened, before that one is given up.
const most_rescues = 3

// A press aims to end within this long, which leaves room for a slower machine.
const seconds_to_press = 1.0

// `resume_at` is the position among the spans that the next press should start from.
pub data Pressed { harp: Harp, resume_at: Int }

// Every span that sounded still does, every one that was in tune still is, and none is newly above
// 12 kHz.
spec fn does_no_harm(before: Harp, after: Harp, scale: Scale) -> Bool {
  every id: Int {
    (before.is_slack(id) or not after.is_slack(id))
      and (after.is_in_tune(id, scale) or not before.is_in_tune(id, scale))
      and if after.pitch(id) is some(now) and now > 12_000.0 {
        before.pitch(id) is some(was) and was > 12_000.0
      }
  }
}

pub fn press(
  harp: Harp,
  scale: Scale,
  start_at: Int = 0,
  seconds: F64 = seconds_to_press,
) -> Pressed {
  // Only the silk changes. No span is added, removed or tied to something else, and no bead comes,
  // goes or changes.
  claim are_tied_alike(harp.web.spans, result.harp.web.spans)
  claim keeps_beads(harp.web.spans, result.harp.web.spans)

  // It does no harm to the web as the page describes it, or to the web once it has settled.
  claim does_no_harm(harp, result.harp, scale)
  claim does_no_harm(harp.settled(), result.harp.settled(), scale)

  var effort = Effort { limit: seconds_to_tune(harp) }
  tuned = with_taut_spans_tuned(harp, scale, edit effort)

  // Some is always left, or a web that's slow to tune would never be taken in.
  effort.limit = max(seconds, effort.spent + seconds / 3.0)
  take_in(tuned, harp.slack_spans(), start_at, scale, edit effort)
}

// The search for the taut spans' notes starts over at each press, so one that's cut short would
// never end. A web of over 100 spans is therefore given time for about as many tries as a small
// one.
fn seconds_to_tune(harp: Harp) -> F64 {
  hundreds = max(F64(harp.web.spans.size) / 100.0, 1.0)
  1.3 * hundreds * hundreds
}

// A tuning that finds nothing to mend still shifts some silk by a hair, which isn't worth a step.
fn with_taut_spans_tuned(harp: Harp, scale: Scale, edit effort: Effort) -> Harp {
  if harp.out_of_tune(scale) == 0 { return harp }
  var hauled = copy harp
  tuned = tuning.tune_in_rounds(edit hauled, :first, Bounds.of_a_press(harp, scale), edit effort)
  sounds_the_same = tuned.out_of_tune(scale) == harp.out_of_tune(scale)
    and tuned.pitches()
      .all((id, now) => harp.pitch(id) is some(was) and notes.sound_alike(was, now))
  if sounds_the_same or not is_harmless(harp, tuned, scale) { harp } else { tuned }
}

fn take_in(harp: Harp, slack: [Int], start_at: Int, scale: Scale, edit effort: Effort) -> Pressed {
  claim are_tied_alike(harp.web.spans, result.harp.web.spans)
  claim keeps_beads(harp.web.spans, result.harp.web.spans)

  claim does_no_harm(harp, result.harp, scale)
  claim does_no_harm(harp.settled(), result.harp.settled(), scale)

  // A span that isn't taken in keeps its silk.
  claim every id, span in harp.web.spans {
    if result.harp.is_slack(id) { harp.is_slack(id) and result.harp.web.spans.get(id) == span }
  }

  var plan = Plan(harp, scale)
  resume_at = effort.spend_half(half => plan.take_in_each(slack, start_at, edit half))
  if not plan.has_taken_any { return Pressed { harp, resume_at } }

  trial = plan.raising.trial
  var hauled = tuning.balanced(Harp(harp.web, trial.pose), trial.goals, edit effort)
  hauled.haul_to(trial.goals)
  bounds = Bounds.of_a_press(harp, scale)
  taken = tuning.tune_in_rounds(edit hauled, :after_taking_in(harp.pitches()), bounds, edit effort)

  // The plan only proposes notes. What decides is how the silk itself comes to rest.
  is_kept = is_harmless(harp, taken, scale)
    and harp.web.spans.all(
      (id, span) => taken.pitch(id) is not none or taken.web.spans.get(id) == span
    )
    and slack.all(id => is_in_doubt(harp, id) or not is_in_doubt(taken, id))
  Pressed { harp: if is_kept { taken } else { harp }, resume_at }
}

// What became of the spans that were slack, but not loose.
pub data Tally { taken_in: Int, stayed_slack: Int }

pub fn tally(before: Harp, after: Harp) -> Tally {
  claim result.taken_in == before.web.spans.keys().count(id => {
    before.is_slack(id) and not is_loose(before.web.spans, id) and not after.is_slack(id)
  })

  claim result.stayed_slack == before.web.spans.keys().count(id => {
    before.is_slack(id) and not is_loose(before.web.spans, id) and after.is_slack(id)
  })

  ids = before.web.spans.keys()
  Tally {
    taken_in: ids.count(id => before.hangs_slack(id) and after.pitch(id) is not none),
    stayed_slack: ids.count(id => before.hangs_slack(id) and after.pitch(id) is none),
  }
}

// Which slack spans a press means to take in, and the notes that it has tried for them.
type Plan { raising: Raising, has_taken_any: Bool = false }

// Like Reel, it raises no span above C8.
fn Plan.new(harp: Harp, scale: Scale) -> Plan {
  Plan { raising: Raising(harp, scale, highest: notes.hertz_of(reeling.highest_note)) }
}

// Tries the slack spans in turn, and returns where the next press should start. If each began at
// the top, spans that can't be taken in might use up every press.
fn Plan.take_in_each(edit self, slack: [Int], start_at: Int, edit effort: Effort) -> Int {
  positions = slack.filter_map(id => @raising.trial.spans.position(id))
  for turn, position in positions.sorted_by(position => position < start_at) {
    id = @raising.trial.spans.key_at(position)
    if @raising.trial.tension(id) >= pitch.safe_tension { continue }
    if @taking_in(id, edit effort) is some(next) {
      self = Plan { raising: next, has_taken_any: true }
    } else if effort.is_spent() {
      // A span that was cut short is tried again, unless it had the whole press.
      return if turn == 0 { position + 1 } else { position }
    }
  }

  start_at
}

// The notes with one more span on the lowest that it can hold, or none if no way is found. Any span
// that this would slacken is held at a note too.
fn Plan.taking_in(self, id: Int, edit effort: Effort) -> Raising? {
  var next = copy @raising
  next.trial.needs[id] = pitch.safe_tension
  for _ in 0..=most_rescues {
    while next.trial.tension(id) < pitch.safe_tension { next = try next.raised([id], edit effort) }
    weak = next.weak()
    if weak.is_empty() { return next }
    next = try next.raised(weak, edit effort)
  }

  none
}

// Bounds only guide the search. Each half of a press is dropped unless it passes this.
fn is_harmless(before: Harp, after: Harp, scale: Scale) -> Bool {
  spares_every_span(before, after, scale)
    and spares_every_span(before.settled(), after.settled(), scale)
}

fn spares_every_span(before: Harp, after: Harp, scale: Scale) -> Bool {
  claim result == does_no_harm(before, after, scale)

  before.web.spans.all((id, _) => {
    (before.pitch(id) is none or after.pitch(id) is not none)
      and (after.is_in_tune(id, scale) or not before.is_in_tune(id, scale))
  }) and after.web.spans.all((id, _) => before.is_too_high(id) or not after.is_too_high(id))
}

// Whether a span might come to rest either taut or slack, so that it can't be counted. This is half
// the margin that notes are chosen with, since their silk is then rounded.
fn is_in_doubt(harp: Harp, id: Int) -> Bool {
  (harp.tension(id) - pitch.least_tension).abs() < pitch.tension_in_doubt / 2.0
}
