import ./aim
import ./harp { Harp, Spot }
import ./notes { Scale }
import ./physics { Effort, Grips }
import ./piece { Piece }
import ./pitch
import ./spans { End }
import ./taking_in
import ./trees { Branch, Perch }
import ./tuning
import ./tuning/bounds { Bounds }
import ./vector { Vector }

pub fn read_piece(link: Str) -> Piece { Piece.parse(link) else panic("the link isn't a web") }

pub fn read(link: Str) -> Harp { read_piece(link).harp }

// What a span sings, as in "A4 +20" or "slack".
pub fn sung_by(harp: Harp, id: Int) -> Text { harp.pitch(id).map(notes.name_of) else "slack" }

// The same for every span, in order.
pub fn sung_by_all(harp: Harp) -> Text {
  harp.web.spans.map((id, _) => sung_by(harp, id)).join(" ")
}

// What just the taut spans sing, in order, once the web has settled.
pub fn notes_at_rest(harp: Harp) -> List<Text> {
  harp.settled().pitches().values().map(notes.name_of)
}

pub fn tip(branch: Branch) -> Spot { :end(:perch(Perch { branch, percent: 100 })) }

// One thread, whose id is 0, from (305, 295) to (900, 280).
pub fn bridge() -> Harp {
  var harp = Harp.bare()
  _ = harp.spin(tip(:left_upper), tip(:right_upper), :moonrise)
  harp.settled()
}

pub fn is_all_taut_and_in_tune(harp: Harp, scale: Scale) -> Bool {
  harp.web.spans.all((id, _) => harp.pitch(id) is some(hertz) and scale.is_in_tune(hertz))
}

// Cuts every span that a line crosses, all at once, and leaves the web still swinging.
pub fn cut_across(take harp: Harp, from: Vector, to: Vector) -> Harp {
  for touch in aim.crossed(harp, from, to) {
    if harp.web.spans.has(touch.span) { _ = harp.cut(touch.span, touch.share) }
  }

  harp
}

// Whether a path of silk leads from one tree to the other.
pub fn are_trees_joined(harp: Harp) -> Bool {
  var reached = Set<End>()
  for _ in 0..harp.web.spans.size {
    found = reached.size
    for _, span in harp.web.spans {
      ends = [span.from, span.to]
      if ends.any(end => reached.has(end) or (end is :perch(it) and it.branch.is_left)) {
        reached.extend(ends)
      }
    }

    if reached.size == found { break }
  }

  reached.any(end => end is :perch(it) and not it.branch.is_left)
}

fn tension(harp: Harp, id: Int) -> F64 {
  span = harp.web.spans[id]
  pitch.tension(harp.pose.length(span), span.rest())
}

// Whether a span is slack, or so nearly slack that it could have gone either way.
pub fn is_all_but_slack(harp: Harp, id: Int) -> Bool {
  tension(harp, id) < 1.01 * pitch.least_tension
}

// Tunes a web that's at rest, and returns its new pitches. Every span that sounded has to go on
// sounding, and be on its bead's note, or else its nearest, unless some span couldn't stay taut
// that way.
pub fn expect_a_true_tuning(resting: Harp, scale: Scale) -> Map<Int, F64> {
  var harp = copy resting
  tuning.tune(edit harp, scale)
  (before, after) = (resting.pitches(), harp.settled().pitches())
  expect before.keys().filter(id => not after.has(id)) == []

  // Tune also keeps a span taut if it was so nearly taut that it could have gone either way.
  kept_taut = after.keys().filter(id => tension(resting, id) > 0.99 * pitch.least_tension)
  for id, hertz in after {
    // A span that the tuning pulled taut had no pitch to start from. A shade flat of the bead's
    // note breaks a tie downward.
    nearest = match resting.web.spans[id].bead {
      some(note) => min(scale.nearest(notes.hertz_of(note) * 0.999), pitch.highest)
      none => scale.nearest(before.get(id) else hertz)
    }

    if notes.sound_alike(hertz, nearest) { continue }
    var goals = after.filter((_, other) => scale.is_in_tune(other)), nearer = copy harp
    goals[id] = nearest
    nearer.haul_to(goals)
    outcome = nearer.settled()
    expect kept_taut.any(other => is_all_but_slack(outcome, other))
  }

  after
}

// The same, for a web in which Tune is known to find a note for every span.
pub fn expect_a_whole_tuning(resting: Harp, scale: Scale) {
  expect expect_a_true_tuning(resting, scale).all((_, hertz) => scale.is_in_tune(hertz))
}

// A long loose end drifts down slowly, so this allows the two minutes that the page looks ahead.
pub fn wait_for_rest(edit harp: Harp) {
  for _ in 0..12 {
    if harp.advance(Grips(), 10.0) { return }
  }

  panic("the web is still moving")
}

fn is_too_high(harp: Harp, id: Int) -> Bool { (harp.pitch(id) else 0.0) > 12_000.0 }

// The spans that have been silenced, put out of tune or brought too high to hear.
fn harmed(before: Harp, after: Harp, scale: Scale) -> List<Int> {
  before.web.spans.keys().filter(id => {
    (before.pitch(id) is not none and after.pitch(id) is none)
      or (before.is_in_tune(id, scale) and not after.is_in_tune(id, scale))
      or (is_too_high(after, id) and not is_too_high(before, id))
  })
}

// Lets a web move from where it was before a press, as the page does, and returns it at rest.
pub fn expect_no_harm(resting: Harp, pressed: Harp, scale: Scale) -> Harp {
  var shown = Harp(pressed.web, resting.pose)
  wait_for_rest(edit shown)
  expect harmed(resting, shown, scale) == []
  shown
}

// The web at rest once only its taut spans have been tuned.
fn tuned_within(resting: Harp, bounds: Bounds) -> Harp {
  if resting.out_of_tune(bounds.scale) == 0 { return resting.settled() }
  var harp = copy resting, effort = Effort {}
  tuning.tune_in_rounds(edit harp, :first, bounds, edit effort)
}

// Presses Tune on a web that's at rest. It has to end up unharmed and as it was counted, and no
// worse than if the scale had been chosen, unless that does a harm that a press mustn't.
pub fn expect_a_true_press(resting: Harp, scale: Scale) {
  pressed = taking_in.press(resting, scale).harp
  shown = expect_no_harm(resting, pressed, scale)
  chosen = tuned_within(resting, Bounds { scale })
  is_choosing_safe = harmed(resting, chosen, scale).is_empty()
  ids = resting.web.spans.keys()
  in_tune = ids.filter(id => resting.is_in_tune(id, scale))
  only_tuned = tuned_within(resting, Bounds {
    scale,
    pinned: Set.of(in_tune.filter(id => resting.web.spans[id].bead is not none)),
    in_tune: Set.of(in_tune),
    audible: Set.of(ids.filter(id => not is_too_high(resting, id))),
  })

  var counted = taking_in.Tally { taken_in: 0, stayed_slack: 0 }
  for id, span in resting.web.spans {
    now = shown.web.spans[id]
    if resting.loose.has(id) {
      expect now == span
    } else if shown.pitch(id) is none {
      counted.stayed_slack += 1
      expect now == span or now == only_tuned.web.spans[id]
    } else {
      if resting.pitch(id) is none { counted.taken_in += 1 }
      is_new = only_tuned.pitch(id) is none and span.bead is none
      if is_new or only_tuned.is_in_tune(id, scale) { expect shown.is_in_tune(id, scale) }
      if is_choosing_safe and chosen.is_in_tune(id, scale) { expect shown.is_in_tune(id, scale) }
    }
  }

  expect taking_in.tally(resting, pressed) == counted
}
