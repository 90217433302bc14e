// A web as it hangs between the trees, with a pitch for each taut span.
import ./dangling { is_loose, looseness_ignores_silk }
import ./notes { Note, Scale }
import ./physics { Goals, Grips }
import ./pitch
import ./pose { Body, Pose }
import ./curve { Curve }
import ./spans { End, Span, are_tied_alike, has_path_to_branch, keeps_beads, silk_for }
import ./vector { Vector }
import ./web { Web }

part lemmas/harp

pub const shortest_thread = 30.0

// A larger web would be too slow to move and draw on a phone.
pub const most_spans = 240

pub type Harp {
  pub readonly web: Web,
  pub readonly pose: Pose,
  // The web's loose spans, which are kept because every frame needs them.
  pub readonly loose: Set<Int>,
}
  claim is_pose_of(@pose, @web)
  // The loose spans are never out of date.
  claim every id: Int { @loose.has(id) == is_loose(@web.spans, id) }

// Whether the pose has every knot of the web, and no others.
spec fn is_pose_of(pose: Pose, web: Web) -> Bool {
  (every _, span in web.spans { pose.has(span.from) and pose.has(span.to) })
    and every knot, _ in pose.knots { web.can_hold(:knot(knot)) }
}

// A knot that the pose lacks starts in the middle of the scene, and one that the web lacks is
// forgotten.
pub fn Harp.new(take web: Web, take pose: Pose) -> Harp {
  claim identical(result.web, web)

  for _, span in web.spans {
    pose.make_room_for(span.from)
    pose.make_room_for(span.to)
  }

  pose.knots = pose.knots.filter((knot, _) => web.can_hold(:knot(knot)))
  Harp { loose: web.loose_spans(), web, pose }
}

pub fn Harp.bare() -> Harp { Harp(Web(), Pose {}) }

// A span is slack if it's barely stretched or not at all. So is one that dangles, even at the
// moment when its swing jerks it straight.
pub spec fn Harp.is_slack(self, id: Int) -> Bool {
  span = @web.spans.get(id) else return true
  is_loose(@web.spans, id) or not pitch.is_taut(@pose.length(span), span.rest())
}

// Whether the span's ends are further apart than its silk is long. This makes no use of the formula
// for tension, so a claim about it would catch a mistake there.
pub spec fn Harp.is_stretched(self, id: Int) -> Bool {
  @web.spans.get(id) is some(span) and @pose.length(span) > span.rest()
}

// A span's pitch in hertz, or none if it's slack or gone.
pub fn Harp.pitch(self, id: Int) -> F64? {
  claim (result is none) == @is_slack(id)
  claim result is none or @is_stretched(id)

  span = try @web.spans.get(id)
  if @loose.has(id) { none } else { pitch.of_span(@pose.length(span), span.rest()) }
}

pub fn Harp.tension(self, id: Int) -> F64 {
  span = @web.spans[id]
  pitch.tension(@pose.length(span), span.rest())
}

// The pitch of each taut span.
pub fn Harp.pitches(self) -> Map<Int, F64> {
  Map.of_pairs(@web.spans.filter_map((id, _) => @pitch(id).map(hertz => (id, hertz))))
}

// Whether a span is slack, but not loose.
pub fn Harp.hangs_slack(self, id: Int) -> Bool {
  claim result == (@is_slack(id) and not is_loose(@web.spans, id))

  @pitch(id) is none and not @loose.has(id)
}

// Whether a span sings higher than the page plays.
pub fn Harp.is_too_high(self, id: Int) -> Bool {
  @pitch(id) is some(hertz) and hertz > pitch.highest_audible
}

pub fn Harp.slack_spans(self) -> List<Int> { @web.spans.keys().filter(id => @hangs_slack(id)) }

// Whether a span is taut and on its bead's note, or in the scale if it has no bead.
pub fn Harp.is_in_tune(self, id: Int, scale: Scale) -> Bool {
  hertz = @pitch(id) else return false
  match @web.spans[id].chosen_pitch(scale) {
    some(chosen) => notes.sound_alike(hertz, chosen)
    none => scale.is_in_tune(hertz)
  }
}

// How many taut spans are off the scale, or off their beads' notes.
pub fn Harp.out_of_tune(self, scale: Scale) -> Int {
  @pitches().count((id, _) => not @is_in_tune(id, scale))
}

// Lets time pass, and returns whether everything has come to rest.
pub fn Harp.advance(edit self, grips: Grips, seconds: F64) -> Bool {
  claim identical(@web, old @web)

  physics.advance(edit @pose, @web.spans, grips, seconds)
}

pub fn Harp.settled(self) -> Harp {
  claim identical(result.web, @web)

  Harp { ..self, pose: physics.settled(@pose, @web.spans) }
}

// Somewhere to tie a thread: a perch, a knot, or a share of the way along a span.
pub type Spot = end(End) | along(span: Int, share: F64)

// Whether the spot is still there, since one hand may cut what another is about to tie to.
pub fn Harp.has(self, spot: Spot) -> Bool {
  match spot {
    :end(end) => @web.can_hold(end)
    :along(id, _) => @web.spans.has(id)
  }
}

pub fn Harp.curve(self, id: Int) -> Curve { @pose.curve(@web.spans[id]) }

pub fn Harp.position(self, spot: Spot) -> Vector {
  match spot {
    :end(end) => @pose.position(end)
    :along(id, share) => @curve(id).point(share)
  }
}

pub type Refusal = nothing_there | too_short | same_branch | already_spun | too_many

// A thread can join any two spots that aren't too close, or on one branch, or on one span, if the
// web has room for it.
pub spec fn Harp.can_spin(self, from: Spot, to: Spot) -> Bool {
  @has(from)
    and @has(to)
    and not (@position(from).distance_to(@position(to)) < shortest_thread)
    and (if (from, to) is (:end(:perch(a)), :end(:perch(b))) { a.branch != b.branch })
    and (every id, span in @web.spans { not (from.is_on(id, span) and to.is_on(id, span)) })
    and @web.spans.size + 1 + from.new_spans() + to.new_spans() <= most_spans
}

// Why a thread can't be spun between two spots, if it can't.
pub fn Harp.refusal(self, from: Spot, to: Spot) -> Refusal? {
  claim (result is none) == @can_spin(from, to)

  if not (@has(from) and @has(to)) { return :nothing_there }
  if @position(from).distance_to(@position(to)) < shortest_thread { return :too_short }
  if (from, to) is (:end(:perch(a)), :end(:perch(b))) and a.branch == b.branch {
    return :same_branch
  }

  if @web.spans.any((id, span) => from.is_on(id, span) and to.is_on(id, span)) {
    return :already_spun
  }

  added = 1 + from.new_spans() + to.new_spans()
  if @web.spans.size + added > most_spans { :too_many } else { none }
}

// How many more spans the web has once something is tied here.
pub fn Spot.new_spans(self) -> Int {
  if self is :along(_, _) { 1 } else { 0 }
}

fn Spot.is_on(self, id: Int, span: Span) -> Bool {
  match self {
    :end(end) => span.touches(end)
    :along(other, _) => other == id
  }
}

// The pitch that a new thread is hauled to. A long one is hauled harder, to bear what's tied to it.
fn Harp.pitch_of_new_thread(self, from: Spot, to: Spot, scale: Scale) -> F64 {
  length = @position(from).distance_to(@position(to))
  scale.nearest(pitch.frequency(length, 0.2 * (length / 600.0).sqrt()))
}

// The pitch that a thread between two spots will sing once the web is at rest, or none if it may
// hang slack. `resting` is this harp at rest.
pub fn Harp.promise(self, resting: Harp, from: Spot, to: Spot, scale: Scale) -> F64? {
  // Slack silk swings too far, and for too long, to follow while a hand is dragging.
  if resting.is_on_slack_silk(from) or resting.is_on_slack_silk(to) { return none }

  hertz = @pitch_of_new_thread(from, to, scale)
  var trial = copy resting
  id = trial.add_thread(from, to)
  if physics.ends_up_taut(trial.pose, trial.web.spans, id, hertz) { hertz } else { none }
}

fn Harp.is_on_slack_silk(self, spot: Spot) -> Bool {
  spot is not :end(:perch(_))
    and @web.spans.all((id, span) => not spot.is_on(id, span) or @pitch(id) is none)
}

// Whether `end` is where a thread was tied at this spot. A span that's tied onto is replaced by
// two, which meet in a new knot and have its silk between them. Neither has a bead.
spec fn Spot.became(self, end: End, before: Web, after: Web) -> Bool {
  :along(id, share) = self else return self is :end(wanted) and wanted == end
  span = before.spans.get(id) else return false
  silk = span.silk_before(share)
  not after.spans.has(id)
    and not before.can_hold(end)
    and has_gained(before, after, Span { from: span.from, to: end, silk })
    and has_gained(before, after, Span { from: end, to: span.to, silk: span.silk - silk })
}

spec fn has_gained(before: Web, after: Web, gained: Span) -> Bool {
  any id, span in after.spans { span == gained and not before.spans.has(id) }
}

spec fn Spot.is_along(self, id: Int) -> Bool { self is :along(other, _) and other == id }

// Whether `after` is `before` with a new thread between two spots, and no other change.
pub spec fn is_spun(before: Web, after: Web, from: Spot, to: Spot, id: Int) -> Bool {
  thread = after.spans.get(id) else return false
  not before.spans.has(id)
    and thread.from != thread.to
    and from.became(thread.from, before, after)
    and to.became(thread.to, before, after)
    and after.spans.size == before.spans.size + 1 + from.new_spans() + to.new_spans()
    and every other, span in before.spans {
      from.is_along(other) or to.is_along(other) or after.spans.get(other) == span
    }
}

// Spins a thread that will settle on a note of the scale or hang slack, and returns its id.
pub fn Harp.spin(edit self, from: Spot, to: Spot, scale: Scale) -> Int {
  claim succeeds == (old self).can_spin(from, to)
  claim if fails { identical(self, old self) }
  claim if succeeds { is_spun(old @web, @web, from, to, result) }

  if @refusal(from, to) is some(refusal) { fail refusal }
  hertz = @pitch_of_new_thread(from, to, scale)
  id = @add_thread(from, to)
  @haul_to(Map.of_pairs([(id, hertz)]))
  id
}

// Ties on a thread that just reaches, and returns its id.
fn Harp.add_thread(edit self, from: Spot, to: Spot) -> Int {
  claim if (old self).can_spin(from, to) { is_spun(old @web, @web, from, to, result) }

  (start, end) = (@position(from), @position(to))
  first = tie_at(edit @web, edit @pose, from, start)
  spec tied_once = @web
  second = tie_at(edit @web, edit @pose, to, end)
  spec tied_twice = @web

  // allow(slow-guard): One pass over the spans for each new thread costs nothing that shows.
  id = @web.add(Span { from: first, to: second, silk: silk_for(start.distance_to(end)) })
  prove if (old self).can_spin(from, to) { is_spun(old @web, @web, from, to, id) } by {
    prove first != second
    ties_make_a_spin(old @web, tied_once, tied_twice, @web, from, to, id)
  }

  @loose = @web.loose_spans()
  id
}

// This takes a harp's parts, since its loose spans are out of date until the thread is on.
fn tie_at(edit web: Web, edit pose: Pose, spot: Spot, position: Vector) -> End {
  proved require is_pose_of(pose, web)
  claim is_pose_of(pose, web)
  claim if spot is not :end(_) or (old web).can_hold(result) { is_tied(old web, web, spot, result) }

  match spot {
    :end(end) => end
    :along(id, share) => {
      knot = web.tie(id, web.spans[id].silk_before(share)).knot
      pose.knots[knot] = Body { position }
      :knot(knot)
    }
  }
}

// Finds the shape in which these spans would sound their goals, and gives each the silk that it
// would have there. The knots then find their own way to that shape.
pub fn Harp.haul_to(edit self, goals: Goals) {
  claim are_tied_alike((old @web).spans, @web.spans)
  claim keeps_beads((old @web).spans, @web.spans)
  claim every id, span in (old @web).spans { goals.has(id) or @web.spans.get(id) == span }

  balanced = physics.settled(@pose, @web.spans, goals)
  for id, hertz in goals {
    @web.set_silk(id, silk_for(pitch.rest_for(balanced.length(@web.spans[id]), hertz)))
  }

  proof looseness_ignores_silk((old @web).spans, @web.spans)
}

pub fn Harp.set_bead(edit self, id: Int, bead: Note?) {
  require @web.spans.has(id)

  // No silk changes, and nothing moves.
  claim @web.spans.get(id) == Span { ..(old @web).spans[id], bead }
  claim every other: Int {
    other == id or @web.spans.get(other) == (old @web).spans.get(other)
  }

  claim identical(@pose, old @pose)

  @web.set_bead(id, bead)
  proof looseness_ignores_silk((old @web).spans, @web.spans)
}

// The pitch of each span that's taut, or so nearly taut that it may be when the web next rests.
pub fn Harp.possible_pitches(self) -> Map<Int, F64> {
  var pitches = Map<Int, F64>()
  for id, span in @web.spans {
    tension = @tension(id)
    if @loose.has(id) or tension < pitch.least_tension - pitch.tension_in_doubt { continue }
    pitches[id] = pitch.frequency(@pose.length(span), tension)
  }

  pitches
}

// Cuts a span a share of the way along, and returns the shapes of the silk that falls away.
pub fn Harp.cut(edit self, id: Int, share: F64) -> List<Curve> {
  require @web.spans.has(id)
  spec all = (old @web).severed(id, (old @web).spans[id].silk_before(share))

  // Silk with no path to a branch falls away, all the rest stays attached, and none appears.
  claim every other: Int {
    if all.get(other) is some(span) and has_path_to_branch(all, span.from) {
      @web.spans.get(other) == span
    } else {
      not @web.spans.has(other)
    }
  }

  // There's a shape for each span that fell.
  claim result.size + @web.spans.size == (old @web).spans.size + 1

  body = Body { position: @curve(id).point(share) }
  cut = @web.cut(id, @web.spans[id].silk_before(share))
  for knot in cut.ends { @pose.knots[knot] = body }

  fallen = cut.fallen.map((_, span) => @pose.curve(span))
  self = Harp(@web, @pose)
  fallen
}

// Takes the loose spans away. They have weight, so the rest then move, and some may go slack.
pub fn Harp.tidy(edit self) {
  // The loose spans go, and all the rest keep their ends, silk and beads.
  claim every id: Int {
    @web.spans.get(id)
      == if is_loose((old @web).spans, id) { none } else { (old @web).spans.get(id) }
  }

  // One tidying is enough.
  claim every id: Int { not @loose.has(id) }

  @web.remove_loose_spans()
  self = Harp(@web, @pose)
}
