import ./helpers { bridge, read, sung_by, wait_for_rest }
import ./moves { Moves, at_rest_after, spot_for }
import ./webs

// What a span sings after each step that it can take one way, and why it can't take another.
fn all_steps(take harp: Harp, id: Int, direction: Direction) -> (Text, Snag) {
  var names = List<Text>()
  loop {
    harp = step(harp, id, direction, :moonrise) catch found { return (names.join(" "), found) }
    names.push(sung_by(harp, id))
  }
}

// E5 would stretch it to 2.02 times its silk.
expect all_steps(bridge(), 0, :up) == ("E3 G3 A3 C4 D4 E4 G4 A4 C5 D5", :too_tight)
expect all_steps(bridge(), 0, :down) == ("C3 A2 G2 E2 D2 C2", :none_lower)

test "a span that's between two notes steps to the one on that side" {
  harp = read(webs.fork)
  expect sung_by(harp, 0) == "E4 −48"
  expect sung_by(step(harp, 0, :up, :moonrise), 0) == "E4"
  expect sung_by(step(harp, 0, :down, :moonrise), 0) == "D4"
}

test "a slack span's first step up is to the lowest note that it can hold, if there's one" {
  harp = read(webs.slack_pair)
  expect step(harp, 0, :up, :moonrise) fails :too_slack
  expect step(harp, 1, :down, :moonrise) fails :already_slack
  reeled = step(harp, 1, :up, :moonrise)
  expect sung_by(reeled, 1) == "C2" and reeled.pitches().size == 2
}

test "a short span holds no low notes, and goes no higher than C8" {
  harp = read(webs.short_slack)
  (names, last_snag) = all_steps(harp, 0, :up)
  expect names.starts_with("G4 A4 ") and names.ends_with(" A7 C8") and last_snag == :none_higher
  expect step(step(harp, 0, :up, :moonrise), 0, :down, :moonrise) fails :too_slack
}

test "a span that's stretched too far steps down to the highest note that it can hold" {
  harp = read("moonrise_2.100-7.100-100000")
  expect step(harp, 0, :up, :moonrise) fails :too_tight
  expect sung_by(step(harp, 0, :down, :moonrise), 0) == "D5"
}

test "a loose span holds no note" {
  var harp = bridge()
  _ = harp.cut(0, 0.5)
  id = harp.web.spans.key_at(each(0, 1))
  expect step(harp.settled(), id, each(Direction.up, :down), :moonrise) fails :loose
}

type Steps = Int where -8 <= it <= 12
type Turns = List<Steps> where it.size <= 5

test "a reel gives the same web for the same steps, however it got there" (
  turns: Turns,
  last: Steps,
) {
  var winding = Reel(read(webs.fork), 0, :moonrise), direct = Reel(read(webs.fork), 0, :moonrise)
  for steps in turns { _ = winding.turn_to(steps) }
  expect winding.turn_to(last) == direct.turn_to(last)
  expect winding.harp().web == direct.harp().web
  expect winding.turn_to(0) is none and winding.harp().web == read(webs.fork).web
}

// Tries every note in turn, and gives those that the span can hold. `margin` widens the limits.
fn holdable(resting: Harp, id: Int, scale: Scale, margin: F64) -> List<Int> {
  List.filled_by(73, i => 36 + i).filter(note => {
    if not scale.has(note) or resting.loose.has(id) { return false }
    var trial = copy resting
    trial.haul_to(Map.of_pairs([(id, notes.hertz_of(note))]))
    span = trial.web.spans[id]
    length = trial.settled().pose.length(span)
    pitch.tension(length, span.rest()) * (1.0 + margin) >= 0.01005
      and length <= 2.0 * span.rest() * (1.0 + margin)
  })
}

test "whatever is spun and cut, a step goes to the next note that the span can hold" (
  moves: Moves,
  n: u8,
  direction: Direction,
  scale: Scale,
) {
  set_time_limit(180s)
  harp = at_rest_after(moves)
  :along(id, _) = spot_for(harp, :on_span(n, 0)) else return
  from = harp.pitch(id).map(notes.note_of) else 0.0
  all = holdable(harp, id, scale, 0.0)
  expected = match direction {
    :up => all.first_where(note => F64(note) > from + 0.08)
    :down => all.last_where(note => F64(note) < from - 0.08)
  }

  reeled = step(harp, id, direction, scale) catch _ {
    expect expected is none
    return
  }

  note = expected else panic("it holds no such note")

  // The page moves the web from where it was, and not from where the step left it.
  var shown = Harp(reeled.web, harp.pose)
  wait_for_rest(edit shown)
  expect sung_by(shown, id) == notes.name_of(notes.hertz_of(note))
  expect shown.web.spans[id].bead.map(bead => Int(bead)) == note
}
