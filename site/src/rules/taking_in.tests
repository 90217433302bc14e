import ./helpers {
  cut_across, expect_a_true_press, expect_no_harm, notes_at_rest, read, read_piece, sung_by,
  sung_by_all, wait_for_rest,
}
import ./moves { Move, Moves, Beading, at_rest_after, made_by, spot_for }
import ./patterns { Pattern }
import ./vector { at }
import ./webs

fn sung_after_a_press(link: Str) -> Text {
  piece = read_piece(link)
  sung_by_all(press(piece.harp, piece.scale).harp)
}

expect sung_after_a_press(webs.one_slack) == "C2"
expect sung_after_a_press("{webs.one_slack}-57") == "A3"
expect sung_after_a_press(webs.in_scale(:midnight, "{webs.one_slack}-57")) == "B♭3"
expect sung_after_a_press(webs.slack_pair) == "E4 C2"
expect sung_after_a_press("{webs.one_slack}_3.100-8.100-530000") == "C2 E3"
expect sung_after_a_press(webs.short_slack) == "G4"

// Each of these draws the branches together, which would slacken those before it.
expect sung_after_a_press(webs.repeated(webs.one_slack, 12)) == "C2 ".repeat(12).trim()

// The first thread is barely taut on D1, and would go slack as the second draws the branches in.
expect sung_after_a_press("moonrise_2.100-7.100-591500_2.100-7.100-900000") == "D1 C2"

// The stem pulls the halves to about E2 and C3.
test "after taking in, the spans that were sounding keep the notes that they were nearest to" {
  bridge = "moonrise_2.100-0-294000_0-7.100-296000"
  expect sung_by_all(read(bridge)) == "G2 G2 −8"
  expect sung_after_a_press("{bridge}_0-2.50-900000") == "G2 G2 C2"
}

// This weighs enough to keep one thread taut, but not two side by side.
const rope = webs.rope(4, 20_000)

test "a span stays slack rather than silence another" {
  expect sung_after_a_press("moonrise_1.100-0-152000_1.100-0-900000{rope}").starts_with("E3 slack ")
}

// The second thread takes so much of the load that the first would be slack on D3.
test "a span stays slack rather than take another off its bead's note" {
  expect sung_after_a_press("moonrise_1.100-0-152000_0-1.70-900000{rope}").starts_with("A3 C4 ")
  expect sung_after_a_press("moonrise_1.100-0-152000-50_0-1.70-900000{rope}")
    .starts_with("D3 slack ")
}

test "a span that's taken in goes on to its bead's note only if no other has to leave its own" {
  expect sung_after_a_press("moonrise_2.100-0-295700-38_0-7.100-295700_0-2.50-900000-55")
    == "D2 C4 G3"
  expect sung_after_a_press("moonrise_2.100-7.100-591500-26_2.100-7.100-900000-84") == "D1 C2"
}

test "a press leaves a hanging loop and loose ends just as they are" {
  harp = read(each(webs.hanging_loop, webs.cut_bridge))
  expect press(harp, :moonrise).harp.web == harp.web
}

// The first span would be slack on its bead's note.
test "a press leaves a web that's as near to in tune as it can get just as it is" {
  harp = read("moonrise_2.100-0-485394-12_0-7.100-142475_0-4.100-420312")
  expect harp.out_of_tune(:moonrise) == 1 and press(harp, :moonrise).harp.web == harp.web
}

// The thread goes slack at 592.032 units of silk.
test "a span that's on the very edge of slack ends up clearly taut, and is counted as it was" {
  harp = read("moonrise_2.100-7.100-{each(592_020..592_045)}")
  expect not is_in_doubt(press(harp, :moonrise).harp, 0)
  expect_a_true_press(harp, :moonrise)
}

fn plain(pattern: Pattern) -> Harp { pattern.woven(:moonrise) }

// The pattern once every span has been clicked with Reel.
fn with_beads(pattern: Pattern) -> Harp {
  var harp = plain(pattern)
  for id in harp.web.spans.keys() {
    harp.set_bead(id, reeling.bead_after_click(harp, id, :moonrise))
  }

  harp
}

// The web at rest, once it's cut along a line from the top of the scene to near its bottom.
fn cut_down(take harp: Harp, top: F64, bottom: F64) -> Harp {
  cut_across(harp, at(top, 20.0), at(bottom, 680.0)).settled()
}

fn cut_orb() -> Harp { cut_down(plain(:orb), 820.0, 820.0) }

test "one press brings back 21 of the 23 spans that a cut down the orb slackens" {
  before = cut_orb()
  after = press(before, :moonrise).harp
  expect before.slack_spans().size == 23 and after.slack_spans().size == 2
  expect after.out_of_tune(:moonrise) == 0
}

test "wherever a pattern is cut across, a press does no harm, and its counts come true" {
  set_time_limit(180s)
  (top, bottom) = each((820.0, 820.0), (600.0, 610.0), (860.0, 300.0), (400.0, 500.0))
  harp = cut_down(plain(each(Pattern.orb, :rosette)), top, bottom)
  expect_a_true_press(harp, :moonrise)
}

test "wherever a pattern full of beads is cut across, press after press does no harm" {
  set_time_limit(180s)
  (top, bottom) = (each(330.0, 540.0, 680.0), each(330.0, 520.0, 800.0))
  var harp = cut_down(with_beads(each(Pattern.orb, :rosette)), top, bottom)
  for _ in 0..3 {
    pressed = press(harp, :moonrise).harp
    _ = expect_no_harm(harp, pressed, :moonrise)
    harp = pressed
  }
}

test "a press that runs out of time stops, and the next goes on from there" {
  harp = read(webs.loops_and_one_slack(12))
  var pressed = Pressed { harp, resume_at: 0 }, presses = 0
  while pressed.harp.web == harp.web {
    stopped_at = pressed.resume_at
    pressed = press(harp, :moonrise, start_at: stopped_at, seconds: 0.05)
    presses += 1
    expect pressed.resume_at > stopped_at or pressed.harp.web != harp.web
  }

  expect presses > 1 and sung_by_all(pressed.harp).ends_with("slack slack G2")
}

fn in_tune(harp: Harp, scale: Scale) -> List<Int> {
  harp.web.spans.keys().filter(id => harp.is_in_tune(id, scale))
}

test "a span stays off its bead's note rather than take others off theirs" {
  harp = read(webs.beads_at_odds)
  expect in_tune(harp, :blossom).size == 10 and harp.out_of_tune(:blossom) == 1
  expect in_tune(press(harp, :blossom).harp, :blossom) == in_tune(harp, :blossom)
}

test "a press still tunes the rest of a web whose beads are at odds" {
  harp = read("{webs.beads_at_odds}_7.100-8.100-200000")
  expect not harp.is_in_tune(13, :blossom)
  after = press(harp, :blossom).harp
  expect in_tune(after, :blossom) == in_tune(harp, :blossom) + [13]
}

// The last two spans are stuck on the edge of slack, so no search finds a note for every span.
test "where only some spans can be tuned, those that would pull another out of tune are left" {
  harp = read(
    "mist_7.86-8.65-253654-60_0-8.100-69655-82_1-0-83632_2-0-68131-105_9.85-2-219480_9.95-1-76384-86_6.92-3-326828-60_3-2-21216_1-3-163277-66_2.100-4-0_4-3.100-223245"
  )
  var effort = Effort {}
  tuned = with_taut_spans_tuned(harp, :mist, edit effort)
  _ = expect_no_harm(harp, tuned, :mist)
  expect harp.out_of_tune(:mist) == 7 and tuned.out_of_tune(:mist) < 7
}

test "none of five presses on a cut rosette full of beads takes a span off its note" {
  set_time_limit(180s)
  var harp = cut_down(with_beads(:rosette), 580.0, 380.0)
  for _ in 0..5 {
    kept = in_tune(harp, :moonrise)
    harp = press(harp, :moonrise).harp
    expect kept.filter(id => not harp.is_in_tune(id, :moonrise)) == []
  }

  expect harp.out_of_tune(:moonrise) <= 3
}

fn too_high(harp: Harp) -> List<Int> {
  harp.pitches().filter((_, hertz) => hertz > 12_000.0).keys()
}

test "a span isn't taken in so far that it can't be heard" {
  harp = read(webs.shrinks_to_a_speck)
  expect harp.slack_spans().size == 5 and too_high(press(harp, :mist).harp) == []
  expect_a_true_press(harp, :mist)
}

test "a press on a cut orb full of beads takes in 35 spans or more, and all can be heard" {
  harp = cut_down(with_beads(:orb), 540.0, 520.0)
  after = press(harp, :moonrise).harp
  expect too_high(after) == [] and tally(harp, after).taken_in >= 35
}

// G9, which is note 127, is 12,544 Hz.
test "a press takes no sounding span to a bead's note that can't be heard" {
  expect sung_after_a_press("{webs.bridge}-127") == "D3"
}

// The stub sings F♯9 −28, which is nearer to G9 than to E9. With no silk, it's at 25 kHz.
test "a press takes no span to a nearest note that can't be heard, unless it was that high already" {
  expect sung_after_a_press("moonrise_2.100-0-6500_0-3.100-197000") == "E9 G4"
  expect sung_after_a_press("moonrise_2.100-0-0_0-3.100-210000") == "G10 D4"
}

// Choosing the scale would pull a slack stub with no silk taut, and leave it at 25 kHz.
test "a press lets out a stub that it pulls taut, until it can be heard" {
  moves: List<Move> = [
    :cut(0, 0),
    :wait,
    :spin(:on_end(0), :on_span(1, 0)),
    :spin(:on_end(1), :on_span(0, 0)),
    :spin(:on_span(2, 0), :on_span(0, 40)),
  ]
  harp = at_rest_after(moves, beading: [(0, 36), (2, 36)])
  expect_a_true_press(harp, :midnight)
  expect notes_at_rest(press(harp, :midnight).harp).has("F9")
}

// One span is let out until it's slack. Where it's the only one, it's also reeled and tuned by
// hand.
test "whatever is spun, a press takes a slack span to the note of Reel's first step" (
  moves: Moves,
  n: u8,
  scale: Scale,
) {
  set_time_limit(180s)
  var harp = made_by(moves.filter(move => move is not :cut(_, _)))
  :along(id, _) = spot_for(harp, :on_span(n, 0)) else return
  var web = harp.web
  web.set_silk(id, 2 * web.spans[id].silk + 50_000)
  harp = Harp(web, harp.pose)
  tuning.tune(edit harp, scale)
  wait_for_rest(edit harp)
  if harp.slack_spans() != [id] or harp.out_of_tune(scale) > 0 { return }

  var by_hand = reeling.step(harp, id, :up, scale) catch _ { return }
  first = by_hand.pitches()[id]
  if not by_hand.slack_spans().is_empty() { return }
  by_hand.set_bead(id, none)
  tuning.tune(edit by_hand, scale)
  if not notes.sound_alike(by_hand.settled().pitches()[id], first) { return }
  expect sung_by(press(harp, scale).harp, id) == notes.name_of(first)
}

test "whatever is spun, cut and beaded, a press does no harm, and its counts come true" (
  moves: Moves,
  beading: Beading,
  scale: Scale,
) {
  set_time_limit(180s)
  harp = at_rest_after(moves, beading)
  expect_a_true_press(harp, scale)
}
