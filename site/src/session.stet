// The web that's on the page, and everything that can be done to it.
import extra/undo { History }
import ./audio/speaker { Speaker }
import ./rules/piece { Piece }
import ./earlier { Entry }
import ./keeping
import ./narrator
import ./rules/aim { Touch }
import ./rules/curve { Curve }
import ./rules/harp { Harp, Spot }
import ./rules/notes { Scale }
import ./rules/rain { Rain }
import ./rules/reeling { Reel }
import ./rules/report
import ./rules/patterns { Pattern }
import ./rules/physics { Grips }
import ./rules/ringing { Ringing, chord }
import ./rules/spider { Spider }
import ./rules/taking_in
import ./rules/trees { Branch }
import ./rules/tuning
import ./rules/vector { Vector }

pub const seconds_to_fall = 2.0

// A piece of silk that's falling away.
pub data Scrap { curve: Curve, age: F64 = 0.0 }

// What a stroke of the blade has done so far.
data Stroke { cuts: Int = 0, fallen: Int = 0 }

// A step that Undo can go back to. While `piece` is a link's web that hasn't been changed,
// `set_aside` has the player's own, which stays the one that's saved.
pub data Version {
  piece: Piece,
  set_aside: Piece? = none,
  // Replaced webs that the browser had no room to list. The first stays the one that's saved.
  unlisted: List<Entry> = [],
}

pub fn Version.own(self) -> Piece { @set_aside else @piece }

var version = Version {
  piece: keeping.saved() else Piece { harp: Pattern.orb.woven(:moonrise), scale: :moonrise },
}

pub var history = History<Version>.new(max_steps: 100)
pub live is_visiting = @version.set_aside is not none
pub live has_unlisted = not @version.unlisted.is_empty()

// `harp` is what moves on the screen. `piece` has it as it will be once it's still, so that a
// change can be described straight away.
pub live piece = @version.piece
pub var harp = @piece.harp

// While a span is being reeled, `resting` has the web as it will be if the hand lets go there.
pub var reel: Reel? = none
pub live resting = @reel?.harp() else @piece.harp

// The web that's saved, shared and described is the one on the screen, once a stroke or a reeling
// is over.
tested claim @has_cut or @harp.web == @resting.web

// Once it's left alone and still, it sings just what the page said that it would.
tested claim @is_moving or not is_left_alone() or @harp.pitches() == @resting.pitches()

pub live scale = @piece.scale
pub live out_of_tune = @piece.harp.out_of_tune(@scale)
pub live can_tune = @out_of_tune > 0 or not @piece.harp.slack_spans().is_empty()

pub var ringing = Ringing()
pub var is_muted = false

pub var spider = Spider(@harp)
pub var rain = Rain(Random.below(1_000_000))
pub var scraps = List<Scrap>()

var stroke = Stroke {}
var grips = Grips()
pub var is_moving = false

// Where Tune goes on from, in a web that's too large to take in at one press.
var resume_at = 0

// The page asks for no frames while nothing moves or rings.
task animate {
  run while @is_moving or not (@ringing.is_silent() and @scraps.is_empty() and @rain.is_over())

  sound()
  var last_frame = await Window.next_frame()
  loop {
    now = await Window.next_frame()

    // A hidden tab gets no frames, so a long gap counts as a short one.
    advance(min(now - last_frame, 50.0) / 1000.0)
    last_frame = now
  }
}

fn advance(seconds: F64) {
  if @is_moving {
    is_still = @harp.advance(@grips, seconds)
    is_seated = @spider.advance(@harp, seconds)
    @is_moving = not (is_still and is_seated)

    // A web never stops in quite the same place twice, and a hair's breadth can change a count.
    if not @is_moving and is_left_alone() { @harp = @resting }
  }

  for edit scrap in @scraps { scrap.age += seconds }
  @scraps.retain(scrap => scrap.age < seconds_to_fall)
  @ringing.advance(@harp, seconds)
  for drop in @rain.advance(@harp, seconds) { pluck(drop.target.span, drop.strength) }
  sound()
}

fn is_left_alone() -> Bool { @grips.is_empty() and not @has_cut }

fn sound() {
  // The speaker gets just what the rule for tones allows, so it never gets a slack span's.
  claim before Speaker.play(tones) {
    tones.is_empty() or (last Ringing.tones returned allowed and identical(tones, allowed[..]))
  }

  Speaker.play(if @is_muted { [] } else { @ringing.tones(@harp) })
}

pub fn toggle_rain() { @rain.is_falling = not @rain.is_falling }
pub fn toggle_mute() { @is_muted = not @is_muted }

pub fn pluck(span: Int, strength: F64) { @ringing.pluck(@harp, span, strength) }

pub fn sweep(from: Vector, to: Vector, strength: F64) {
  for touch in aim.crossed(@harp, from, to) { pluck(touch.span, strength) }
}

pub fn strum(branch: Branch) {
  for span in chord(@harp, branch) { pluck(span, 0.55) }
}

pub fn hold(branch: Branch, bend: Vector) {
  @grips[branch] = bend
  @is_moving = true
}

pub fn let_go(branch: Branch) {
  @grips.swap_remove(branch)
  @is_moving = true
}

pub fn is_held(branch: Branch) -> Bool { @grips.has(branch) }

pub fn call_spider(seat: Spot) {
  @spider.seat = seat
  @is_moving = true
}

// Call this after each change to the web. It returns the harp as it rested before the change.
fn finish_change(scale: Scale) -> Harp {
  before = @piece.harp
  @is_moving = true

  // Tune may have found nothing that it could do.
  if @harp.web == before.web and scale == @scale { return before }
  make_own(Piece { harp: @harp.settled(), scale }, replaced: @version.set_aside)
  before
}

// Takes a step to a web of the player's, and saves it. The one that it replaces is listed first.
fn make_own(take piece: Piece, replaced: Piece?) {
  var unlisted = @version.unlisted
  if replaced is some(own) and Entry.of(own) is some(entry) { unlisted.push(entry) }
  step_to(Version { piece, unlisted })
  list_and_save()
}

pub fn list_and_save() {
  @version.unlisted = earlier.add_all(@version.unlisted)
  keeping.save(@version)
}

fn step_to(take next: Version) { @history.record(replace(edit @version, next)) }

pub fn spin(from: Spot, to: Spot) {
  thread = @harp.spin(from, to, @scale) catch refusal {
    narrator.say(report.refused(refusal))
    return
  }

  before = finish_change(@scale)
  narrator.say(report.spun(before, @piece.harp, thread))
  pluck(thread, 0.8)
  call_spider(:along(thread, 0.8))
}

// Makes one cut of a stroke, which `finish_stroke` ends.
pub fn cut(touch: Touch) {
  // An earlier cut may have dropped this span. Or it may be one of that cut's own halves, which
  // shouldn't be minced as it recoils past the blade.
  if not (@harp.web.spans.has(touch.span) and @piece.harp.web.spans.has(touch.span)) { return }

  // The span is gone before it can sound, but the jolt reaches its neighbors.
  pluck(touch.span, 1.0)
  fallen = @harp.cut(touch.span, touch.share)
  for curve in fallen { @scraps.push(Scrap { curve }) }
  @stroke = Stroke { cuts: @stroke.cuts + 1, fallen: @stroke.fallen + fallen.size }
  @is_moving = true
}

live has_cut = @stroke.cuts > 0

pub fn finish_stroke() {
  if not @has_cut { return }
  before = finish_change(@scale)
  narrator.say(report.cut(before, @piece.harp, @stroke.cuts, @stroke.fallen))
  @stroke = Stroke {}
}

pub fn start_reeling(span: Int) { @reel = Reel(@piece.harp, span, @scale) }

pub fn reel_to(steps: Int) {
  var turned = @reel else return
  (span, steps_before) = (turned.span, turned.steps())
  snag = turned.turn_to(steps)
  has_moved = turned.steps() != steps_before
  @reel = turned
  if has_moved {
    show_silk()
    pluck(span, 0.8)
  }

  narrator.say(if snag is some(it) { report.snagged(it) } else { report.turned(@resting, span) })
}

pub fn finish_reeling() {
  finished = @reel.take() else return
  if finished.steps() == 0 { return }
  narrator.say(report.reeled(finished.start, finished.harp(), finished.span))
  make_own(Piece { harp: finished.harp(), scale: @scale }, replaced: @version.set_aside)
}

pub fn drop_reel() {
  if @reel.take() is none { return }
  show_silk()
  narrator.hush()
}

pub fn toggle_bead(span: Int) {
  @harp.set_bead(span, reeling.bead_after_click(@piece.harp, span, @scale))
  before = finish_change(@scale)
  narrator.say(report.clicked(before, @piece.harp, span))
}

// The knots stay where they are, and find their own way to the new balance.
fn show_silk() {
  @harp = Harp(@resting.web, @harp.pose)
  @is_moving = true
}

pub fn tune() {
  if not @can_tune { return }
  before = @piece.harp
  pressed = taking_in.press(before, @scale, start_at: @resume_at)
  @resume_at = pressed.resume_at
  narrator.say(report.pressed(before, pressed.harp, @scale))
  if pressed.harp.web != before.web {
    make_own(Piece { harp: pressed.harp, scale: @scale }, replaced: @version.set_aside)
    show_silk()
  }

  strum(:left_trunk)
}

pub fn choose_scale(scale: Scale) {
  claim taking_in.press never called

  if scale == @scale and @out_of_tune == 0 { return }
  tuning.tune(edit @harp, scale)
  before = finish_change(scale)
  narrator.say(report.tuned(before, @piece.harp, scale))
  strum(:left_trunk)
}

pub fn tidy() {
  if @harp.loose.is_empty() { return }
  @harp.tidy()
  before = finish_change(@scale)
  narrator.say(report.tidied(before, @piece.harp))
}

pub fn weave(pattern: Pattern) {
  replace_own(Piece { harp: pattern.woven(@scale), scale: @scale })
}

pub fn replace_own(take piece: Piece) {
  make_own(piece, replaced: @version.own())
  show_piece()
}

pub fn visit(shared: Piece) {
  if shared.to_text() == @piece.to_text() { return }
  step_to(Version { ..@version, piece: shared, set_aside: @version.own() })
  show_piece()
}

pub fn end_visit() {
  step_to(Version { piece: @version.own(), unlisted: @version.unlisted })
  show_piece()
}

// Takes the player's web as another tab has saved it. If a link's web is showing, it stays, and
// Undo leads from it to the newer one.
pub fn catch_up(newer: Piece) {
  if @is_visiting {
    @history.record(Version { piece: newer })
    @version = Version { piece: @piece, set_aside: newer }
  } else {
    step_to(Version { piece: newer })
    show_piece()
  }
}

pub fn go_back() {
  claim earlier.write never called and earlier.erase never called

  if @history.undo(edit @version) { show_and_save() }
}

pub fn go_forward() {
  claim earlier.write never called and earlier.erase never called

  if @history.redo(edit @version) { show_and_save() }
}

fn show_and_save() {
  show_piece()
  keeping.save(@version)
}

// Another web uses the same ids for other spans, so nothing can go on ringing.
fn show_piece() {
  @harp = @piece.harp
  @ringing = Ringing()
  @scraps = []
  @stroke = Stroke {}
  @resume_at = 0
  @spider = Spider(@harp)
  @is_moving = true
  narrator.hush()
}
