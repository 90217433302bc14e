// The web that's on the page, and everything that can be done to it.
import extra/undo { History }
import ./rules/piece { Piece }
import ./earlier { Entry }
import ./keeping
import ./narrator
import ./rules/aim { Touch }
import ./rules/harp { Harp, Spot }
import ./rules/notes { Scale }
import ./rules/reeling { Reel }
import ./rules/report
import ./rules/patterns { Pattern }
import ./rules/taking_in
import ./rules/tuning
import ./scene
import ./sound

// What a stroke of the blade has done so far.
data Stroke { cuts: Int = 0, fallen: Int = 0 }

// A step that Undo can go back to. While `piece` is a link's web that hasn't been changed,
// `set_aside` has the player's own, which stays the one that's saved.
pub data Version {
  piece: Piece,
  set_aside: Piece? = none,
  // Replaced webs that the browser had no room to list. The first stays the one that's saved.
  unlisted: List<Entry> = [],
}

pub fn Version.own(self) -> Piece { @set_aside else @piece }

var version = Version {
  piece: keeping.saved() else Piece { harp: Pattern.orb.woven(:moonrise), scale: :moonrise },
}

pub var history = History<Version>.new(max_steps: 100)
pub live is_visiting = @version.set_aside is not none
pub live has_unlisted = not @version.unlisted.is_empty()

// The web as it will be once it's still, so that a change can be described straight away.
pub live piece = @version.piece

// While a span is being reeled, `resting` has the web as it will be if the hand lets go there.
pub var reel: Reel? = none
pub live resting = @reel?.harp() else @piece.harp

pub live scale = @piece.scale
pub live out_of_tune = @piece.harp.out_of_tune(@scale)
pub live can_tune = @out_of_tune > 0 or not @piece.harp.slack_spans().is_empty()

var stroke = Stroke {}

// Where Tune goes on from, in a web that's too large to take in at one press.
var resume_at = 0

// Call this after each change to the web. It returns the harp as it rested before the change.
fn finish_change(take changed: Harp, scale: Scale) -> Harp {
  before = @piece.harp
  scene.show(changed)

  // Tune may have found nothing that it could do.
  if scene.harp.web == before.web and scale == @scale { return before }
  make_own(Piece { harp: scene.harp.settled(), scale }, replaced: @version.set_aside)
  before
}

// Takes a step to a web of the player's, and saves it. The one that it replaces is listed first.
fn make_own(take piece: Piece, replaced: Piece?) {
  var unlisted = @version.unlisted
  if replaced is some(own) and Entry.of(own) is some(entry) { unlisted.push(entry) }
  step_to(Version { piece, unlisted })
  list_and_save()
}

pub fn list_and_save() {
  @version.unlisted = earlier.add_all(@version.unlisted)
  keeping.save(@version)
}

fn step_to(take next: Version) { @history.record(replace(edit @version, next)) }

pub fn spin(from: Spot, to: Spot) {
  var harp = scene.harp
  thread = harp.spin(from, to, @scale) catch refusal {
    narrator.say(report.refused(refusal))
    return
  }

  before = finish_change(harp, @scale)
  narrator.say(report.spun(before, @piece.harp, thread))
  sound.pluck(thread, 0.8)
  scene.call_spider(:along(thread, 0.8))
}

// Makes one cut of a stroke, which `finish_stroke` ends.
pub fn cut(touch: Touch) {
  // An earlier cut may have dropped this span. Or it may be one of that cut's own halves, which
  // shouldn't be minced as it recoils past the blade.
  if not (scene.harp.web.spans.has(touch.span) and @piece.harp.web.spans.has(touch.span)) { return }

  // The span is gone before it can sound, but the jolt reaches its neighbors.
  sound.pluck(touch.span, 1.0)
  var harp = scene.harp
  fallen = harp.cut(touch.span, touch.share)
  scene.show(harp)
  scene.let_fall(fallen)
  @stroke = Stroke { cuts: @stroke.cuts + 1, fallen: @stroke.fallen + fallen.size }
}

pub live has_cut = @stroke.cuts > 0

pub fn finish_stroke() {
  if not @has_cut { return }
  before = finish_change(scene.harp, @scale)
  narrator.say(report.cut(before, @piece.harp, @stroke.cuts, @stroke.fallen))
  @stroke = Stroke {}
}

pub fn start_reeling(span: Int) { @reel = Reel(@piece.harp, span, @scale) }

pub fn reel_to(steps: Int) {
  var turned = @reel else return
  (span, steps_before) = (turned.span, turned.steps())
  snag = turned.turn_to(steps)
  has_moved = turned.steps() != steps_before
  @reel = turned
  if has_moved {
    scene.show_silk(@resting.web)
    sound.pluck(span, 0.8)
  }

  narrator.say(if snag is some(it) { report.snagged(it) } else { report.turned(@resting, span) })
}

pub fn finish_reeling() {
  finished = @reel.take() else return
  if finished.steps() == 0 { return }
  narrator.say(report.reeled(finished.start, finished.harp(), finished.span))
  make_own(Piece { harp: finished.harp(), scale: @scale }, replaced: @version.set_aside)
}

pub fn drop_reel() {
  if @reel.take() is none { return }
  scene.show_silk(@resting.web)
  narrator.hush()
}

pub fn toggle_bead(span: Int) {
  var harp = scene.harp
  harp.set_bead(span, reeling.bead_after_click(@piece.harp, span, @scale))
  before = finish_change(harp, @scale)
  narrator.say(report.clicked(before, @piece.harp, span))
}

pub fn tune() {
  if not @can_tune { return }
  before = @piece.harp
  pressed = taking_in.press(before, @scale, start_at: @resume_at)
  @resume_at = pressed.resume_at
  narrator.say(report.pressed(before, pressed.harp, @scale))
  if pressed.harp.web != before.web {
    make_own(Piece { harp: pressed.harp, scale: @scale }, replaced: @version.set_aside)
    scene.show_silk(@resting.web)
  }

  sound.strum(:left_trunk)
}

pub fn choose_scale(scale: Scale) {
  claim taking_in.press never called

  if scale == @scale and @out_of_tune == 0 { return }
  var harp = scene.harp
  tuning.tune(edit harp, scale)
  before = finish_change(harp, scale)
  narrator.say(report.tuned(before, @piece.harp, scale))
  sound.strum(:left_trunk)
}

pub fn tidy() {
  if scene.harp.loose.is_empty() { return }
  var harp = scene.harp
  harp.tidy()
  before = finish_change(harp, @scale)
  narrator.say(report.tidied(before, @piece.harp))
}

pub fn weave(pattern: Pattern) {
  replace_own(Piece { harp: pattern.woven(@scale), scale: @scale })
}

pub fn replace_own(take piece: Piece) {
  make_own(piece, replaced: @version.own())
  show_piece()
}

pub fn visit(shared: Piece) {
  if shared.to_text() == @piece.to_text() { return }
  step_to(Version { ..@version, piece: shared, set_aside: @version.own() })
  show_piece()
}

pub fn end_visit() {
  step_to(Version { piece: @version.own(), unlisted: @version.unlisted })
  show_piece()
}

// Takes the player's web as another tab has saved it. If a link's web is showing, it stays, and
// Undo leads from it to the newer one.
pub fn catch_up(newer: Piece) {
  if @is_visiting {
    @history.record(Version { piece: newer })
    @version = Version { piece: @piece, set_aside: newer }
  } else {
    step_to(Version { piece: newer })
    show_piece()
  }
}

pub fn go_back() {
  claim earlier.write never called and earlier.erase never called

  if @history.undo(edit @version) { show_and_save() }
}

pub fn go_forward() {
  claim earlier.write never called and earlier.erase never called

  if @history.redo(edit @version) { show_and_save() }
}

fn show_and_save() {
  show_piece()
  keeping.save(@version)
}

// Another web uses the same ids for other spans, so nothing can go on ringing.
fn show_piece() {
  scene.show_another(@piece.harp)
  sound.stop_ringing()
  @stroke = Stroke {}
  @resume_at = 0
  narrator.hush()
}
