// Which web the page has, and the steps that led to it: a tool's change, a new web, a visit to a
// link's, or another tab's save. Undo goes back through them all.
import extra/undo { History }
import ./earlier
import ./keeping
import ./narrator
import ./rules/harp { Harp }
import ./rules/notes { Scale }
import ./rules/patterns { Pattern }
import ./rules/piece { Piece }
import ./scene
import ./sound
import ./tools/cut
import ./tools/tune
import ./version { Version }

var current =
  Version(keeping.saved() else Piece { harp: Pattern.orb.woven(:moonrise), scale: :moonrise })

pub var history = History<Version>.new(max_steps: 100)
pub live is_visiting = @current.is_visiting()
pub live has_unlisted = not @current.unlisted.is_empty()

// The web as it will be once it's still, so that a change can be described straight away.
pub live piece = @current.piece
pub live scale = @piece.scale

// Every tool calls this once its change is on the screen. That's then a step, unless it changed
// nothing. A tool that knows where the web will rest passes that, so that it isn't worked out
// again. Returns the harp as it rested before.
pub fn finish_change(new_scale: Scale? = none, resting: read Harp? = none) -> Harp {
  (before, chosen) = (@piece.harp, new_scale else @scale)
  if scene.harp.web == before.web and chosen == @scale { return before }
  after = Piece { harp: resting else scene.harp.settled(), scale: chosen }
  step_to(@current.changed_to(after))
  list_and_save()
  before
}

// A web that was replaced is listed before it's saved over.
pub fn list_and_save() {
  @current.unlisted = earlier.add_all(@current.unlisted)
  keeping.save(@current)
}

fn step_to(take next: Version) { @history.record(replace(edit @current, next)) }

pub fn weave(pattern: Pattern) {
  replace_own(Piece { harp: pattern.woven(@scale), scale: @scale })
}

pub fn replace_own(take piece: Piece) {
  step_to(@current.replaced_by(piece))
  list_and_save()
  show_piece()
}

pub fn visit(shared: Piece) {
  if shared.to_text() == @piece.to_text() { return }
  step_to(@current.visiting(shared))
  show_piece()
}

pub fn end_visit() {
  step_to(@current.after_visit())
  show_piece()
}

// Takes the player's web as another tab has saved it. If a link's web is showing, it stays, and
// Undo leads from it to the newer one.
pub fn catch_up(newer: Piece) {
  if @is_visiting {
    @history.record(Version(newer))
    @current = Version(newer).visiting(@piece)
  } else {
    step_to(Version(newer))
    show_piece()
  }
}

pub fn go_back() {
  claim earlier.write never called and earlier.erase never called

  if @history.undo(edit @current) { show_and_save() }
}

pub fn go_forward() {
  claim earlier.write never called and earlier.erase never called

  if @history.redo(edit @current) { show_and_save() }
}

fn show_and_save() {
  show_piece()
  keeping.save(@current)
}

// Another web uses the same ids for other spans, so nothing can go on ringing.
fn show_piece() {
  scene.show_another(@piece.harp)
  sound.stop_ringing()
  cut.forget_stroke()
  tune.forget_last_press()
  narrator.hush()
}
