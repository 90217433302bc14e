// Which web the page has, and the steps that led to it: a tool's change, a new web, a visit to a
// link's, or another tab's save. Undo goes back through them all.
import extra/undo { History }
import ./earlier { Entry }
import ./keeping
import ./narrator
import ./rules/harp { Harp }
import ./rules/notes { Scale }
import ./rules/patterns { Pattern }
import ./rules/piece { Piece }
import ./scene
import ./sound
import ./tools/cut
import ./tools/tune

// A step that Undo can go back to. While `piece` is a link's web that hasn't been changed,
// `set_aside` has the player's own, which stays the one that's saved.
pub data Version {
  piece: Piece,
  set_aside: Piece? = none,
  // Replaced webs that the browser had no room to list. The first stays the one that's saved.
  unlisted: List<Entry> = [],
}

pub fn Version.own(self) -> Piece { @set_aside else @piece }

var version = Version {
  piece: keeping.saved() else Piece { harp: Pattern.orb.woven(:moonrise), scale: :moonrise },
}

pub var history = History<Version>.new(max_steps: 100)
pub live is_visiting = @version.set_aside is not none
pub live has_unlisted = not @version.unlisted.is_empty()

// The web as it will be once it's still, so that a change can be described straight away.
pub live piece = @version.piece
pub live scale = @piece.scale

// Every tool calls this once its change is on the screen. That's then a step, unless it changed
// nothing. A tool that knows where the web will rest passes that, so that it isn't worked out
// again. Returns the harp as it rested before.
pub fn finish_change(new_scale: Scale? = none, resting: read Harp? = none) -> Harp {
  (before, chosen) = (@piece.harp, new_scale else @scale)
  if scene.harp.web == before.web and chosen == @scale { return before }
  after = Piece { harp: resting else scene.harp.settled(), scale: chosen }
  make_own(after, replaced: @version.set_aside)
  before
}

// Takes a step to a web of the player's, and saves it. The one that it replaces is listed first.
fn make_own(take piece: Piece, replaced: Piece?) {
  var unlisted = @version.unlisted
  if replaced is some(own) and Entry.of(own) is some(entry) { unlisted.push(entry) }
  step_to(Version { piece, unlisted })
  list_and_save()
}

pub fn list_and_save() {
  @version.unlisted = earlier.add_all(@version.unlisted)
  keeping.save(@version)
}

fn step_to(take next: Version) { @history.record(replace(edit @version, next)) }

pub fn weave(pattern: Pattern) {
  replace_own(Piece { harp: pattern.woven(@scale), scale: @scale })
}

pub fn replace_own(take piece: Piece) {
  make_own(piece, replaced: @version.own())
  show_piece()
}

pub fn visit(shared: Piece) {
  if shared.to_text() == @piece.to_text() { return }
  step_to(Version { ..@version, piece: shared, set_aside: @version.own() })
  show_piece()
}

pub fn end_visit() {
  step_to(Version { piece: @version.own(), unlisted: @version.unlisted })
  show_piece()
}

// Takes the player's web as another tab has saved it. If a link's web is showing, it stays, and
// Undo leads from it to the newer one.
pub fn catch_up(newer: Piece) {
  if @is_visiting {
    @history.record(Version { piece: newer })
    @version = Version { piece: @piece, set_aside: newer }
  } else {
    step_to(Version { piece: newer })
    show_piece()
  }
}

pub fn go_back() {
  claim earlier.write never called and earlier.erase never called

  if @history.undo(edit @version) { show_and_save() }
}

pub fn go_forward() {
  claim earlier.write never called and earlier.erase never called

  if @history.redo(edit @version) { show_and_save() }
}

fn show_and_save() {
  show_piece()
  keeping.save(@version)
}

// Another web uses the same ids for other spans, so nothing can go on ringing.
fn show_piece() {
  scene.show_another(@piece.harp)
  sound.stop_ringing()
  cut.forget_stroke()
  tune.forget_last_press()
  narrator.hush()
}
