// What moves on the screen, and the loop of frames that moves it. session.stet has the same web as
// it will be once it's still.
import ./rules/curve { Curve }
import ./rules/harp { Harp, Spot }
import ./rules/physics { Grips }
import ./rules/spider { Spider }
import ./rules/trees { Branch }
import ./rules/vector { Vector }
import ./rules/web { Web }
import ./session
import ./sound
import ./tools/cut
import ./tools/reel

pub const seconds_to_fall = 2.0

// A piece of silk that's falling away.
pub data Scrap { curve: Curve, age: F64 = 0.0 }

// session.stet imports this file too, so it has to be this one that the page imports first.
pub var harp = session.piece.harp
pub var spider = Spider(@harp)
pub var scraps = List<Scrap>()
pub var is_moving = false

var grips = Grips()

// The web that's saved, shared and described is the one on the screen, once a stroke or a reeling
// is over.
tested claim cut.is_unfinished or @harp.web == reel.resting.web

// Once it's left alone and still, it sings just what the page said that it would.
tested claim @is_moving or not is_left_alone() or @harp.pitches() == reel.resting.pitches()

fn is_left_alone() -> Bool { @grips.is_empty() and not cut.is_unfinished }

// The page asks for no frames while nothing moves or rings.
task animate {
  run while @is_moving or not (@scraps.is_empty() and sound.is_over)

  sound.play()
  var last_frame = await Window.next_frame()
  loop {
    now = await Window.next_frame()

    // A hidden tab gets no frames, so a long gap counts as a short one.
    seconds = min(now - last_frame, 50.0) / 1000.0
    advance(seconds)
    sound.advance(seconds)
    last_frame = now
  }
}

fn advance(seconds: F64) {
  if @is_moving {
    is_still = @harp.advance(@grips, seconds)
    is_seated = @spider.advance(@harp, seconds)
    @is_moving = not (is_still and is_seated)

    // A web never stops in quite the same place twice, and a hair's breadth can change a count.
    if not @is_moving and is_left_alone() { @harp = reel.resting }
  }

  for edit scrap in @scraps { scrap.age += seconds }
  @scraps.retain(scrap => scrap.age < seconds_to_fall)
}

// Has the web move until it's still again.
pub fn stir() { @is_moving = true }

pub fn hold(branch: Branch, bend: Vector) {
  @grips[branch] = bend
  stir()
}

pub fn let_go(branch: Branch) {
  @grips.swap_remove(branch)
  stir()
}

pub fn is_held(branch: Branch) -> Bool { @grips.has(branch) }

pub fn call_spider(seat: Spot) {
  @spider.seat = seat
  stir()
}

pub fn let_fall(curves: [Curve]) {
  for curve in curves { @scraps.push(Scrap { curve }) }
}

// Changes the web on the screen, and lets it move on from there.
pub fn change<T, E>(make_change: fn(edit Harp) -> T fails E) -> T fails E {
  outcome = make_change(edit @harp)
  stir()
  outcome
}

// Shows the same web with other silk. The knots stay where they are, and find their own way to the
// new balance.
pub fn show_silk(changed: Web) {
  @harp = Harp(changed, @harp.pose)
  stir()
}

pub fn show_another(take another: Harp) {
  @spider = Spider(another)
  @scraps = []
  @harp = another
  stir()
}
