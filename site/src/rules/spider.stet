// The spider, who runs out along each new thread. She weighs nothing.
import math { pi, tau }
import ./aim
import ./harp { Harp, Spot }
import ./vector { Vector, at }

// She covers this share of the way to her seat each second, so she darts and then slows.
const haste = 6.0

pub type Spider {
  pub seat: Spot,
  pub readonly position: Vector,
  pub readonly radians: F64 = pi / 2.0,
  // How long she has been walking, which times her legs.
  pub readonly stride: F64 = 0.0,
}

// She starts head down, on the knot that's nearest the middle.
pub fn Spider.new(harp: Harp) -> Spider {
  seat = seat_near(harp, at(600.0, 400.0))
  Spider { seat, position: harp.position(seat) }
}

fn seat_near(harp: Harp, place: Vector) -> Spot {
  aim.spot_near(harp, place, F64.infinity()) else panic("there's always a branch")
}

// Returns whether she has arrived.
pub fn Spider.advance(edit self, harp: Harp, seconds: F64) -> Bool {
  if not harp.has(@seat) { @seat = seat_near(harp, @position) }
  way = harp.position(@seat) - @position
  if way.length() < 4.0 {
    @position += way
    return true
  }

  turn = (way.radians() - @radians + pi).floor_mod(tau) - pi
  @radians += turn * min(2.0 * haste * seconds, 1.0)
  @position += way * min(haste * seconds, 1.0)
  @stride += seconds
  false
}
