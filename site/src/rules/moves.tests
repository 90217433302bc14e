// Webs for tests to draw at random, as the moves that make them from the bridge.
import ./harp { Harp, Spot }
import ./helpers { bridge, tip, wait_for_rest }
import ./physics { Grips }
import ./trees { Percent, Perch }

pub type Place = on_branch(Perch) | on_span(u8, Percent) | on_end(u8)
pub type Move = spin(Place, Place) | cut(u8, Percent) | wait
pub type Moves = List<Move> where it.size <= 16

// Which spans get beads, and for which notes.
pub type Beading = List<(u8, Playable)> where it.size <= 4
pub type Playable = Int where 36 <= it <= 108

pub fn spot_for(harp: Harp, place: Place) -> Spot {
  spans = harp.web.spans
  match place {
    :on_branch(perch) => :end(:perch(perch))
    _ if spans.is_empty() => tip(:right_top)
    :on_span(n, percent) => :along(spans.key_at(Int(n) % spans.size), F64(percent) / 100.0)
    :on_end(n) => :end(spans.value_at(Int(n) % spans.size).to)
  }
}

pub fn make_move(edit harp: Harp, move: Move) {
  match move {
    :spin(a, b) => {
      (from, to, count) = (spot_for(harp, a), spot_for(harp, b), harp.web.spans.size)
      _ = harp.spin(from, to, :moonrise) catch _ { return }
      expect harp.web.spans.size == count + 1 + [from, to].count(spot => spot is :along(_, _))
    }
    :cut(n, percent) => if spot_for(harp, :on_span(n, percent)) is :along(id, share) {
      _ = harp.cut(id, share)
    }
    :wait => _ = harp.advance(Grips(), 0.2)
  }
}

// The web as the last move leaves it, still swinging.
pub fn made_by(moves: [Move]) -> Harp {
  var harp = bridge()
  for move in moves { make_move(edit harp, move) }
  harp
}

pub fn at_rest_after(moves: [Move], beading: [(u8, Playable)] = []) -> Harp {
  var harp = made_by(moves)
  for (n, note) in beading {
    if spot_for(harp, :on_span(n, 0)) is :along(id, _) { harp.set_bead(id, note) }
  }

  wait_for_rest(edit harp)
  harp
}
