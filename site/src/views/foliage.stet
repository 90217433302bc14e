// Grows the twigs and leaves. They're only decoration, and are the same on every visit.
import random { Rng }
import ../rules/curve { Curve }
import ../rules/trees { Branch }
import ../rules/vector { Vector, heading }
import ./paths

// Path data for each of the colors that a branch's growth is drawn in.
pub data Foliage { twigs: Text = "", shaded_leaves: Text = "", moonlit_leaves: Text = "" }

pub fn grow(branch: Branch) -> Foliage {
  var rng = random.new(Int(branch) + 7), foliage = Foliage {}
  if branch.is_trunk() {
    foliage.add_crown(edit rng, branch)
  } else {
    foliage.add_sprigs(edit rng, branch.at_rest(), 5, 62.0)
  }

  foliage
}

// A tree's outer side is thick with boughs. The inner side is left open for the web.
fn Foliage.add_crown(edit self, edit rng: Rng, trunk: Branch) {
  outward = if trunk.is_left { -1.0 } else { 1.0 }
  for i in 0..=9 {
    share = F64(i) / 9.0
    angle = trunk.at_rest().direction(share).radians() + outward * (1.05 + 0.25 * rng.float())
    bough = shoot(edit rng, trunk.at_rest().point(share), angle, 400.0 - 300.0 * share * share)
    @twigs += paths.limb(bough, 16.0 - 11.0 * share, 1.0)
    @add_sprigs(edit rng, bough, 12 - i, 100.0 - 40.0 * share)
    @add_sprig(edit rng, shoot(edit rng, bough.end, bough.direction(1.0).radians(), 50.0))
  }
}

// Sprigs take turns on either side of the wood, and get shorter toward its tip.
fn Foliage.add_sprigs(edit self, edit rng: Rng, wood: Curve, count: Int, length: F64) {
  for i in 0..count {
    share = 0.18 + 0.72 * (F64(i) + 0.5 * rng.float()) / F64(count)
    angle = wood.direction(share).radians() + side(i) * (0.6 + 0.4 * rng.float())
    @add_sprig(edit rng, shoot(edit rng, wood.point(share), angle, length * (1.3 - share)))
  }
}

fn Foliage.add_sprig(edit self, edit rng: Rng, stem: Curve) {
  @twigs += paths.limb(stem, 2.6, 0.8)
  count = (stem.start.distance_to(stem.end) / 12.0).to_int_clamped(3, 8)
  for i in 1..=count {
    share = F64(i) / F64(count)
    splay = if i == count { 0.0 } else { side(i) * (0.6 + 0.5 * rng.float()) }
    length = 19.0 + 13.0 * rng.float()
    base = stem.point(share)
    leaf = paths.lens(
      base,
      base + heading(stem.direction(share).radians() + splay) * length,
      length * 0.42,
    )
    if rng.chance(0.3) { @moonlit_leaves += leaf } else { @shaded_leaves += leaf }
  }
}

fn side(i: Int) -> F64 {
  if i % 2 == 0 { 1.0 } else { -1.0 }
}

fn shoot(edit rng: Rng, start: Vector, angle: F64, length: F64) -> Curve {
  curl = 0.6 * (rng.float() - 0.5)
  Curve {
    start,
    control: start + heading(angle + curl) * (length / 2.0),
    end: start + heading(angle) * length,
  }
}
