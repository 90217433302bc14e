// The night behind the trees. It fills the window, whatever its shape, and never changes.
import random
import ../rules/vector { at }
import ./paths

fn stars(seed: Int, count: Int) -> Text {
  var rng = random.new(seed), path = ""
  for _ in 0..count {
    path += "M{paths.point(at(rng.float() * 1600.0, rng.float().pow(1.5) * 760.0))}h0"
  }

  path
}

// A rolling skyline of distant firs.
fn ridge(seed: Int, level: F64, tree_height: F64) -> Text {
  var rng = random.new(seed), path = "M0 1000", x = 0.0
  while x < 1600.0 {
    ground = level + 26.0 * (x / 230.0 + F64(seed) * 2.0).sin()
    height = tree_height * (0.5 + rng.float())
    path += "L{paths.point(at(x, ground))}L{paths.point(at(x + height * 0.28, ground - height))}"
    x += height * 0.56
  }

  "{path}L1640 {level}V1000Z"
}

const faint_stars: Text = stars(1, 260)
const bright_stars: Text = stars(2, 36)
const far_ridge: Text = ridge(1, 810.0, 13.0)
const middle_ridge: Text = ridge(2, 880.0, 24.0)
const near_ridge: Text = ridge(3, 965.0, 44.0)

pub view Sky() {
  <svg class="sky" viewBox="0 0 1600 1000" preserveAspectRatio="xMidYMid slice" aria-hidden="true">
    <path class="stars" d={faint_stars}/>
    <path class="stars bright" d={bright_stars}/>
    <path class="ridge far" d={far_ridge}/>
    <path class="ridge middle" d={middle_ridge}/>
    <path class="ridge near" d={near_ridge}/>
  </svg>
}

// The moon is drawn in the trees' scene, so that it stays between them in any window.
pub view Moon() {
  <radialGradient id="moonlight">
    <stop offset="0" stop-color="#cfe0ff" stop-opacity="0.26"/>
    <stop offset="0.3" stop-color="#9db8f0" stop-opacity="0.08"/>
    <stop offset="1" stop-color="#9db8f0" stop-opacity="0"/>
  </radialGradient>
  <circle cx="612" cy="66" r="380" fill="url(#moonlight)"/>
  <path class="moon" d="M608 29a38 38 0 1 0 40 48a33 33 0 0 1 -40 -48Z"/>
}
