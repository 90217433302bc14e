// Draws the two trees as they're bent.
import ../rules/curve { Curve }
import ../rules/pose { Pose }
import ../rules/trees { Branch, scene_height, scene_width }
import ../rules/vector { at }
import ./foliage
import ./paths
import ./sky { Moon }

pub view Treetops(pose: Pose, lit: [Branch]) {
  <svg class="treetops" viewBox="0 0 {scene_width} {scene_height}" aria-hidden="true">
    <Moon/>
    for branch in Branch.all {
      <Leaves branch={branch} transform={following(branch.at_rest(), pose.shape(branch))}/>
    }
    // Moonlight catches the upper edge of the wood, which is drawn once in each color.
    for is_edge in [true, false] {
      <g class={if is_edge { "edge" } else { "wood" }}>
        for branch in Branch.all {
          <path
            class="{branch.name}"
            class.lit={lit.has(branch)}
            d={outline(branch, pose.shape(branch))}
          />
        }
      </g>
    }
  </svg>
}

fn outline(branch: Branch, shape: Curve) -> Text {
  base_width = branch.thickness(0.0)
  wood = paths.limb(shape, base_width, branch.thickness(1.0))
  if not branch.is_trunk() { return wood }

  // A trunk goes on down, past the bottom of the tallest window.
  below = Curve {
    start: shape.point(0.003),
    control: shape.start - shape.direction(0.0) * 300.0,
    end: shape.start + at(0.0, 1200.0),
  }

  wood + paths.limb(below, base_width, 1.8 * base_width)
}

view Leaves(branch: Branch, transform: Str) {
  live grown = foliage.grow(branch)

  <g class.crown={branch.is_trunk()} transform={transform}>
    <path class="twigs" d={@grown.twigs}/>
    <path class="shaded" d={@grown.shaded_leaves}/>
    <path class="moonlit" d={@grown.moonlit_leaves}/>
  </g>
}

// A shear that keeps the leaves close to their bent branch, so that they needn't be grown again. A
// straight line fits the bend best if it makes about three quarters of the tip's move.
fn following(rest: Curve, bent: Curve) -> Text {
  sway = bent.start - rest.start
  bend = (bent.end - rest.end - sway) * 0.72
  run = rest.end - rest.start
  along = run / run.dot(run)
  columns = [1.0 + bend.x * along.x, bend.y * along.x, bend.x * along.y, 1.0 + bend.y * along.y]
  shift = sway - bend * along.dot(rest.start)
  "matrix({columns.map(number => number.to_fixed(4)).join(" ")} {paths.point(shift)})"
}
