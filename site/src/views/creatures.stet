// Draws the spider and the fireflies.
import ../rules/spider { Spider }
import ../rules/vector { at, heading }
import ./paths

// She's drawn at the origin, facing right.
pub view Weaver(spider: Spider) {
  <g
    class="spider"
    transform="translate({paths.point(spider.position)}) rotate({spider.radians.to_degrees()})"
  >
    <path class="legs" d={legs(spider.stride)}/>
    <ellipse class="body" cx="-8" rx="11" ry="8.5"/>
    <circle class="body" cx="6" r="5.5"/>
    <path class="markings" d="M-14 0h0M-9 0h0M-4 0h0M-9 4h0M-9 -4h0M8 2.2h0M8 -2.2h0"/>
  </g>
}

// The angles of the two joints of each leg on one side, from front to back.
const leg_angles: List<(F64, F64)> = [(0.75, -0.1), (1.3, 0.55), (1.85, 2.4), (2.3, 3.1)]

fn legs(stride: F64) -> Text {
  hip = at(4.0, 0.0)
  var path = ""
  for side in [-1.0, 1.0] {
    for i, (thigh, shin) in leg_angles {
      swing = 0.16 * (stride * 40.0).sin() * if i % 2 == 0 { 1.0 } else { -1.0 }
      knee = hip + heading(side * thigh + swing) * 17.0
      foot = knee + heading(side * shin + swing) * 14.0
      path += "M{paths.point(hip)}L{paths.point(knee)}L{paths.point(foot)}"
    }
  }

  path
}

// Multiples of unrelated numbers scatter them, and the style sheet moves them.
pub view Fireflies() {
  for i in 0..14 {
    <div
      class="firefly"
      style.left="{(i * 37 + 5) % 96}%"
      style.top="{48 + i * 23 % 45}%"
      style.animation-delay="{-3100 * i}ms"
    ></div>
  }
}
