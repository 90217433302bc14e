// Draws the web, and lights each ringing span in the color of its note.
import ../rules/curve { Curve }
import ../rules/harp { Harp }
import ../rules/notes
import ../rules/rain { Drop }
import ../rules/ringing { Ring, Ringing }
import ../rules/spans { End }
import ../scene { Scrap, seconds_to_fall }
import ./paths

// The hue goes once round the color wheel in an octave.
pub fn hue(hertz: F64) -> Int {
  (30.0 * notes.note_of(hertz) + 80.0).floor_mod(360.0).to_int_clamped(0, 360)
}

pub view Silk(harp: Harp) {
  for id, _ in harp.web.spans {
    <path class="span" class.slack={harp.pitch(id) is none} d={paths.line(harp.curve(id))}/>
  }
  <path class="knots" d={knots(harp)}/>
}

// A dot at each end of each span, apart from those that dangle.
fn knots(harp: Harp) -> Text {
  var ends = Set<End>()
  for id, span in harp.web.spans {
    if not harp.loose.has(id) { ends.extend([span.from, span.to]) }
  }

  ends.map(end => "M{paths.point(harp.pose.position(end))}h0").join("")
}

pub view Beads(harp: Harp) {
  for id, span in harp.web.spans {
    if span.bead is none { continue }
    place = harp.curve(id).point(0.5)
    <circle class="bead" cx={place.x} cy={place.y} r="5"/>
  }
}

pub view Vibrations(harp: Harp, ringing: Ringing) {
  for id, ring in ringing.rings {
    if not harp.web.spans.has(id) { continue }
    if harp.pitch(id) is some(hertz) {
      <Shimmer curve={harp.curve(id)} ring={ring} hertz={hertz}/>
    } else {
      <path
        class="flutter"
        opacity={ring.level}
        d={paths.line(swung(harp.curve(id), 30.0 * ring.level * (ring.age * 20.0).sin()))}
      />
    }
  }
}

view Shimmer(curve: Curve, ring: Ring, hertz: F64) {
  live width = min(0.14 * curve.start.distance_to(curve.end), 24.0) * ring.level

  // Labels are staggered, so that those of strings side by side don't overlap.
  live label = curve.point(0.38 + 0.12 * F64(ring.span % 3))

  <g class="ring" class.tremor={ring.is_tremor} style.color="oklch(0.86 0.14 {hue(hertz)})">
    <path
      class="blur"
      fill-opacity={0.4 * ring.level.sqrt()}
      stroke-opacity={0.16 * ring.level.sqrt()}
      d={paths.lens(curve.start, curve.end, @width)}
    />
    <path
      class="core"
      stroke-opacity={min(3.0 * ring.level.pow(0.75), 1.0)}
      d={paths.line(swung(curve, @width * (ring.age * 70.0).cos()))}
    />
    if not ring.is_tremor and ring.level > 0.1 {
      <text x={@label.x} y={@label.y - 8.0} opacity={min(6.0 * (ring.level - 0.1), 1.0)}>
        {notes.name_of(hertz)}
      </text>
    }
  </g>
}

fn swung(curve: Curve, distance: F64) -> Curve {
  Curve { ..curve, control: curve.control + curve.direction(0.5).sideways() * distance }
}

// Loose silk rocks like a leaf as it drops, and fades.
pub view Falling(scraps: [Scrap]) {
  for i, scrap in scraps key i {
    <path
      class="scrap"
      d={paths.line(swung(scrap.curve, 30.0 * (scrap.age * 4.0).sin()))}
      transform="translate({30.0 * (scrap.age * 2.5).sin()} {190.0 * scrap.age * scrap.age})"
      opacity={1.0 - scrap.age / seconds_to_fall}
    />
  }
}

// Each drop is drawn above the place where it will land.
pub view Raindrops(harp: Harp, drops: [Drop]) {
  for i, drop in drops key i {
    if not harp.web.spans.has(drop.target.span) { continue }
    landing = harp.curve(drop.target.span).point(drop.target.share)
    <path
      class="drop"
      d="M{paths.point(landing)}m-2.6 {-750.0 * drop.seconds_left}a2.6 2.6 0 0 0 5.2 0l-2.6 -26Z"
      opacity={min(1.6 * (1.0 - drop.seconds_left), 0.9)}
    />
  }
}
