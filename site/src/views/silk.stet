// Draws the web.
import ../rules/harp { Harp }
import ../rules/spans { End }
import ./paths

pub view Silk(harp: Harp) {
  for id, _ in harp.web.spans {
    <path class="span" class.slack={harp.pitch(id) is none} d={paths.line(harp.curve(id))}/>
  }
  <path class="knots" d={knots(harp)}/>
}

// A bead at each end of each span, apart from those that dangle.
fn knots(harp: Harp) -> Text {
  var ends = Set<End>()
  for id, span in harp.web.spans {
    if not harp.loose.has(id) { ends.extend([span.from, span.to]) }
  }

  ends.map(end => "M{paths.point(harp.pose.position(end))}h0").join("")
}
