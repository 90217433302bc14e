// A small, still drawing of a web.
import json { Json }
import ../rules/harp { Harp }
import ../rules/trees { Branch, scene_height, scene_width }
import ./paths

// SVG path data, which is kept because finding where a web rests is slow.
pub data Picture { wood: Text, silk: Text }
pub Picture is Json

pub fn Picture.of(harp: Harp) -> Picture {
  limbs = Branch.all.map(branch => {
    paths.limb(harp.pose.shape(branch), branch.thickness(0.0), branch.thickness(1.0))
  })

  strands = harp.web.spans.map((id, span) => {
    curve = harp.curve(id)
    paths.line(curve) + if span.bead is none { "" } else { paths.ring(curve.point(0.5), 14.0) }
  })

  Picture { wood: limbs.join(""), silk: strands.join("") }
}

pub view Thumbnail(picture: Picture) {
  <svg viewBox="0 0 {scene_width} {scene_height}" aria-hidden="true">
    <path class="limbs" d={picture.wood}/>
    <path class="strands" d={picture.silk}/>
  </svg>
}
