// The trees and the web, and the surface that hears the player's pointers.
import ../rules/trees { scene_height, scene_width }
import ../session
import ./silk { Silk }
import ./treetops { Treetops }

pub view Stage() {
  <div class="stage">
    <Treetops pose={session.harp.pose}/>
    <svg
      class="web"
      viewBox="0 0 {scene_width} {scene_height}"
      role="application"
      aria-label="The web"
    >
      <Silk harp={session.harp}/>
    </svg>
  </div>
}
