// The trees and the web, and the surface that hears the player's pointers.
import browser
import ../hands { Device, Pointer }
import ../keyboard_pointer
import ../rules/trees { scene_height, scene_width }
import ../rules/vector { at }
import ../scene
import ../sound
import ./creatures { Weaver }
import ./gestures { Gestures }
import ./silk { Beads, Falling, Raindrops, Silk, Vibrations }
import ./treetops { Treetops }

// The scene is centered in the surface, at the largest size that fits.
fn pointer(event: PointerEvent) -> Pointer {
  scale = min(event.width / scene_width, event.height / scene_height)
  from_middle = at(event.x - event.width / 2.0, event.y - event.height / 2.0)
  Pointer {
    id: event.id,
    position: at(scene_width, scene_height) / 2.0 + from_middle / scale,
    reach: (if event.touch { 22.0 } else { 18.0 }) / scale,
    milliseconds: event.time_stamp,
    device: device(event),
  }
}

// This goes by the buttons, since not every browser gives a pressed mouse a pressure.
fn device(event: PointerEvent) -> Device {
  if event.touch or event.pen { return :other }
  buttons = browser.event_of(event.handle)?.as<MouseEvent>()?.buttons
  if buttons == 0 { :idle_mouse } else { :pressed_mouse }
}

pub view Stage() {
  <div class="stage">
    <Treetops pose={scene.harp.pose} lit={hands.branches_in_hand}/>
    <svg
      class="web"
      class.aiming={hands.tool != :play}
      class.can-pull={not hands.branches_in_hand.is_empty()}
      viewBox="0 0 {scene_width} {scene_height}"
      role="application"
      aria-label="The web. The arrow keys move a pointer, and Space presses it or lets go."
      tabindex="0"
      on.keydown={keyboard_pointer.press_key(event)}
      on.blur={keyboard_pointer.put_away()}
      on.pointerdown={if event.button == 0 { hands.press(pointer(event)) }}
      on.pointermove={hands.move(pointer(event))}
      on.pointerup={hands.release(pointer(event))}
      on.pointerleave={hands.withdraw(event.id)}
      on.pointercancel={hands.withdraw(event.id)}
    >
      <Silk harp={scene.harp}/>
      <Vibrations harp={scene.harp} ringing={sound.ringing}/>
      <Falling scraps={scene.scraps}/>
      <Raindrops harp={scene.harp} drops={sound.rain.drops}/>
      <Gestures/>
      <Weaver spider={scene.spider}/>
      <Beads harp={scene.harp}/>
      <circle
        class="pointer"
        class.in-use={keyboard_pointer.is_in_use}
        cx={keyboard_pointer.position.x}
        cy={keyboard_pointer.position.y}
        r="13"
      />
    </svg>
  </div>
}
