// Draws what each hand is about to do.
import ../hands { Pointer }
import ../rules/harp { Spot }
import ../rules/notes
import ../rules/trees { scene_height, scene_width }
import ../rules/vector { Vector, at }
import ../scene
import ../session
import ../tools/reel
import ./paths

pub view Gestures() {
  for _id, hand in hands.all {
    match hand.gesture {
      :casting(from) => <Cast from={from} pointer={hand.pointer}/>
      :hovering if hands.tool == :spin => {
        if hand.pointer.spot() is some(spot) { <Mark place={scene.harp.position(spot)}/> }
      }
      :cutting => <Blade place={hand.pointer.position}/>
      :hovering if hands.tool == :cut => {
        if hand.pointer.touch() is some(touch) {
          <Blade place={scene.harp.curve(touch.span).point(touch.share)}/>
        }
      }
      :reeling(winding) => <Reading span={winding.span} pointer={hand.pointer}/>
      :hovering if hands.tool == :reel and reel.in_hand is none => {
        if hand.pointer.touch() is some(touch) {
          <Reading span={touch.span} pointer={hand.pointer}/>
        }
      }
      else => {}
    }
  }
}

// A thread on its way. Once it has somewhere to land, it shows the note that it will sing, or warns
// that it may sing none.
view Cast(from: Spot, pointer: Pointer) {
  if not scene.harp.has(from) { return }

  start = scene.harp.position(from)

  <Mark place={start}/>
  if pointer.spot() is some(to) and scene.harp.refusal(from, to) is none {
    end = scene.harp.position(to)
    middle = start.toward(end, 0.5)
    promise = scene.harp.promise(session.piece.harp, from, to, session.scale)
    <path class="cast" d="M{paths.point(start)}L{paths.point(end)}"/>
    <Mark place={end}/>
    <text class="promise" x={middle.x} y={middle.y - 12.0}>
      {promise.map(notes.name_of) else "may hang slack"}
    </text>
  } else {
    <path class="cast adrift" d="M{paths.point(start)}L{paths.point(pointer.position)}"/>
  }
}

// Picks out a span, and shows the note that it sings at rest, and its bead's.
view Reading(span: Int, pointer: Pointer) {
  place = clear_of(pointer)

  <path class="chosen" d={paths.line(scene.harp.curve(span))}/>

  // A pointer's reach is the same on every screen, so text that's sized by it is too.
  <g class="reading" transform="translate({paths.point(place)}) scale({pointer.reach / 20.0})">
    <text class="note">{reel.resting.pitch(span).map(notes.name_of) else "slack"}</text>
    if reel.resting.web.spans[span].bead is some(note) {
      <text class="bead-note" y="20">"bead {notes.name_of_note(note)}"</text>
    }
  </g>
}

// A place above a finger and to one side, which stays on the screen. A mouse can be dragged off the
// screen, but wherever a finger is, there's room beside it.
fn clear_of(pointer: Pointer) -> Vector {
  aside = if pointer.position.x < scene_width / 2.0 { 3.5 } else { -3.5 }
  place = pointer.position + at(aside, -3.0) * pointer.reach
  top = 1.5 * pointer.reach
  highest = if pointer.device == :other { min(top, pointer.position.y) } else { top }
  at(place.x.clamp(200.0, scene_width - 200.0), place.y.clamp(highest, scene_height - 60.0))
}

view Mark(place: Vector) {
  <circle class="mark" cx={place.x} cy={place.y} r="9"/>
}

view Blade(place: Vector) {
  <path class="blade" d="M{paths.point(place)}m-7 -7l14 14m0 -14l-14 14"/>
}
