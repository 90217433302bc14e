// Draws what each hand is about to do.
import ../hands { Pointer }
import ../rules/harp { Spot }
import ../rules/notes
import ../rules/vector { Vector }
import ../session
import ./paths

pub view Gestures() {
  for _id, hand in hands.all {
    match hand.gesture {
      :casting(from) => <Cast from={from} pointer={hand.pointer}/>
      :hovering if hands.tool == :spin => {
        if hand.pointer.spot() is some(spot) { <Mark place={session.harp.position(spot)}/> }
      }
      :cutting(_) => <Blade place={hand.pointer.position}/>
      :hovering if hands.tool == :cut => {
        if hand.pointer.touch() is some(touch) {
          <Blade place={session.harp.curve(touch.span).point(touch.share)}/>
        }
      }
      else => {}
    }
  }
}

// A thread on its way. Once it has somewhere to land, it shows the note that it will sing, or warns
// that it may sing none.
view Cast(from: Spot, pointer: Pointer) {
  if not session.harp.has(from) { return }

  start = session.harp.position(from)

  <Mark place={start}/>
  if pointer.spot() is some(to) and session.harp.refusal(from, to) is none {
    end = session.harp.position(to)
    middle = start.toward(end, 0.5)
    promise = session.harp.promise(session.piece.harp, from, to, session.scale)
    <path class="cast" d="M{paths.point(start)}L{paths.point(end)}"/>
    <Mark place={end}/>
    <text class="promise" x={middle.x} y={middle.y - 12.0}>
      {promise.map(notes.name_of) else "may hang slack"}
    </text>
  } else {
    <path class="cast adrift" d="M{paths.point(start)}L{paths.point(pointer.position)}"/>
  }
}

view Mark(place: Vector) {
  <circle class="mark" cx={place.x} cy={place.y} r="9"/>
}

view Blade(place: Vector) {
  <path class="blade" d="M{paths.point(place)}m-7 -7l14 14m0 -14l-14 14"/>
}
