// Turns what each pointer does into something done to the web. Several fingers can play at once.
import ./narrator
import ./rules/aim { Touch }
import ./rules/harp { Harp, Spot }
import ./rules/report
import ./rules/pose { leverage }
import ./rules/trees { Branch, Perch }
import ./rules/vector { Vector }
import ./scene
import ./session
import ./sound
import ./tools/cut
import ./tools/reel
import ./tools/spin

const tap_strength = 0.8
const furthest_bend = 70.0

// A pulled branch strums its chord again each time that it has bent this much further.
const bend_per_strum = 30.0

const units_per_step = 30

pub table Tool | label: Str | hint: Str {
  play         | "Play"     | "Sweep across the silk to pluck it. Pull a branch to bend the chord."
  spin         | "Spin"     | "Drag from any branch or thread to another."
  cut          | "Cut"      | "Drag across silk to cut it. Whatever loses its hold on the trees will fall."
  reel         | "Reel"     | "Drag a span up or down to choose its note. Click it to add or remove a bead."
}

// An idle mouse is one that has no button down.
pub type Device = idle_mouse | pressed_mouse | other

// One report from a mouse, a pen or a finger. Its position and reach are in the scene's units.
pub data Pointer { id: Int, position: Vector, reach: F64, milliseconds: F64, device: Device }

pub fn Pointer.touch(self) -> Touch? { aim.span_near(scene.harp, @position, @reach) }
pub fn Pointer.spot(self) -> Spot? { aim.spot_near(scene.harp, @position, @reach) }

pub data Pull { perch: Perch, grabbed_at: Vector, first_bend: Vector, strummed_bend: Vector }

// `steps` is how many the hand has asked for, which may be more than the span could take. It's a
// click until the hand has gone a step's length in any direction.
pub data Winding { span: Int, start: Vector, steps: Int = 0, is_click: Bool = true }

pub type Gesture =
  | hovering
  | sweeping
  | pulling(Pull)
  | casting(from: Spot)
  | cutting
  | reeling(Winding)

pub data Hand { pointer: Pointer, gesture: Gesture = :hovering }

pub var all = Map<Int, Hand>()
pub var tool = Tool.play

pub fn choose(chosen: Tool) {
  narrator.hush()
  @tool = chosen
}

// The branches that are being pulled, or that a press would grab.
pub live branches_in_hand = @all.filter_map((_, hand) => match hand.gesture {
  :hovering if @tool == :play => branch_to_grab(hand.pointer)?.branch
  :pulling(pull) => some(pull.perch.branch)
  else => none
})

fn branch_to_grab(pointer: Pointer) -> Perch? {
  perch = try aim.perch_near(scene.harp, pointer.position, pointer.reach)
  if scene.is_held(perch.branch) { none } else { perch }
}

pub fn press(pointer: Pointer) {
  withdraw(pointer.id)
  gesture = match @tool {
    :play => start_playing(pointer)
    :spin => start_casting(pointer)
    :cut => start_cutting(pointer)
    :reel => start_reeling(pointer)
  }

  @all[pointer.id] = Hand { pointer, gesture }
}

fn start_playing(pointer: Pointer) -> Gesture {
  if branch_to_grab(pointer) is some(perch) {
    bend = scene.harp.pose.bend(perch.branch)
    scene.hold(perch.branch, bend)
    sound.strum(perch.branch)
    return :pulling(Pull {
      perch,
      grabbed_at: pointer.position,
      first_bend: bend,
      strummed_bend: bend,
    })
  }

  if pointer.touch() is some(touch) { sound.pluck(touch.span, tap_strength) }
  :sweeping
}

fn start_casting(pointer: Pointer) -> Gesture {
  if pointer.spot() is some(spot) {
    scene.call_spider(spot)
    return :casting(spot)
  }

  narrator.say(report.refused(:nothing_there))
  :sweeping
}

fn finish_casting(from: Spot, pointer: Pointer) {
  if pointer.spot() is some(to) {
    spin.thread_between(from, to)
  } else {
    narrator.say(report.refused(:nothing_there))
  }
}

fn start_reeling(pointer: Pointer) -> Gesture {
  if reel.in_hand is not none { return :sweeping }
  touch = pointer.touch() else {
    narrator.say("Press on a span to reel it.")
    return :sweeping
  }

  reel.start(touch.span)
  :reeling(Winding { span: touch.span, start: pointer.position })
}

// Distances are rounded first, since a pointer's place in the scene is seldom exact.
fn wind(edit winding: Winding, position: Vector) {
  if winding.start.distance_to(position).round() >= F64(units_per_step) { winding.is_click = false }
  height = (winding.start.y - position.y).round().to_int() else return
  if height / units_per_step == winding.steps { return }
  winding.steps = height / units_per_step
  reel.turn_to(winding.steps)
}

pub fn is_reeling(id: Int) -> Bool { @all.get(id)?.gesture is some(:reeling(_)) }

// Steps from where the span is now, so that a step that was refused needn't be taken back.
pub fn reel_by(id: Int, steps: Int) {
  if edit @all[id].gesture is :reeling(winding) and reel.in_hand?.steps() is some(taken) {
    winding.is_click = false
    reel.turn_to(taken + steps)
  }
}

fn start_cutting(pointer: Pointer) -> Gesture {
  cut.press(pointer.id, pointer.position, pointer.reach)
  :cutting
}

// Silk can swing into a blade that's held still.
task cut_passing_silk {
  run while scene.is_moving and @all.any((_, hand) => hand.gesture is :cutting)

  loop {
    _ = await Window.next_frame()
    for id, hand in @all {
      if hand.gesture is :cutting { cut.hold_still(id) }
    }
  }
}

pub fn move(pointer: Pointer) {
  // A mouse with no button down never cuts, pulls or reels, whatever it was last known to be doing.
  claim if pointer.device == :idle_mouse {
    Harp.cut never called and scene.hold never called and reel.turn_to never called
  }

  var hand = @all.get(pointer.id) else Hand { pointer }
  if pointer.device == :idle_mouse and hand.gesture is not :hovering {
    // The browser never reported the release.
    withdraw(pointer.id)
    hand = Hand { pointer }
  }

  last = replace(edit hand.pointer, pointer)
  match edit hand.gesture {
    :hovering | :sweeping => sound.sweep(last.position, pointer.position, strength(last, pointer))
    :pulling(pull) => drag_branch(edit pull, pointer.position)
    :casting(_) => {}
    :reeling(winding) => wind(edit winding, pointer.position)
    :cutting => cut.move_to(pointer.id, pointer.position)
  }

  @all[pointer.id] = hand
}

// A faster sweep plucks harder.
fn strength(from: Pointer, to: Pointer) -> F64 {
  speed = from.position.distance_to(to.position) / max(to.milliseconds - from.milliseconds, 1.0)
  min(0.4 + 0.3 * speed, 1.0)
}

// The place that was grabbed follows the hand, unless it's so near the base that it can hardly
// move.
fn drag_branch(edit pull: Pull, position: Vector) {
  gearing = max(leverage(pull.perch.share()), 0.7)
  wanted = pull.first_bend + (position - pull.grabbed_at) / gearing
  resting = session.piece.harp.pose.bend(pull.perch.branch)
  bend = resting + (wanted - resting).at_most(furthest_bend)
  scene.hold(pull.perch.branch, bend)
  if bend.distance_to(pull.strummed_bend) > bend_per_strum {
    pull.strummed_bend = bend
    sound.strum(pull.perch.branch)
  }
}

pub fn release(pointer: Pointer) {
  hand = @all.get(pointer.id) else return
  match hand.gesture {
    :hovering | :sweeping => {}
    // A finger can slip as it lifts, so the thread lands where it was last shown.
    :casting(from) => finish_casting(from, hand.pointer)
    :cutting => cut.release(pointer.id, pointer.position, pointer.reach)
    :reeling(winding) => {
      reel.finish()
      if winding.is_click { reel.toggle_bead(winding.span) }
    }
    :pulling(pull) => if pull.strummed_bend != pull.first_bend { sound.strum(pull.perch.branch) }
  }

  withdraw(pointer.id)
  @all[pointer.id] = Hand { pointer }
}

// Drops whatever a pointer was doing, and forgets where it was, so that its return isn't a sweep.
pub fn withdraw(id: Int) {
  hand = @all.swap_remove(id) else return
  match hand.gesture {
    :hovering | :sweeping | :casting(_) => {}
    :pulling(pull) => scene.let_go(pull.perch.branch)
    :cutting => cut.finish(id)
    :reeling(_) => reel.put_back()
  }
}

pub fn withdraw_all() {
  for id in @all.keys() { withdraw(id) }
}

// A button that's let go while the context menu is open may never be reported. A finger's long
// press can ask for that menu too, and ends nothing.
pub fn hear_context_menu(event: PointerEvent) {
  if event.touch or event.pen { return }
  for id in @all.filter((_, hand) => hand.pointer.device != :other).keys() { withdraw(id) }
}

// A button that's let go in another window may never be reported.
task withdraw_on_blur {
  loop {
    await Window.wait_for(["blur"])
    withdraw_all()
  }
}
