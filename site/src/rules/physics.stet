// Moves knots and branches toward where their pulls balance. A force is measured as a tension is.
import ./pitch
import ./pose { Body, Pose, leverage }
import ./spans { End, Spans }
import ./trees { Branch }
import ./vector { Vector, at }

pub const gravity = 1500.0

const longest_step = 1.0 / 240.0
const top_speed = 4000.0

// This is two minutes. Most webs are still within five seconds, but heavy, hanging silk creeps.
const most_steps_to_settle = 120 * 240

// About how long each span takes to lay out for looking ahead, and then to move by one step.
const seconds_to_lay_out = 5e-6
const seconds_to_step = 5e-8

// A span that hasn't slackened any further for this long is past the worst of its first swing.
const steps_to_rebound = 60

// Below these, a body counts as still.
const still_speed = 0.2
pub const still_force = 1e-5

// How quickly a held branch closes on the hand, as a share of the gap each second.
const grip_rate = 30.0

// `spring` pulls a bend back to nothing, and `drag` is the share of its speed that it loses a
// second.
table Kind | mass: F64 | spring: F64 | drag: F64 | fall: F64 {
  knot     | 2e-6      | 0.0         | 3.5       | gravity
  branch   | 2e-4      | 0.1         | 7.0       | 0.0
  trunk    | 2e-3      | 0.4         | 6.0       | 0.0
}

// The bend that a hand holds each branch at.
pub type Grips = Map<Branch, Vector>

// The pitch that each of some spans should have. Such a span pulls just hard enough to sound it.
pub type Goals = Map<Int, F64>

// Lets time pass, and returns whether everything has come to rest.
pub fn advance(edit pose: Pose, spans: Spans, grips: Grips, seconds: F64) -> Bool {
  claim every knot: Int { pose.knots.has(knot) == (old pose).knots.has(knot) }

  var rig = Rig(pose, spans, Goals()), is_still = false
  for branch, bend in grips { rig.particles[Int(branch)].grip = bend }
  steps = (seconds / longest_step).ceil().to_int_clamped(0, most_steps_to_settle)
  for _ in 0..steps { is_still = rig.step(min(seconds / F64(steps), longest_step)) }
  rig.write_to(edit pose)
  is_still
}

// Where everything ends up if it's left alone. A very long loose end may still be drifting down.
pub fn settled(take pose: Pose, spans: Spans, goals: Goals = Goals()) -> Pose {
  claim every knot: Int { result.knots.has(knot) == (old pose).knots.has(knot) }

  settled_in_steps(pose, spans, goals).0
}

export fn settled_in_steps(take pose: Pose, spans: Spans, goals: Goals) -> (Pose, Int) {
  claim every knot: Int { result.0.knots.has(knot) == (old pose).knots.has(knot) }

  var rig = Rig(pose, spans, goals), steps = 1
  while not rig.step(longest_step) and steps < most_steps_to_settle { steps += 1 }
  rig.write_to(edit pose)
  (pose, steps)
}

// How many seconds a search has spent looking ahead, and may spend. They're reckoned from its steps
// and not read from a clock, so that it finds the same on every machine.
pub data Effort { limit: F64 = F64.infinity(), spent: F64 = 0.0 }

pub fn Effort.is_spent(self) -> Bool { @spent >= @limit }

// Does some work, which has to stop once it has spent half of what's left.
pub fn Effort.spend_half<T>(edit self, work: fn(edit Effort) -> T) -> T {
  var half = Effort { limit: (@spent + @limit) / 2.0, spent: @spent }
  done = work(edit half)
  @spent = half.spent
  done
}

pub fn Effort.settled(edit self, take pose: Pose, spans: Spans, goals: Goals) -> Pose {
  (rested, steps) = settled_in_steps(pose, spans, goals)
  @spent += F64(spans.size) * (seconds_to_lay_out + F64(steps) * seconds_to_step)
  rested
}

// Whether a span that's hauled to `hertz` ends up safely taut. It doesn't if its ends give way too
// far, since a shorter span needs less tension for the same pitch.
export fn ends_up_taut(pose: Pose, spans: Spans, id: Int, hertz: F64) -> Bool {
  link = spans.position(id) else panic("only a span of the web can be hauled")
  var rig = Rig(pose, spans, Map.of_pairs([(id, hertz)]))
  var lowest = F64.infinity(), lowest_step = 0
  for step in 0..most_steps_to_settle {
    if rig.step(longest_step) { break }
    tension = rig.tension(link)
    if tension < 0.995 * lowest { (lowest, lowest_step) = (tension, step) }

    // This is asked at every move of a drag, so it doesn't wait when the answer is plain. A web
    // that starts at rest swings past its balance, and the factor of two allows for any creep.
    if step > lowest_step + steps_to_rebound and lowest > 2.0 * pitch.least_tension { return true }
  }

  rig.tension(link) >= pitch.safe_tension
}

// A knot or a bend. `force` and `stiffness` add up what acts on it during a step.
type Particle {
  kind: Kind,
  body: Body,
  grip: Vector? = none,
  force: Vector = Vector {},
  stiffness: F64 = 0.0,
}

// An end of a span is at `origin`, plus a share of the position of each particle that carries it.
type Mount { origin: Vector, carriers: List<(Int, F64)> }

type Link { from: Mount, to: Mount, rest: F64, goal: F64? }

// A web that's laid out for quick steps. The particles are the pose's bends and then its knots.
type Rig { particles: List<Particle>, links: List<Link> }

fn Rig.new(pose: Pose, spans: Spans, goals: Goals) -> Rig {
  bends = Branch.all.map(branch => Particle {
    kind: if branch.is_trunk() { :trunk } else { :branch },
    body: pose.bends[Int(branch)],
  })

  links = spans.map((id, span) => Link {
    from: Mount(pose, span.from),
    to: Mount(pose, span.to),
    rest: span.rest(),
    goal: goals.get(id),
  })

  Rig { particles: bends + pose.knots.map((_, body) => Particle { kind: :knot, body }), links }
}

fn Rig.write_to(self, edit pose: Pose) {
  for i in 0..pose.bends.size { pose.bends[i] = @particles[i].body }
  for i in 0..pose.knots.size {
    pose.knots.value_at(i) = @particles[pose.bends.size + i].body
  }
}

fn Rig.tension(self, index: Int) -> F64 {
  link = @links[index]
  length = link.from.body(@particles).position.distance_to(link.to.body(@particles).position)
  link.tension_and_stiffness(length).0
}

fn Mount.new(pose: Pose, end: End) -> Mount {
  match end {
    :perch(perch) => Mount {
      origin: perch.branch.at_rest().point(perch.share()),
      carriers: [
        (Int(perch.branch), leverage(perch.share())),
        (Int(perch.branch.trunk()), leverage(perch.branch.fork)),
      ],
    }
    :knot(knot) => {
      index = pose.knots.position(knot) else panic("a pose has every knot of its web")
      Mount { origin: Vector {}, carriers: [(pose.bends.size + index, 1.0)] }
    }
  }
}

fn Mount.body(self, particles: [Particle]) -> Body {
  var position = @origin, velocity = Vector {}
  for (index, share) in @carriers {
    position += particles[index].body.position * share
    velocity += particles[index].body.velocity * share
  }

  Body { position, velocity }
}

fn Mount.pull(self, edit particles: [Particle], force: Vector, stiffness: F64) {
  for (index, share) in @carriers {
    particles[index].force += force * share
    particles[index].stiffness += stiffness * share
  }
}

// Returns whether everything is still. Moving comes first, so that the answer is about where things
// have ended up.
fn Rig.step(edit self, seconds: F64) -> Bool {
  for edit particle in @particles { particle.body.position += particle.body.velocity * seconds }

  var is_still = true
  for link in @links {
    if not link.pull(edit @particles) { is_still = false }
  }

  for edit particle in @particles {
    if not particle.accelerate(seconds) { is_still = false }
  }

  is_still
}

// Pulls on both ends, and returns whether the span has stopped changing its length.
fn Link.pull(self, edit particles: [Particle]) -> Bool {
  (from, to) = (@from.body(particles), @to.body(particles))
  length = max(from.position.distance_to(to.position), 0.001)
  along = (to.position - from.position) / length
  (tension, stiffness) = @tension_and_stiffness(length)

  // Stretched silk resists a change of length, or short spans would rattle for ever.
  friction = stiffness * (to.velocity - from.velocity).dot(along) * longest_step / 2.0
  force = along * if tension > 0.0 { max(tension + friction, 0.0) } else { 0.0 }
  @from.pull(edit particles, force, stiffness)
  @to.pull(edit particles, force * -1.0, stiffness)
  friction.abs() < still_force
}

fn Link.tension_and_stiffness(self, length: F64) -> (F64, F64) {
  hertz = @goal else return (pitch.tension(length, @rest), pitch.stiffness(length, @rest))
  tension = pitch.tension_for(length, hertz)
  (tension, 2.0 * tension / length)
}

// Spends the force that has built up, and returns whether the particle is still.
fn Particle.accelerate(edit self, seconds: F64) -> Bool {
  force = @force + at(0.0, @kind.mass * @kind.fall) - @body.position * @kind.spring
  @body.velocity = if @grip is some(grip) {
    (grip - @body.position) * grip_rate
  } else {
    coasting = @body.velocity * (1.0 - @kind.drag * seconds)
    (coasting + force * (seconds / @inertia())).at_most(top_speed)
  }

  @force = Vector {}
  @stiffness = 0.0
  @body.velocity.length() < still_speed and (@grip is not none or force.length() < still_force)
}

// A knot among stiff spans would overshoot further at each step, so it's made more sluggish. That
// changes how it gets to its balance, and not where the balance is.
fn Particle.inertia(self) -> F64 {
  max(@kind.mass, 1.5 * @stiffness * longest_step * longest_step)
}
