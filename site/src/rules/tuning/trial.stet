// Tries notes on a web before any silk is changed. Some spans are held at goals, and the rest of
// the web is left to balance.
import ../harp { Harp }
import ../physics { Effort, Goals }
import ../pitch
import ../pose { Pose }
import ../spans { Spans }

// An amount of tension for each of some spans.
pub type Tensions = Map<Int, F64>

pub type Trial {
  pub readonly spans: Spans,
  pub readonly goals: Goals,
  // Where the web balances with those goals, which is a near place to start the next try from.
  pub readonly pose: Pose,
  // The least tension that each span that matters may be left with.
  pub needs: Tensions,
}

// The harp is at rest, and `held` has only pitches that its spans sing already.
pub fn Trial.new(harp: Harp, take needs: Tensions, take held: Goals = Goals()) -> Trial {
  Trial { spans: harp.web.spans, goals: held, pose: harp.pose, needs }
}

pub fn Trial.hold(edit self, take goals: Goals, edit effort: Effort) {
  @pose = effort.settled(@pose, @spans, goals)
  @goals = goals
}

pub fn Trial.length(self, id: Int) -> F64 { @pose.length(@spans[id]) }

pub fn Trial.tension(self, id: Int) -> F64 {
  hertz = @goals.get(id) else return pitch.tension(@length(id), @spans[id].rest())
  pitch.tension_for(@length(id), hertz)
}

// The weak spans, which are those that have less tension than they need, and how much each lacks.
pub fn Trial.lacks(self) -> Tensions {
  Map.of_pairs(@needs.map((id, need) => (id, need - @tension(id)))).filter((_, lack) => lack > 0.0)
}

// The tension that each span needs so as to be no worse off than it is. If one that's stuck on the
// edge of slack needed the full margin, no other could be tuned at all.
pub fn modest_needs(harp: Harp, ids: [Int]) -> Tensions {
  var needs = Tensions()
  for id in ids {
    pull = harp.tension(id)
    if pull < pitch.least_tension { continue }
    needs[id] = (pull - physics.still_force).clamp(pitch.least_tension, pitch.safe_tension)
  }

  needs
}

// The goals, with each of the changes in place of a span's own goal, or added if it had none.
pub fn overlaid(take goals: Goals, changes: Goals) -> Goals {
  for id, hertz in changes { goals[id] = hertz }
  goals
}
