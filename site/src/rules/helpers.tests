import ./harp { Harp, Spot }
import ./trees { Branch, Perch }

pub fn tip(branch: Branch) -> Spot { :end(:perch(Perch { branch, percent: 100 })) }

// One thread, whose id is 0, from (305, 295) to (900, 280).
pub fn bridge() -> Harp {
  var harp = Harp.bare()
  _ = harp.spin(tip(:left_upper), tip(:right_upper), :moonrise)
  harp.settled()
}
