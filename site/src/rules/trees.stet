// The two trees, and the places on them that silk can be tied to.
import ./curve { Curve }
import ./vector { Vector, at }

pub const scene_width = 1200.0
pub const scene_height = 800.0

// The trunks begin a little below the scene.
pub const root_y = 900.0

// A trunk counts as a branch. Every other branch forks from its trunk, a share of the way up.
// `bow` is the control point of the branch's curve. Saved webs number the branches in this order.
pub table Branch | is_left: Bool | fork: F64 | bow: Vector       | tip: Vector {
  left_trunk     | true          | 0.0       | at(40.0, 420.0)   | at(165.0, 70.0)
  left_top       | true          | 0.8       | at(230.0, 90.0)   | at(450.0, 100.0)
  left_upper     | true          | 0.54      | at(190.0, 385.0)  | at(305.0, 295.0)
  left_lower     | true          | 0.33      | at(170.0, 510.0)  | at(305.0, 520.0)
  left_bottom    | true          | 0.12      | at(250.0, 690.0)  | at(455.0, 715.0)
  right_trunk    | false         | 0.0       | at(1165.0, 400.0) | at(1045.0, 60.0)
  right_top      | false         | 0.82      | at(950.0, 160.0)  | at(770.0, 85.0)
  right_upper    | false         | 0.57      | at(1030.0, 280.0) | at(900.0, 280.0)
  right_lower    | false         | 0.33      | at(1000.0, 580.0) | at(895.0, 505.0)
  right_bottom   | false         | 0.11      | at(970.0, 700.0)  | at(750.0, 720.0)
}

pub type Percent = Int where 0 <= it <= 100

// A place on a branch, counted from its base.
pub data Perch { branch: Branch, percent: Percent }

pub fn Perch.share(self) -> F64 { F64(@percent) / 100.0 }

pub fn Perch.thickness(self) -> F64 { @branch.thickness(@share()) }

// How thick the wood is a share of the way along.
pub fn Branch.thickness(self, share: F64) -> F64 {
  at_base = if @is_trunk() { 74.0 } else { 34.0 - 22.0 * @fork }
  at_base + (4.0 - at_base) * share
}

pub fn Branch.trunk(self) -> Branch {
  if @is_left { :left_trunk } else { :right_trunk }
}

pub fn Branch.is_trunk(self) -> Bool { self == @trunk() }

// The branch's shape when nothing pulls on it.
pub fn Branch.at_rest(self) -> Curve {
  root = at(if @is_left { 95.0 } else { 1110.0 }, root_y)
  trunk = Curve { start: root, control: @trunk().bow, end: @trunk().tip }
  Curve { start: trunk.point(@fork), control: @bow, end: @tip }
}
