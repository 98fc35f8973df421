// Where everything is in the picture. y grows downward, as a drop does.
import ../rules/linear
import ../rules/pegboard { Spot }
import ../rules/rigging { Knot, Part, Pulley }
import ../rules/tackle { Tackle }

pub const width = 880.0
pub const height = 724.0

// The length of one notch.
pub const notch = 11.0

pub const beam_y = 24.0
pub const wheel_radius = 20.0
pub const eyelet_y = 350.0
pub const clamp_y = 392.0
pub const floor_y = 668.0

const wheel_rest_y = 184.0
const hook_length = 44.0
const pointer_rest_y = 496.0

pub data Point { x: F64, y: F64 }

pub fn Point.distance_to(self, other: Point) -> F64 { (@x - other.x).hypot(@y - other.y) }

// How large the picture is on the screen.
pub data Scale { pixels_across: F64 }

pub fn Scale.to_units(self, pixels: F64) -> F64 { pixels * width / @pixels_across }

// How far each thing is drawn below its resting place, in notches. It's indexed as a movement is.
pub type Pose = List<F64> where it.size == linear.width

pub const at_rest: Pose = List.filled(linear.width, 0.0)

pub fn pose_of(tackle: Tackle) -> Pose {
  tackle.drops.map(drop => F64(drop) / F64(tackle.per_notch))
}

// The height of the mark that a handle or a spoon is read by.
pub fn pointer_y(drop: F64) -> F64 { pointer_rest_y + drop * notch }

// A castle's parts as they're drawn at one moment.
pub data Layout { parts: List<Part>, pose: Pose = at_rest }

pub fn Layout.drop_of(self, part: Part) -> F64 { @pose[part.index()] }

// The handles are left of the fridge and the spoons are right of it, each centered in their space.
pub fn Layout.x_of(self, part: Part) -> F64 {
  if part == :door { return 418.0 }
  neighbors = @parts.filter(other => other != :door and other.has_handle() == part.has_handle())
  place = neighbors.find(part) else panic("only the castle's own parts are drawn")
  from_middle = F64(place) - F64(neighbors.size - 1) / 2.0
  if part.has_handle() { 156.0 + from_middle * 94.0 } else { 731.0 + from_middle * 88.0 }
}

table pulley_x(pulley: Pulley) -> F64 {
  :first  => 324.0
  :second => 484.0
  :third  => 566.0
}

pub fn Layout.wheel(self, pulley: Pulley) -> Point {
  Point { x: pulley_x(pulley), y: wheel_rest_y + @pose[pulley.index()] * notch }
}

// A part's cords all leave the board through one eyelet, so that nobody outside can count them.
pub fn Layout.knot(self, knot: Knot) -> Point {
  match knot {
    :part(part) => Point { x: @x_of(part), y: eyelet_y }
    :hook(pulley) => Point { x: pulley_x(pulley), y: @wheel(pulley).y + hook_length }
    :nail => Point { x: width / 2.0, y: beam_y }
  }
}

pub fn Layout.spot(self, spot: Spot) -> Point {
  match spot {
    :knot(knot) => @knot(knot)
    :wheel(pulley) => @wheel(pulley)
  }
}
