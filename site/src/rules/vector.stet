// A position or a direction on the plan, in meters. x runs east and y runs south, as on a screen.
pub data Vector { x: F64 = 0.0, y: F64 = 0.0 }
pub Vector is vector

pub fn Vector.length(self) -> F64 { (@x * @x + @y * @y).sqrt() }

pub fn Vector.unit(self) -> Vector { self / @length() }

// How far this reaches in a direction, which has to have a length of 1.
pub fn Vector.reach(self, direction: Vector) -> F64 { @x * direction.x + @y * direction.y }

// A quarter turn to the left, which takes east to north.
pub fn Vector.turned_left(self) -> Vector { Vector { x: @y, y: -@x } }

pub fn Vector.degrees(self) -> F64 { @y.atan2(@x).to_degrees() }
