// A place or a movement in the plane.
pub data Vector { x: F64 = 0.0, y: F64 = 0.0 }
pub Vector is vector

pub fn Vector.dot(self, other: Vector) -> F64 { @x * other.x + @y * other.y }
pub fn Vector.length(self) -> F64 { @dot(self).sqrt() }
pub fn Vector.degrees(self) -> F64 { @y.atan2(@x).to_degrees() }

// The point that lies `share` of the way from here to `end`.
pub fn Vector.toward(self, end: Vector, share: F64) -> Vector { self + (end - self) * share }
