// A position, a velocity or a force in the plane.
pub data Vector { x: F64 = 0.0, y: F64 = 0.0 }
pub Vector is vector

// The unit vector that leans from the y axis toward the x axis by this angle.
pub fn Vector.leaning(angle: F64) -> Vector { Vector { x: angle.sin(), y: angle.cos() } }

pub fn Vector.dot(self, other: Vector) -> F64 { @x * other.x + @y * other.y }

// A quarter turn from y toward x. It's how the tip of this vector moves as it leans further.
pub fn Vector.turned(self) -> Vector { Vector { x: @y, y: -@x } }
