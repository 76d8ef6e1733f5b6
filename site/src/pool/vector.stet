// A vector in the plane of the picture, where x runs to the right and y runs down.
pub data Vector { x: F64 = 0.0, y: F64 = 0.0 }
pub Vector is vector

// The unit vector that points this many degrees clockwise from the top.
pub fn Vector.toward(degrees: Int) -> Vector {
  angle = F64(degrees).to_radians()
  Vector { x: angle.sin(), y: -angle.cos() }
}

pub fn Vector.dot(self, other: Vector) -> F64 { @x * other.x + @y * other.y }
