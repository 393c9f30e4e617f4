// Places and directions in the ring. Lengths are in meters, y is up, and the ground is at y = 0.
import vectors { Vec3 }

pub type Vector = Vec3<F64>

pub const zero = vector(0.0, 0.0, 0.0)
pub const up = vector(0.0, 1.0, 0.0)

pub fn vector(x: F64, y: F64, z: F64) -> Vector { Vec3 { x, y, z } }

pub fn distance(a: Vector, b: Vector) -> F64 { (b - a).length() }

// The place that's `degrees` around the upright axis from x.
pub fn around(radius: F64, degrees: F64, height: F64) -> Vector {
  vector(radius * degrees.to_radians().cos(), height, radius * degrees.to_radians().sin())
}

// Enough places to draw a level circle, ending where they began.
pub fn circle_of(radius: F64, height: F64) -> List<Vector> {
  List.filled_by(73, step => around(radius, F64(step) * 5.0, height))
}

// A vector whose length is 1, apart from rounding.
pub type Direction { pub readonly x: F64, pub readonly y: F64, pub readonly z: F64 }
  claim (@x * @x + @y * @y + @z * @z - 1.0).abs() <= 1e-14

// Returns none for a vector that's too short or too long to give a reliable direction.
pub fn direction_of(v: Vector) -> Direction? {
  (x, y, z) = (v.x, v.y, v.z)
  if not (x.abs() <= 1e6 and y.abs() <= 1e6 and z.abs() <= 1e6) { return none }
  length = (x * x + y * y + z * z).sqrt()
  if length < 1e-6 { return none }
  Direction { x: x / length, y: y / length, z: z / length }
}

pub fn Direction.times(self, length: F64) -> Vector {
  vector(@x * length, @y * length, @z * length)
}

pub fn Direction.unit(self) -> Vector { vector(@x, @y, @z) }
