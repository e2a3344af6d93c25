// Points and directions in the mine grid, in metres.

pub data Vec3 { x: F64, y: F64, z: F64 }
pub Vec3 is vector

// No grid on Earth has a larger coordinate. Input is checked against this as it's read, which keeps
// all of the geometry finite and accurate to well under a millimetre.
pub type Coordinate = F64 where -100_000_000.0 <= it <= 100_000_000.0

pub const zero = Vec3 { x: 0.0, y: 0.0, z: 0.0 }

pub fn of(coordinates: [Coordinate; 3]) -> Vec3 {
  Vec3 { x: coordinates[0], y: coordinates[1], z: coordinates[2] }
}

pub fn Vec3.dot(self, other: Vec3) -> F64 { @x * other.x + @y * other.y + @z * other.z }

pub fn Vec3.cross(self, other: Vec3) -> Vec3 {
  Vec3 {
    x: @y * other.z - @z * other.y,
    y: @z * other.x - @x * other.z,
    z: @x * other.y - @y * other.x,
  }
}

pub fn Vec3.length(self) -> F64 { @dot(self).sqrt() }

// Returns the same direction with a length of 1, or none if it's too short to have a direction.
pub fn Vec3.unit(self) -> Vec3? {
  length = @length()
  if length > 1e-6 { self / length } else { none }
}

test "east crossed with north is up" {
  expect of([1.0, 0.0, 0.0]).cross(of([0.0, 1.0, 0.0])) == of([0.0, 0.0, 1.0])
  expect of([0.0, 3.0, 4.0]).unit() == of([0.0, 0.6, 0.8])
  expect zero.unit() is none
}
