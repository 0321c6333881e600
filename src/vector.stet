// Points and directions in space. z runs along the lens's axis, from its first surface.

pub data Vector { x: F64, y: F64, z: F64 }

pub fn Vector.plus(self, other: Vector) -> Vector {
  Vector { x: @x + other.x, y: @y + other.y, z: @z + other.z }
}

pub fn Vector.minus(self, other: Vector) -> Vector {
  Vector { x: @x - other.x, y: @y - other.y, z: @z - other.z }
}

pub fn Vector.times(self, factor: F64) -> Vector {
  Vector { x: @x * factor, y: @y * factor, z: @z * factor }
}

pub fn Vector.dot(self, other: Vector) -> F64 { @x * other.x + @y * other.y + @z * other.z }

pub fn Vector.cross(self, other: Vector) -> Vector {
  Vector {
    x: @y * other.z - @z * other.y,
    y: @z * other.x - @x * other.z,
    z: @x * other.y - @y * other.x,
  }
}

pub fn Vector.normalized(self) -> Vector { @times(1.0 / @dot(self).sqrt()) }

// A ray's place across its beam, in a disc of radius 1.
pub data Point { x: F64, y: F64 }

pub fn Point.plus(self, other: Point) -> Point { Point { x: @x + other.x, y: @y + other.y } }

pub fn Point.minus(self, other: Point) -> Point { Point { x: @x - other.x, y: @y - other.y } }

pub fn Point.times(self, factor: F64) -> Point { Point { x: @x * factor, y: @y * factor } }

// This is positive if `other` lies counterclockwise of this point, around the origin.
pub fn Point.cross(self, other: Point) -> F64 { @x * other.y - @y * other.x }
