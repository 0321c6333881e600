// How a face looks to a distant point of light, which says where rays have to be launched.
import math { pi }
import ./lens { Face }
import ./vector { Point, Vector }

// The circle at the edge of a face. `sine` and `cosine` are of the face's slope there, which is
// positive if it's convex.
pub data Rim { center: Vector, radius: F64, sine: F64, cosine: F64 }

pub fn Rim.of(face: Face) -> Rim {
  // An error can make a sphere narrower than its opening, and then the face is a hemisphere.
  radius = min(face.opening / 2.0, 1.0 / face.curvature.abs())
  sine = (face.curvature * radius).clamp(-1.0, 1.0)
  cosine = (1.0 - sine * sine).sqrt()
  sag = sine * radius / (1.0 + cosine)
  Rim { center: face.vertex.plus(face.axis.times(sag)), radius, sine, cosine }
}

// An ellipse that lies across a beam. It holds center + x * wide + y * tall, for each (x, y) in a
// disc of radius 1.
pub data Outline { center: Vector, wide: Vector, tall: Vector }

// Returns an outline around all the light that the face takes from `direction`, which has no x.
pub fn Outline.of(face: Face, direction: Vector) -> Outline {
  rim = Rim.of(face)
  cos_slant = face.axis.dot(direction)
  lean = face.axis.minus(direction.times(cos_slant))
  sin_slant = lean.dot(lean).sqrt()

  // The outline is a circle whose size along `lean` is multiplied by 1 - flattening * sin_slant^2.
  flattening = if rim.sine > 0.0 and sin_slant > rim.cosine {
    // The face bulges out beyond its rim, so the outline has to reach the edge of its sphere.
    height = (1.0 - rim.cosine * sin_slant) / rim.sine
    (1.0 - height) / (sin_slant * sin_slant)
  } else {
    1.0 / (1.0 + cos_slant)  // That leaves cos_slant, which is just how the rim looks.
  }

  side = Vector { x: rim.radius, y: 0.0, z: 0.0 }
  up = Vector { x: 0.0, y: direction.z, z: -direction.y }.times(rim.radius)
  Outline {
    center: rim.center,
    wide: side.minus(lean.times(flattening * lean.dot(side))),
    tall: up.minus(lean.times(flattening * lean.dot(up))),
  }
}

pub fn Outline.at(self, point: Point) -> Vector {
  @center.plus(@wide.times(point.x)).plus(@tall.times(point.y))
}

pub fn Outline.area(self) -> F64 {
  normal = @wide.cross(@tall)
  pi * normal.dot(normal).sqrt()
}
