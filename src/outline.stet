// How a face looks to a distant point of light, which says where rays have to be launched.
import arrays
import ./lens { Face }
import ./vector { Vector }

// The circle at the edge of a face.
pub data Rim { center: Vector, radius: F64 }

pub fn Rim.of(face: Face) -> Rim {
  // An error can make a sphere narrower than its opening, and then the face is a hemisphere.
  radius = min(face.opening / 2.0, 1.0 / face.curvature.abs())
  sine = (face.curvature * radius).clamp(-1.0, 1.0)
  sag = sine * radius / (1.0 + (1.0 - sine * sine).sqrt())
  Rim { center: face.vertex.plus(face.axis.times(sag)), radius }
}

// An ellipse that lies across a beam. It holds center + x * wide + y * tall, for each (x, y) in a
// disc of radius 1.
pub data Outline { center: Vector, wide: Vector, tall: Vector }

// Returns the face's rim as it's seen along `direction`, which has no x.
pub fn Outline.of(face: Face, direction: Vector) -> Outline {
  rim = Rim.of(face)
  cos_slant = face.axis.dot(direction)
  lean = face.axis.minus(direction.times(cos_slant))

  // This shortens a circle to cos_slant of its size, in the direction that the face leans.
  flattening = 1.0 / (1.0 + cos_slant)
  [wide, tall] = arrays.map(
    [Vector { x: 1.0, y: 0.0, z: 0.0 }, Vector { x: 0.0, y: direction.z, z: -direction.y }],
    across => across.minus(lean.times(flattening * lean.dot(across))).times(rim.radius),
  )

  Outline { center: rim.center, wide, tall }
}
