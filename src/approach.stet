// The way from a distant point of light to a lens's stop, and how close a ray comes to being lost
// on it.
import ./lens { Face, Meeting, Ray }
import ./outline { Outline }
import ./vector { Point, Vector }

pub data Approach {
  faces: [Face],  // from the first to the stop
  outline: Outline,
  direction: Vector,
}

pub fn Approach.ray_at(self, point: Point) -> Ray {
  Ray { point: @outline.at(point), direction: @direction }
}

// Returns how far a ray is from passing the stop. That's negative if it passes, and goes through 0
// at the edge of the light, so that the edge can be found with few rays. A lost ray is followed to
// the stop too, or the edge of an earlier opening would look like that of the light.
pub fn Approach.excess(self, point: Point) -> F64 {
  // The faces would take some rays from outside the outline, but the first one's rim shades those.
  var ray = @ray_at(point), worst = point.x * point.x + point.y * point.y
  for face in @faces {
    Passage { place, radius, loss, bent } = Passage.of(face, ray)
    worst = max(worst, max(place.dot(place) / (radius * radius), 1.0 + loss))
    ray = bent
  }

  worst.sqrt() - 1.0
}

// How a ray fares at one face.
pub data Passage {
  place: Vector,  // from the face's axis
  radius: F64,    // of the opening, in the same units
  loss: F64,      // positive if the ray would be lost there, however wide the opening was
  bent: Ray,
}

pub inline fn Passage.of(face: Face, ray: Ray) -> Passage {
  Meeting { cos_in_squared, sag, cos_out_squared, bent, scaled_hit, scale, .. } = face.meet(ray)
  least_cosine = min(cos_in_squared, cos_out_squared)
  Passage {
    place: scaled_hit.minus(face.axis.times(face.axis.dot(scaled_hit))),
    radius: scale.abs() * face.opening / 2.0,
    loss: max(-least_cosine, max(face.curvature * sag - 1.0, -bent.direction.z)),
    bent,
  }
}
