// Places the rays of the wide beam, which covers a lens's first surface evenly.
//
// A design's rays lie in a fixed pattern. In a lens with errors, the pattern slides so that the
// same rays get through, or luck would be taken for a change in its light or its blur.
import math { pi }
import ./design { Design }
import ./lens { Face, Lens }
import ./outline { Outline, Rim }
import ./paraxial { Stop }
import ./vector { Point, Vector }

// Returns points that are spread evenly, like a sunflower's seeds.
pub fn pattern(count: Size) -> List<Point> {
  claim result.size == count

  golden_angle = pi * (3.0 - F64(5).sqrt())
  List.filled_by(count, i => {
    distance = ((F64(i) + 0.5) / F64(count)).sqrt()
    turn = F64(i) * golden_angle
    Point { x: distance * turn.cos(), y: distance * turn.sin() }
  })
}

// The parts of a design that the pattern is tied to.
pub data Anchor {
  center: Vector,  // of the first rim
  stop: Stop,

  // The faces of any flat filter, and then the face behind it, which is curved or is the stop.
  through_filter: List<Face>,
}

pub fn Anchor.of(design: Design, stop: Stop) -> Anchor {
  faces = Lens.new(design).faces
  behind_filter = faces[..stop.surface].find_where(face => face.curvature != 0.0) else stop.surface
  Anchor { center: Rim.of(faces[0]).center, stop, through_filter: faces[..behind_filter + 1] }
}

// Slides the pattern to where it belongs in this lens. It still covers the whole outline.
pub fn Anchor.place(
  self,
  points: [Point],
  lens: Lens,
  outline: Outline,
  direction: Vector,
) -> List<Point> {
  claim result.size == points.size

  Outline { center, wide, tall } = outline
  slide = @center.plus(@slide_for_stop(lens)).plus(@slide_for_filter(lens, direction)).minus(center)
  shift = Point { x: slide.dot(wide) / wide.dot(wide), y: slide.dot(tall) / tall.dot(tall) }

  // Points that then lie outside the outline are mirrored into the part that has none.
  points.map(point => {
    moved = Point { x: point.x + shift.x, y: point.y + shift.y }
    is_inside = moved.x * moved.x + moved.y * moved.y < 1.0
    if is_inside { moved } else { Point { x: -point.x, y: -point.y } }
  })
}

// Follows a stop that is off center, or chance would change how many rays get through a small one.
fn Anchor.slide_for_stop(self, lens: Lens) -> Vector {
  Vector { ..lens.faces[@stop.surface].vertex, z: 0.0 }.times(1.0 / @stop.scale)
}

// Makes up for errors in a filter's gaps and indexes, so that the lens behind it gets the same
// rays.
fn Anchor.slide_for_filter(self, lens: Lens, direction: Vector) -> Vector {
  as_designed = rise(@through_filter, direction)
  as_made = rise(lens.faces[..@through_filter.size], direction)
  Vector { x: 0.0, y: as_designed - as_made, z: 0.0 }
}

// Returns how far slanted light rises from the first of these faces to the last, taking them as
// flat and square to the axis. It's NaN if one would reflect it all, and then every point is
// mirrored.
fn rise(faces: [Face], direction: Vector) -> F64 {
  var sine = direction.y, risen = 0.0
  for i in 1..faces.size {
    sine *= faces[i - 1].index_ratio
    risen += (faces[i].vertex.z - faces[i - 1].vertex.z) * sine / (1.0 - sine * sine).sqrt()
  }

  risen
}
