// A design placed in space, and the exact path of one ray through it.
import ./design { Design, air }
import ./tolerance { Errors }
import ./vector { Vector }

// A spherical cap or a flat disc. Each has an axis of its own, since it may be out of true.
pub data Face {
  vertex: Vector,
  axis: Vector,  // of length 1
  curvature: F64,
  opening: F64,
  index_ratio: F64,  // the index before this face, over the index after it
}

pub data Lens { faces: List<Face>, last_vertex: F64 }

// `direction` has a length of 1.
pub data Ray { point: Vector, direction: Vector }

// A ray that arrives is given as it leaves the last face.
pub type Fate = arrived(Ray) | blocked | reflected

// Returns the lens that a perfect workshop would make.
pub fn Lens.new(design: Design) -> Lens {
  Lens.with_errors(design, List.filled(design.surfaces.size, Errors {}))
}

pub fn Lens.with_errors(design: Design, errors: [Errors]) -> Lens {
  require errors.size == design.surfaces.size
  claim result.faces.size == design.surfaces.size
  claim every i, face in result.faces { face.is_made_from(design, errors, i) }
  claim identical(result.last_vertex, vertex_z(design, errors, design.surfaces.size - 1))

  var faces = List<Face>(), z = 0.0, gap = 0.0, index_before = air
  for i, surface in design.surfaces {
    invariant identical(z + gap, vertex_z(design, errors, i))
    invariant identical(index_before, index_after(design, errors, i - 1))

    error = errors[i]
    z += gap
    index = if surface.index == air { air } else { surface.index + error.index }
    axis = Vector { x: error.tilt_x.to_radians().tan(), y: error.tilt_y.to_radians().tan(), z: 1.0 }
    faces.push(Face {
      vertex: Vector { x: error.decenter_x, y: error.decenter_y, z },
      axis: axis.normalized(),
      curvature: surface.curvature + error.curvature,
      opening: surface.opening,
      index_ratio: index_before / index,
    })

    gap = surface.gap + error.gap
    index_before = index
  }

  Lens { faces, last_vertex: z }
}

// Whether a face is the design's surface at this position, with that surface's own errors.
pub spec fn Face.is_made_from(self, design: Design, errors: [Errors], at: Int) -> Bool {
  surface = design.surfaces.get(at) else return false
  error = errors.get(at) else return false
  lean = Vector { x: error.tilt_x.to_radians().tan(), y: error.tilt_y.to_radians().tan(), z: 1.0 }
  z = vertex_z(design, errors, at)
  identical(@vertex, Vector { x: error.decenter_x, y: error.decenter_y, z })
    and identical(@axis, lean.normalized())
    and identical(@curvature, surface.curvature + error.curvature)
    and identical(@opening, surface.opening)
    and identical(
      @index_ratio,
      index_after(design, errors, at - 1) / index_after(design, errors, at),
    )
}

// A gap's error moves all the later surfaces.
spec fn vertex_z(design: Design, errors: [Errors], at: Int) -> F64 {
  if not (0 < at <= min(design.surfaces.size, errors.size)) { return 0.0 }
  vertex_z(design, errors, at - 1) + (design.surfaces[at - 1].gap + errors[at - 1].gap)
}

// Light starts in air, and air has no error.
spec fn index_after(design: Design, errors: [Errors], at: Int) -> F64 {
  listed = design.surfaces.get(at)?.index else 1.0
  if listed == 1.0 { 1.0 } else { listed + (errors.get(at)?.index else 0.0) }
}

pub fn Lens.trace(self, launched: Ray) -> Fate {
  // A ray that is counted as arrived is on its way to the sensor.
  claim if result is :arrived(leaving) and @faces.size > 0 { leaving.direction.z > 0.0 }

  var ray = launched
  for face in @faces {
    match face.cross(ray) {
      :arrived(bent) => ray = bent
      :blocked => return :blocked
      :reflected => return :reflected
    }
  }

  :arrived(ray)
}

// Each test is written so that a NaN fails it.
inline fn Face.cross(self, ray: Ray) -> Fate {
  Meeting { cos_in_squared, hit, sag, cos_out_squared, bent, .. } = @meet(ray)
  if not (cos_in_squared > 0.0) { return :blocked }  // It misses the sphere.

  is_on_near_half = @curvature * sag <= 1.0
  is_in_opening = 4.0 * (hit.dot(hit) - sag * sag) <= @opening * @opening
  if not (is_on_near_half and is_in_opening) { return :blocked }
  if cos_out_squared < 0.0 { return :reflected }
  if not (bent.direction.z > 0.0) { return :blocked }  // It has turned away from the sensor.

  :arrived(bent)
}

// Where a ray meets a face, and how it's bent, whether or not it gets through.
pub data Meeting {
  cos_in_squared: F64,   // negative if the ray misses the sphere
  hit: Vector,           // measured from the vertex
  sag: F64,              // how far that is along the axis
  cos_out_squared: F64,  // negative if the ray is reflected
  bent: Ray,

  // `hit` is `scaled_hit / scale`. These two stay finite as a ray turns to run along a flat face.
  scaled_hit: Vector,
  scale: F64,
}

// A ray that misses or is reflected goes on as if it had grazed the face. So its path is close to
// those of its neighbors that get through, which lets a search follow them together.
pub inline fn Face.meet(self, ray: Ray) -> Meeting {
  // Starting from where the ray comes closest to the vertex keeps the quadratic below accurate,
  // however long the gap was. `near` is measured from the vertex.
  start = ray.point.minus(@vertex)
  near = start.minus(ray.direction.times(start.dot(ray.direction)))

  // The face is part of the surface where curvature * |p|^2 = 2 * (axis . p).
  offset = @curvature * near.dot(near) - 2.0 * @axis.dot(near)
  along_axis = @axis.dot(ray.direction)
  cos_in_squared = along_axis * along_axis - @curvature * offset
  cos_in = cosine(cos_in_squared)
  scale = along_axis + cos_in
  hit = near.plus(ray.direction.times(offset / scale))
  scaled_hit = near.times(scale).plus(ray.direction.times(offset))

  // Snell's law
  cos_out_squared = 1.0 - @index_ratio * @index_ratio * (1.0 - cos_in_squared)
  normal = @axis.minus(hit.times(@curvature))
  direction = ray.direction.times(@index_ratio)
    .plus(normal.times(cosine(cos_out_squared) - @index_ratio * cos_in))

  bent = Ray { point: @vertex.plus(hit), direction }
  Meeting { cos_in_squared, hit, sag: @axis.dot(hit), cos_out_squared, bent, scaled_hit, scale }
}

fn cosine(squared: F64) -> F64 {
  if squared < 0.0 { 0.0 } else { squared.sqrt() }
}
