import random
import ./paraxial
import ./samples

// A ray in the y-z plane, which crosses z = 0 at this height.
fn ray_at(height: F64, degrees: F64) -> Ray {
  angle = degrees.to_radians()
  Ray {
    point: Vector { x: 0.0, y: height, z: 0.0 },
    direction: Vector { x: 0.0, y: angle.sin(), z: angle.cos() },
  }
}

fn leaving(design: Design, ray: Ray) -> Ray {
  :arrived(bent) = Lens.new(design).trace(ray) else panic("the ray didn't arrive")
  bent
}

fn Ray.axis_crossing(self) -> F64 { @point.z - @point.y * @direction.z / @direction.y }

// The opticians' trigonometric trace, which shares no formula with the code. It follows a ray's
// angle, and its distance from each vertex. It ignores openings.
fn by_trigonometry(design: Design, height: F64, degrees: F64) -> (F64, F64) {
  var angle = degrees.to_radians(), index = 1.0, gap = 0.0
  var distance = height * angle.cos()
  for surface in design.surfaces {
    distance += gap * angle.sin()
    incidence = (distance * surface.curvature + angle.sin()).asin()
    refraction = (incidence.sin() * index / surface.index).asin()
    bent = angle - incidence + refraction
    distance *= (bent.cos() + refraction.cos()) / (angle.cos() + incidence.cos())
    (angle, index, gap) = (bent, surface.index, surface.gap)
  }

  (angle, distance)
}

// These lenses are weak and wide enough that every ray arrives.
test "a ray follows the trigonometric trace" (rows: [(i8, u8, u8); 4], height: i8, tilt: i8) {
  design = samples.from_radii(rows.map(((bend, gap, glass)) => {
    radius = if bend == 0 { 0.0 } else { 6000.0 / F64(bend) }
    (radius, F64(gap) / 25.0, 80.0, 1.0 + F64(glass) / 300.0)
  }))

  (y, degrees) = (F64(height) / 20.0, F64(tilt) / 12.0)

  ray = leaving(design, ray_at(y, degrees))
  (angle, distance) = by_trigonometry(design, y, degrees)
  z = ray.point.z - Lens.new(design).last_vertex
  expect ray.direction.y.is_near(angle.sin(), 1e-12) and ray.direction.z.is_near(angle.cos(), 1e-12)
  expect (ray.point.y * angle.cos() - z * angle.sin()).is_near(distance, 1e-10)
}

fn Ray.skewness(self) -> F64 { @point.x * @direction.y - @point.y * @direction.x }

test "a ray that passes beside the axis keeps its skewness" {
  ray = Ray { ..ray_at(-1.0, 8.0), point: Vector { x: 3.0, y: -1.0, z: 0.0 } }
  expect leaving(samples.triplet(), ray).skewness().is_near(ray.skewness(), 1e-12)
}

test "a ray close to the axis crosses it at the paraxial focus" {
  design = samples.triplet()
  focus = paraxial.focus(design) else panic("the triplet is afocal")
  crossing = leaving(design, ray_at(1e-4, 0.0)).axis_crossing()
  expect (crossing - Lens.new(design).last_vertex).is_near(focus.back_focus, 1e-7)
}

test "a ball focuses where geometry says" {
  ball = samples.from_radii([(10.0, 20.0, 20.0, 1.5), (-10.0, 5.0, 20.0, 1.0)])
  height = each(0.5, 5.0, 8.0)
  bend = 2.0 * ((height / 10.0).asin() - (height / 15.0).asin())
  expect leaving(ball, ray_at(height, 0.0))
    .axis_crossing()
    .is_near(10.0 + height / bend.sin(), 1e-9)
}

test "a ray is reflected past the critical angle, and blocked past the opening" {
  // The critical angle is reached at a height of 10 / 1.5.
  dome = Lens.new(samples.from_radii([(0.0, 10.0, 30.0, 1.5), (-10.0, 5.0, 16.0, 1.0)]))
  expect dome.trace(ray_at(6.66, 0.0)) is :arrived(_)
  expect dome.trace(ray_at(each(6.67, 7.99), 0.0)) is :reflected
  expect dome.trace(ray_at(each(8.01, 10.5, 15.5), 0.0)) is :blocked
}

test "a ray that meets the far half of a sphere is blocked" {
  // This one enters the sphere at z = 16, which is 8 from the axis and so within the opening.
  bulb = Lens.new(samples.from_radii([(10.0, 5.0, 20.0, 1.5)]))
  direction = Vector { x: 0.0, y: 1.0, z: 0.1 }.normalized()
  expect bulb.trace(Ray { point: Vector { x: 0.0, y: -8.0, z: 16.0 }, direction }) is :blocked
}

test "a ray that is bent away from the sensor is blocked" {
  bowl = Lens.new(samples.from_radii([(-10.0, 5.0, 20.0, 5.0)]))
  direction = Vector { x: 0.0, y: 1.0, z: 0.1 }.normalized()
  ray = Ray { point: Vector { x: 0.0, y: 8.0, z: -4.0 }, direction }
  expect bowl.trace(ray) is :arrived(_)

  // From inside the glass, a ray bends away from the normal.
  face = Face { ..bowl.faces[0], index_ratio: 1.8 }
  expect face.cross(ray) is :blocked
}

fn leaving_flawed(design: Design, errors: [Errors], ray: Ray) -> Ray {
  :arrived(bent) = Lens.with_errors(design, errors).trace(ray) else panic("the ray didn't arrive")
  bent
}

fn Vector.is_near(self, other: Vector) -> Bool { @minus(other).dot(@minus(other)) < 1e-22 }

test "errors of curvature, gap and index make the lens of another design, but air stays air" {
  errors = [Errors { curvature: 0.005, gap: 0.5, index: 0.1 }, Errors { index: 0.1 }]
  other = samples.from_radii([(40.0, 3.5, 10.0, 1.6), (0.0, 98.0, 11.0, 1.0)])
  flawed = leaving_flawed(samples.singlet(), errors, ray_at(3.0, 2.0))
  wanted = leaving(other, ray_at(3.0, 2.0))
  expect flawed.point.is_near(wanted.point) and flawed.direction.is_near(wanted.direction)
}

test "decentering every surface moves the whole lens" {
  shift = Vector { x: 0.3, y: -2.0, z: 0.0 }
  errors = List.filled(6, Errors { decenter_x: shift.x, decenter_y: shift.y })
  ray = ray_at(-4.5, 1.0)
  moved = leaving_flawed(samples.triplet(), errors, Ray { ..ray, point: ray.point.plus(shift) })
  wanted = leaving(samples.triplet(), ray)
  expect moved.point.is_near(wanted.point.plus(shift)) and moved.direction.is_near(wanted.direction)
}

test "tilting a window's back makes a prism" {
  wedge = F64(3).to_radians()
  bend = ((1.5 * wedge.sin()).asin() - wedge).sin()
  ray = ray_at(1.0, 0.0)
  in_x = leaving_flawed(samples.window(), [Errors {}, Errors { tilt_x: 3.0 }], ray).direction
  in_y = leaving_flawed(samples.window(), [Errors {}, Errors { tilt_y: 3.0 }], ray).direction
  expect in_x.x.is_near(-bend, 1e-12) and in_x.y == 0.0
  expect in_y.y.is_near(-bend, 1e-12) and in_y.x == 0.0
}

test "a sphere that is tilted about its center bends rays as before" {
  design = samples.from_radii([(20.0, 5.0, 10.0, 1.5), (-30.0, 5.0, 10.0, 1.0)])
  tilt = F64(2).to_radians()
  errors = [
    Errors { gap: -30.0 * (1.0 - tilt.cos()) },
    Errors { tilt_y: 2.0, decenter_y: 30.0 * tilt.sin() },
  ]
  rolled = leaving_flawed(design, errors, ray_at(2.0, 3.0))
  wanted = leaving(design, ray_at(2.0, 3.0))
  expect rolled.point.is_near(wanted.point) and rolled.direction.is_near(wanted.direction)
}

fn Vector.length(self) -> F64 { @dot(self).sqrt() }

// Crosses one sphere by school geometry: from its center, and with Snell's law in angles.
fn by_geometry(face: Face, ray: Ray) -> Fate {
  radius = 1.0 / face.curvature
  center = face.vertex.plus(face.axis.times(radius))
  to_center = center.minus(ray.point)
  incidence = (to_center.cross(ray.direction).length() / radius.abs()).asin()
  if incidence.is_nan() { return :blocked }

  travel = to_center.dot(ray.direction) - radius * incidence.cos()
  point = ray.point.plus(ray.direction.times(travel))
  normal = center.minus(point).times(face.curvature)
  from_axis = point.minus(center).cross(face.axis).length()
  if normal.dot(face.axis) < 0.0 or from_axis > face.opening / 2.0 { return :blocked }

  refraction = (face.index_ratio * incidence.sin()).asin()
  if refraction.is_nan() { return :reflected }

  sideways = normal.cross(ray.direction).cross(normal).normalized()
  direction = normal.times(refraction.cos()).plus(sideways.times(refraction.sin()))
  if direction.z > 0.0 { :arrived(Ray { point, direction }) } else { :blocked }
}

test "skew rays meet steep faces that are out of true as geometry says" {
  var rng = random.new(1), arrived = 0, blocked = 0, reflected = 0
  for _ in 0..5000 {
    [vertex, lean, start, aim] = List.filled_by(4, _ => {
      Vector { x: 2.0 * rng.float() - 1.0, y: 2.0 * rng.float() - 1.0, z: rng.float() }
    }) else panic("expected four vectors")

    face = Face {
      vertex,
      axis: Vector { ..lean, z: 5.0 }.normalized(),
      curvature: (0.02 + 0.1 * rng.float()) * if rng.below(2) == 0 { -1.0 } else { 1.0 },
      opening: 16.0,
      index_ratio: 0.3 + 2.0 * rng.float(),
    }

    ray = Ray { point: start.times(8.0), direction: aim.normalized() }

    (found, wanted) = (face.cross(ray), by_geometry(face, ray))
    match wanted {
      :arrived(_) => arrived += 1
      :blocked => blocked += 1
      :reflected => reflected += 1
    }

    if found is :arrived(bent) and wanted is :arrived(model) {
      expect bent.point.is_near(model.point) and bent.direction.is_near(model.direction)
    } else {
      expect found == wanted
    }
  }

  expect arrived > 500 and blocked > 500 and reflected > 500
}
