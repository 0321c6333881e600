import ./beam { Beam, FieldAngle, FieldAngles, RaysPerAngle }
import ./design { Surface }
import ./samples
import ./spot { Image }
import ./tolerance { Errors }
import ./tracing { RayCounts, TracedBeam }

fn counts(design: Design, rays: RaysPerAngle, angles: FieldAngles) -> RayCounts {
  TracedBeam.of(Beam.new(design, rays, angles, is_aimed: false), Lens.new(design)).rays
}

test "the first opening blocks nothing of a slanted beam, until it bulges beyond its rim" {
  design = samples.from_radii([(each(12.0, 0.0, -12.0), 10.0, 10.0, 1.5)])
  expect counts(design, 200, [0.0, 40.0, -40.0]) == RayCounts { launched: 600, arrived: 600 }
}

test "a hemisphere takes a beam as wide as itself" {
  design = samples.from_radii([(each(8.0, -8.0), 10.0, 16.0, 1.5)])
  expect counts(design, 200, [0.0]) == RayCounts { launched: 200, arrived: 200 }
}

// A place on a face, measured from its vertex, and how much light falls there.
data Patch { place: Vector, light: F64 }

fn Face.has(self, place: Vector) -> Bool {
  sag = @axis.dot(place)
  @curvature * sag <= 1.0 and (place.dot(place) - sag * sag).sqrt() <= @opening / 2.0
}

// Lights a face with no beam at all. It's cut into patches of equal area, and each takes light by
// the cosine law, unless the face's own rim shades it.
fn daylight(face: Face, direction: Vector) -> List<Patch> {
  Vector { x, y, z } = face.axis
  east = Vector { x: z, y: 0.0, z: -x }.normalized()
  north = Vector { x: -x * y, y: 1.0 - y * y, z: -z * y }.normalized()
  var patches = List<Patch>()
  for i in 0..40_000 {
    // A sphere has the same area as a plane within any straight distance of one of its points.
    (u, v) = (F64(i % 200) - 99.5, F64(i / 200) - 99.5)
    distance = (u * u + v * v).sqrt() * face.opening / 140.0
    sag = face.curvature * distance * distance / 2.0
    outward = east.times(u).plus(north.times(v)).normalized()
    place = outward.times((distance * distance - sag * sag).sqrt()).plus(face.axis.times(sag))

    light = face.axis.minus(place.times(face.curvature)).dot(direction)
    is_shaded =
      face.curvature < 0.0 and face.has(place.plus(direction.times(2.0 * light / face.curvature)))
    if face.has(place) and light > 0.0 and not is_shaded { patches.push(Patch { place, light }) }
  }

  patches
}

// Returns where the light falls on average in x and y, and how widely it's spread in each.
fn footprint(patches: [Patch]) -> List<F64> {
  total = patches.sum(patch => patch.light)
  x = patches.sum(patch => patch.light * patch.place.x) / total
  y = patches.sum(patch => patch.light * patch.place.y) / total
  width = (patches.sum(patch => patch.light * (patch.place.x - x).powi(2)) / total).sqrt()
  height = (patches.sum(patch => patch.light * (patch.place.y - y).powi(2)) / total).sqrt()
  [x, y, width, height]
}

// Air bends no ray, and loses none that meets this surface.
fn expect_daylight(curvature: F64, errors: Errors, angle: FieldAngle) {
  design = Design { surfaces: [Surface { curvature, gap: 1.0, opening: 10.0, index: 1.0 }] }
  lens = Lens.with_errors(design, [errors])
  beam = Beam.new(design, 10_000, [angle], is_aimed: false)

  // A face that is tilted away from a steep light gets a sliver at most, which is too thin to
  // model.
  patches = daylight(lens.faces[0], beam.directions[0])
  if patches.size < 1000 {
    expect lens.faces[0].axis.dot(beam.directions[0]) < 0.1
    return
  }

  // Few rays meet a thin crescent, so the pattern is turned and launched again until enough have.
  var lit = List<Patch>()
  for turn in 0..200 {
    (cos, sin) = (F64(turn).cos(), F64(turn).sin())
    points = beam.points.map(p => Point { x: p.x * cos - p.y * sin, y: p.x * sin + p.y * cos })
    for ray in TracedBeam.of(Beam { ..beam, points }, lens).bundles[0].arrivals {
      lit.push(Patch { place: ray.point.minus(lens.faces[0].vertex), light: 1.0 })
    }

    if lit.size >= 4000 { break }
  }

  wanted = footprint(patches)
  for i, found in footprint(lit) { expect found.is_near(wanted[i], 0.03) }
}

test "a beam lights the first surface as a distant light would, however it's made" (
  bend: i8,
  slant: i8,
  misses: [i8; 5],
) {
  [curvature, x, y, tilt_x, tilt_y] =
    misses.map(miss => F64(miss) / 128.0) else panic("expected five errors")
  errors = Errors {
    curvature: 0.04 * curvature,
    decenter_x: 12.0 * x,
    decenter_y: 12.0 * y,
    tilt_x: 10.0 * tilt_x,
    tilt_y: 10.0 * tilt_y,
  }

  // These reach a hemisphere of either kind, and the steepest angle that is allowed.
  expect_daylight(F64(bend) / 640.0, errors, 89.0 * F64(slant) / 128.0)
}

// The front surface is so weak that it has next to no aberration. But the stop is so far behind it
// that it looks from 0.8 to 1.33 times its size.
test "moving a lens's stop doesn't change how much light it lets through" (
  bend: i8,
  width: u8,
  rays: u8,
  move: (i8, i8),
) {
  opening = pi / 3.0 + F64(width) / 100.0  // With pi, no ray lies exactly on its edge.
  design = Design {
    surfaces: [
      Surface { curvature: F64(bend) / 1.28e6, gap: 7500.0, opening: 10.0, index: 1.5 },
      Surface { curvature: 0.0, gap: 1.0, opening, index: 1.5 },
    ],
  }

  errors = Errors { decenter_x: F64(move.0) / 100.0, decenter_y: F64(move.1) / 100.0 }
  beam = Beam.new(design, 100 + Int(rays), [0.0], is_aimed: false)
  expect TracedBeam.of(beam, Lens.with_errors(design, [Errors {}, errors])).rays
    == TracedBeam.of(beam, Lens.new(design)).rays
}

// The beam is so thin that it has next to no aberration, and narrows to a point 4000 mm inside the
// glass. Three irises stand on either side of that, so the stop often isn't the smallest of them.
test "moving a stop doesn't change its light, wherever it stands among other irises" (
  places: [i8; 3],
  width: u8,
  rays: u8,
  move: (i8, i8),
) {
  stop = each(0..3)
  offsets = places.map(place => 28.0 * F64(place) + if place < 0 { -400.0 } else { 400.0 })
  depths = offsets.map(offset => 4000.0 + offset).sorted()
  beam_widths = depths.map(depth => 0.1 * (depth / 4000.0 - 1.0).abs())

  // The stop spans 21% to 34% of the beam, and the others leave it room to move by a tenth.
  var surfaces: List<Surface> = [
    Surface { curvature: 3.0 / 4000.0, gap: depths[0], opening: 0.1, index: 1.5 },
  ]
  for i, depth in depths {
    share = if i == stop { pi / 15.0 + F64(width) / 2000.0 } else { 0.7 }
    gap = (depths.get(i + 1) else depth) - depth
    surfaces.push(Surface { curvature: 0.0, gap, opening: share * beam_widths[i], index: 1.5 })
  }

  design = Design { surfaces }
  step = beam_widths[stop] / 1280.0
  var errors = List.filled(4, Errors {})
  errors[1 + stop] = Errors { decenter_x: step * F64(move.0), decenter_y: step * F64(move.1) }
  beam = Beam.new(design, 300 + Int(rays), [0.0], is_aimed: false)
  nominal = TracedBeam.of(beam, Lens.new(design)).rays
  expect nominal.arrived > 0
  expect TracedBeam.of(beam, Lens.with_errors(design, errors)).rays == nominal
}

test "a fisheye sees out to 80 degrees, however wide its front opening is" {
  fisheye = samples.from_radii([
    (30.0, 2.0, each(40.0, 48.0, 56.0, 59.0), 1.6),
    (9.0, 9.0, 17.9, 1.0),
    (25.0, 1.5, 24.0, 1.6),
    (6.0, 14.0, 11.9, 1.0),
    (0.0, 1.0, 4.0, 1.0),
    (14.0, 3.0, 10.0, 1.7),
    (-9.0, 20.0, 10.0, 1.0),
  ])
  expect counts(fisheye, 10_000, [each(70.0, 75.0, 80.0)]).arrived >= 3
}

test "a face that is turned so far that only a thin crescent is lit gets its light" {
  expect_daylight(14.0 / 640.0, Errors { tilt_y: 8.515625 }, -86.21875)
}

// The filter is one flat glass or two, and is wide enough for all the light in either place.
fn expect_harmless_filter(
  camera: Design,
  glasses: Size,
  moves: [i8; 4],
  angle: FieldAngle,
  is_aimed: Bool,
) {
  depth = 3.0 * F64(2 * glasses) + camera.surfaces[0].opening / 4.0
  width = camera.surfaces[0].opening + 2.0 * depth * angle.to_radians().tan().abs()
  glass = samples.from_radii([(0.0, 2.0, width, 1.5), (0.0, 2.0, width, 1.0)]).surfaces
  design = Design { surfaces: List.filled(glasses, glass).flat_map(one => one) + camera.surfaces }

  var errors = List.filled(design.surfaces.size, Errors {})
  for i in 0..2 * glasses {
    errors[i] = Errors { gap: F64(moves[i]) / 128.0, index: F64(moves[3 - i]) / 256.0 }
  }

  beam = Beam.new(design, 256, [angle], is_aimed)
  (perfect, moved) = (Lens.new(design), Lens.with_errors(design, errors))
  (before, after) = (TracedBeam.of(beam, perfect), TracedBeam.of(beam, moved))

  // An aim is only found to a part in 100,000, so it may gain or lose a ray at an edge.
  slack = if is_aimed { 0.01 } else { 1e-9 }
  light = before.bundles[0].light()
  expect after.bundles[0].light().is_near(light, light * slack)

  blur = Image.of(perfect, before)?.best_spot()?.blur else return
  is_same_count = after.rays.arrived == before.rays.arrived
  found = Image.of(moved, after)?.best_spot()?.blur else panic("it has lost its focus")
  expect found.is_near(blur, blur * if is_same_count { slack / 100.0 } else { slack })
}

test "no gap, thickness or index of a wide, flat filter changes a lens's light or blur" (
  moves: [i8; 4],
  slant: i8,
) {
  (camera, field) = each(
    (samples.rod(), 70.0),
    (
      samples.from_radii([(0.0, 4.0, 8.0, 1.0), (-40.0, 3.0, 30.0, 1.5), (-15.0, 45.0, 28.0, 1.0)]),
      45.0,
    ),
    (samples.triplet(), 25.0),
    (samples.double_gauss(20.0), 22.0),
  )
  expect_harmless_filter(camera, each(1, 2), moves, field * F64(slant) / 128.0, each(false, true))
}
