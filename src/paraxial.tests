import ./design { Surface }
import ./lens { Lens, Ray }
import ./samples
import ./vector { Vector }

fn focus_of(design: Design) -> Focus { focus(design) else panic("the design is afocal") }

test "a thick lens follows the lensmaker's equation" {
  front = each(20.0, -35.0, 500.0)
  back = each(-60.0, 45.0)
  thickness = each(0.0, 8.0)
  n = each(1.4, 1.9)
  power = (n - 1.0) * (1.0 / front - 1.0 / back + (n - 1.0) * thickness / (n * front * back))

  found = focus_of(samples.from_radii([(front, thickness, 10.0, n), (back, 1.0, 10.0, 1.0)]))
  expect found.focal_length.is_near(1.0 / power, 1e-9)
  expect found.back_focus.is_near((1.0 - (n - 1.0) * thickness / (n * front)) / power, 1e-9)
}

test "the Cooke triplet has its published focal length" {
  expect focus_of(samples.triplet()).focal_length.is_near(50.0, 0.005)
}

test "a focal point inside glass is further away by the glass's index" {
  found = focus_of(samples.from_radii([(10.0, 30.0, 5.0, 1.5)]))
  expect found.focal_length.is_near(20.0, 1e-12) and found.back_focus.is_near(30.0, 1e-12)
}

test "a window and a telescope have no focal length" {
  expect focus(samples.window()) is none
  expect focus(samples.from_radii([(70.0, 240.0, 10.0, 1.5), (-10.0, 1.0, 10.0, 1.0)])) is none
}

test "the most extreme design doesn't overflow" {
  surfaces = List.filled_by(64, i => {
    is_glass = i % 2 == 0
    Surface {
      curvature: if is_glass { -2.0 } else { 2.0 },
      gap: 10_000.0,
      opening: 1.0,
      index: if is_glass { 5.0 } else { 1.0 },
    }
  })

  found = focus_of(Design { surfaces })
  expect found.focal_length < 0.0 and found.back_focus.is_finite() and found.f_number.is_finite()
}

// Images a distant point through one surface after another, by Gauss's formula.
test "any design follows Gauss's formula" (rows: [(i8, u8, u8, u8); 5]) {
  design = samples.wild(rows)
  var vergence = 0.0, shrinkage = 1.0, index = 1.0, gap = 0.0
  for surface in design.surfaces {
    narrowing = 1.0 - gap * vergence / index
    if narrowing.abs() < 1e-4 { return }  // The formula fails for an image that lies on a surface.
    shrinkage *= narrowing
    vergence = vergence / narrowing + (surface.index - index) * surface.curvature
    (index, gap) = (surface.index, surface.gap)
  }

  if focus(design) is some(found) {
    expect (found.back_focus * vergence).is_near(index, 1e-6)
    expect (found.focal_length * vergence * shrinkage).is_near(1.0, 1e-6)
  } else {
    expect (vergence * shrinkage).is_near(0.0, 1e-12)
  }
}

test "a design is afocal once its focal length is over 10^12 mm" {
  sign = each(-1.0, 1.0)
  expect focus(samples.from_radii([(sign * 0.99e12, 1.0, 10.0, 2.0)])) is not none
  expect focus(samples.from_radii([(sign * 1.01e12, 1.0, 10.0, 2.0)])) is none
}

test "known lenses have their stops and f-numbers" {
  cases = [
    (samples.singlet(), 0, 10.0),
    (samples.snug_singlet(), 0, 10.0),
    (samples.diverging(), 0, 10.0),
    (samples.double_gauss(5.4), 5, 11.053),
    (samples.double_gauss(20.0), 5, 2.984),
    (samples.double_gauss(60.0), 4, 2.248),
    (samples.fisheye(3.0), 4, 2.390),
  ]
  for (design, surface, f_number) in cases {
    found = focus_of(design)
    expect found.stop == surface and found.f_number.is_near(f_number, 0.0005)
  }
}

test "of two openings that let the same beam in, the first is the stop" {
  rows = [(0.0, 1.0, 9.0, 1.0), (0.0, 1.0, 8.0, 1.0), (50.0, 3.0, 8.0, 1.5)]
  expect focus_of(samples.from_radii(rows)).stop == 1
}

// With its openings shrunk, real rays through a design are paraxial.
test "the f-number's beam gets through, and the stop blocks a wider one" (
  rows: [(i8, u8, u8, u8); 4],
) {
  design = Design {
    surfaces: samples.wild(rows).surfaces
      .map(each => Surface { ..each, opening: each.opening / 3e3 }),
  }

  found = focus(design) else return
  radius = found.focal_length.abs() / found.f_number / 2.0
  lens = Lens.new(design)
  expect lens.trace(level_ray(0.999 * radius)) is :arrived(_)

  var only_stop = copy lens
  for i in 0..4 {
    if i != found.stop { only_stop.faces[i].opening = 10.0 }
  }

  expect only_stop.trace(level_ray(1.001 * radius)) is :blocked
}

fn level_ray(y: F64) -> Ray {
  Ray { point: Vector { x: 0.0, y, z: 0.0 }, direction: Vector { x: 0.0, y: 0.0, z: 1.0 } }
}
