import ./design { Surface }
import ./samples

fn focus_of(design: Design) -> Focus { focus(design) else panic("the design is afocal") }

test "a thick lens follows the lensmaker's equation" {
  front = each(20.0, -35.0, 500.0)
  back = each(-60.0, 45.0)
  thickness = each(0.0, 8.0)
  n = each(1.4, 1.9)
  power = (n - 1.0) * (1.0 / front - 1.0 / back + (n - 1.0) * thickness / (n * front * back))

  found = focus_of(samples.from_radii([(front, thickness, 10.0, n), (back, 1.0, 10.0, 1.0)]))
  expect found.focal_length.is_near(1.0 / power, 1e-9)
  expect found.back_focus.is_near((1.0 - (n - 1.0) * thickness / (n * front)) / power, 1e-9)
}

test "the Cooke triplet has its published focal length" {
  expect focus_of(samples.triplet()).focal_length.is_near(50.0, 0.005)
}

test "a focal point inside glass is further away by the glass's index" {
  found = focus_of(samples.from_radii([(10.0, 30.0, 5.0, 1.5)]))
  expect found.focal_length.is_near(20.0, 1e-12) and found.back_focus.is_near(30.0, 1e-12)
}

test "a window and a telescope have no focal length" {
  expect focus(samples.window()) is none
  expect focus(samples.from_radii([(70.0, 240.0, 10.0, 1.5), (-10.0, 1.0, 10.0, 1.0)])) is none
}

test "the most extreme design doesn't overflow" {
  surfaces = List.filled_by(64, i => {
    is_glass = i % 2 == 0
    Surface {
      curvature: if is_glass { -2.0 } else { 2.0 },
      gap: 10_000.0,
      opening: 1.0,
      index: if is_glass { 5.0 } else { 1.0 },
    }
  })

  found = focus_of(Design { surfaces })
  expect found.focal_length < 0.0 and found.back_focus.is_finite()
}

// Images a distant point through one surface after another, by Gauss's formula.
test "any design follows Gauss's formula" (rows: [(i8, u8, u8, u8); 5]) {
  design = samples.wild(rows)
  var vergence = 0.0, shrinkage = 1.0, index = 1.0, gap = 0.0
  for surface in design.surfaces {
    narrowing = 1.0 - gap * vergence / index
    if narrowing.abs() < 1e-4 { return }  // The formula fails for an image that lies on a surface.
    shrinkage *= narrowing
    vergence = vergence / narrowing + (surface.index - index) * surface.curvature
    (index, gap) = (surface.index, surface.gap)
  }

  if focus(design) is some(found) {
    expect (found.back_focus * vergence).is_near(index, 1e-6)
    expect (found.focal_length * vergence * shrinkage).is_near(1.0, 1e-6)
  } else {
    expect (vergence * shrinkage).is_near(0.0, 1e-12)
  }
}

test "a design is afocal once its focal length is over 10^12 mm" {
  sign = each(-1.0, 1.0)
  expect focus(samples.from_radii([(sign * 0.99e12, 1.0, 10.0, 2.0)])) is not none
  expect focus(samples.from_radii([(sign * 1.01e12, 1.0, 10.0, 2.0)])) is none
}
