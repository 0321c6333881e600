import math { pi }
import ./design { Design }
import ./lens { Lens }
import ./samples
import ./tolerance { Errors, Tolerances }

fn fan_of(design: Design, stop: Int, degrees: F64) -> Fan? {
  lens = Lens.new(design)
  find(samples.approach(lens, stop, degrees))
}

test "the fan behind a plain iris is its shadow, wherever it stands" (move: (i8, i8), slant: i8) {
  iris = each(4.0, 0.001)
  design = samples.from_radii([(0.0, 1.0, 20.0, 1.0), (0.0, 1.0, iris, 1.0)])
  (x, y, degrees) = (F64(move.0) / 50.0, F64(move.1) / 50.0, F64(slant) / 2.0)
  lens = Lens.with_errors(design, [Errors {}, Errors { decenter_x: x, decenter_y: y }])
  fan = find(samples.approach(lens, 1, degrees)) else panic("it wasn't aimed")
  expect 1.0 <= fan.coverage() / (iris / 20.0).powi(2) <= 1.001

  wanted = Point { x, y: y - degrees.to_radians().tan() }.times(0.1)
  expect fan.center.x.is_near(wanted.x, iris * 1e-5) and fan.center.y.is_near(wanted.y, iris * 1e-5)
}

test "light that misses the stop's center is covered out to its pointed ends" {
  // Two circles of radius 1 overlap by this much.
  overlap = each(0.7, 0.1, 0.001)
  design = samples.from_radii([(0.0, 1.0, 2.0, 1.0), (0.0, 1.0, 2.0, 1.0)])
  (turn, apart) = (each(0.0, 0.5, pi / 2.0), 2.0 - overlap)
  moved = Errors { decenter_x: apart * turn.cos(), decenter_y: apart * turn.sin() }
  lens = Lens.with_errors(design, [Errors {}, moved])
  fan = find(samples.approach(lens, 1, 0.0)) else panic("it wasn't aimed")

  area = 2.0 * (apart / 2.0).acos() - apart / 2.0 * (4.0 - apart * apart).sqrt()
  expect 1.0 <= fan.coverage() * pi / area <= 1.002
}

test "there is no fan where no light passes, or where it all does" {
  expect fan_of(samples.double_gauss(5.4), 5, 50.0) is none
  expect fan_of(samples.singlet(), 0, each(0.0, 30.0)) is none
}

test "no fan covers a patch and leaves out the ring around it" {
  design = samples.ringed(each(1.0, 0.1, 0.01, 0.001), each(29.0, 32.0, 34.0, 34.6))
  fan = fan_of(design, 2, 0.0) else return

  // In each of these, the ring is at least 1 mm from the axis, and the beam's radius is 15.
  expect fan.coverage() > 1.0 / 225.0
}

// The grid is six times as fine as the first scouts'.
test "a fan covers all the light that a fine grid finds, in any lens" (
  rows: [(i8, u8, u8, u8); 3],
  iris: u8,
  slant: i8,
  seed: Int,
) {
  stop = samples.from_radii([(0.0, 1.0, 0.3 + F64(iris) / 30.0, 1.0)])
  design = Design { surfaces: samples.wild(rows).surfaces + stop.surfaces }
  errors = tolerance.draw(List.filled(4, Tolerances { decenter: 0.5, tilt: 2.0 }), seed, 0)
  lens = Lens.with_errors(design, errors)
  approach = samples.approach(lens, 3, F64(slant) * F64(slant).abs() / 185.0)
  with_tips = (find(approach) else return).scaled(reach_of_tips)
  for point in samples.grid(100) {
    if lens.trace(approach.ray_at(point)) is :arrived(_) { expect with_tips.has(point) }
  }
}

test "an iris whose edge is at a round share of the beam can be aimed at" {
  design = samples.from_radii([(0.0, 1.0, 20.0, 1.0), (0.0, 1.0, each(2.5, 4.0, 5.0, 10.0), 1.0)])
  lens = Lens.with_errors(design, [Errors {}, Errors { decenter_x: each(0.0, 0.5, 1.25, 2.0) }])
  expect find(samples.approach(lens, 1, 0.0)) is not none
}

test "a camera lens can be aimed at, however it's made" (slant: i8, iris: u8, seed: Int) {
  expect_aimed(samples.double_gauss(0.001 + F64(iris) / 12.0), 5, F64(slant) / 6.0, seed)
  expect_aimed(samples.fisheye(0.001 + F64(iris) / 50.0), 4, 89.0 * F64(slant) / 128.0, seed)
}

test "the rim of the beam isn't taken for the edge of the light" {
  for seed in 0..300 { expect_aimed(samples.double_gauss(19.8), 5, 14.2, seed) }
}

fn expect_aimed(design: Design, stop: Int, degrees: F64, seed: Int) {
  sloppy = Tolerances { curvature: 0.0003, gap: 0.1, decenter: 0.1, tilt: 0.3 }
  errors = tolerance.draw(List.filled(design.surfaces.size, sloppy), seed, 0)
  lens = Lens.with_errors(design, errors)
  approach = samples.approach(lens, stop, degrees)
  fan = find(approach) else panic("it wasn't aimed")
  expect fan.spread(256).count(point => approach.excess(point) < 0.0) >= 250
}
