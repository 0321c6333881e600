import math { pi }
import ./beam { FieldAngle, FieldAngles, RaysPerAngle }
import ./samples

fn measured(design: Design, angles: FieldAngles = [0.0]) -> Measurement {
  measure(design, Beam.new(design, 500, angles, is_aimed: false))
}

fn best(design: Design, angles: FieldAngles = [0.0]) -> Spot {
  measured(design, angles).at_best_focus else panic("there is no focus")
}

fn with_sensor_at(design: Design, distance: F64) -> Design {
  var surfaces = design.surfaces
  surfaces[surfaces.size - 1].gap = distance
  Design { surfaces }
}

fn blur_at(design: Design, distance: F64, angles: FieldAngles) -> F64 {
  measured(with_sensor_at(design, distance), angles).at_sensor?.blur else panic("it's too dark")
}

test "a window leaves the beam as wide as it was" {
  // The points of a disc are a radius over root two from its center, by root mean square.
  expect blur_at(samples.window(), 50.0, [0.0, 5.0]).is_near(5.0 / F64(2).sqrt(), 1e-4)
}

test "a singlet has the spherical aberration of third-order theory" {
  // A thin plano-convex lens of index 1.5 focuses its rim's rays short by 7/6 * h^2 / f. The best
  // focus is two thirds of the way there, where the blur is a sixth of the rim's miss.
  thin = samples.from_radii([(50.0, 0.05, 4.0, 1.5), (0.0, 1.0, 5.0, 1.0)])
  shortfall = 7.0 / 6.0 * 2.0 * 2.0 / 100.0
  spot = best(thin)
  expect spot.distance.is_near(100.0 - 0.05 / 1.5 - shortfall * 2.0 / 3.0, shortfall / 100.0)
  expect (spot.blur / (shortfall * 2.0 / 100.0 / 6.0)).is_near(1.0, 0.01)
}

test "moving the sensor from the best focus adds blur" {
  angles: FieldAngles = [0.0, 14.0, 20.0]
  spot = best(samples.triplet(), angles)
  expect blur_at(samples.triplet(), spot.distance, angles) == spot.blur
  expect blur_at(samples.triplet(), spot.distance + each(-1.0, -1e-4, 1e-4, 1.0), angles)
    > spot.blur
}

test "each angle's blur is measured from its own spot, on the sensor that they share" {
  spot = best(samples.triplet(), [0.0, 14.0])
  expect spot.blur_by_angle[0] == blur_at(samples.triplet(), spot.distance, [0.0])
  expect spot.blur_by_angle[1] == blur_at(samples.triplet(), spot.distance, [14.0])
}

test "rays that don't converge have no best focus" {
  found = measured(each(samples.window(), samples.diverging()), [each(0.0, 7.0)])
  expect found.at_sensor is not none and found.at_best_focus is none
}

test "there is no blur if one angle is dark" {
  found = measured(samples.triplet(), [0.0, 70.0])
  expect found.arrived_by_angle[0] > 100 and found.arrived_by_angle[1] == 0
  expect found.at_sensor is none and found.at_best_focus is none
  expect found.light_by_angle[0] > 50.0 and found.light_by_angle[1] == 0.0
}

test "any design's spots are finite" (rows: [(i8, u8, u8, u8); 3], angle: beam.FieldAngle) {
  design = samples.wild(rows)
  found = measure(design, Beam.new(design, 30, [angle], each(false, true)))
  at_sensor = found.at_sensor else return
  expect at_sensor.blur.is_finite()
  at_best = found.at_best_focus else return
  expect at_best.distance.is_finite() and at_best.blur <= at_sensor.blur + 1e-12
}

// A slow blur, which shares no formula with the code and never finds a center. The squared
// distances of n points from their center add up to those between every ordered pair of them, over
// 2n.
fn blur_by_pairs(bundles: [Bundle], z: F64) -> F64 {
  var squares = 0.0, rays = 0
  for bundle in bundles {
    hits = bundle.arrivals.map(ray => {
      ray.point.plus(ray.direction.times((z - ray.point.z) / ray.direction.z))
    })

    squares += hits.sum(a => hits.sum(b => a.minus(b).dot(a.minus(b)))) / F64(2 * hits.size)
    rays += hits.size
  }

  (squares / F64(rays)).sqrt()
}

// The back opening cuts off more of the slanted beam, so the two angles have different weights.
test "no sensor is sharper than the best focus" (front: u8, back: i8, tilt: i8, shift: i8) {
  design = samples.from_radii([
    (15.0 + F64(front) / 8.0, 6.0, 10.0, 1.6),
    (if back == 0 { 0.0 } else { 12_800.0 / F64(back) }, 40.0, 9.0, 1.0),
  ])
  beam = Beam.new(design, 16, [0.0, F64(tilt) / 6.0], is_aimed: false)
  bundles = TracedBeam.of(beam, Lens.new(design)).bundles
  spot = measure(design, beam).at_best_focus else panic("there is no focus")

  z = 6.0 + spot.distance
  expect spot.blur.is_near(blur_by_pairs(bundles, z), 1e-12)
  for i, blur in spot.blur_by_angle {
    expect blur.is_near(blur_by_pairs(bundles[i..i + 1], z), 1e-12)
  }

  for move in [-1e-4, 1e-4, F64(shift) / 10.0] {
    expect blur_by_pairs(bundles, z + move) >= spot.blur - 1e-12
  }
}

test "it takes three arrivals to measure a blur" {
  // An iris lets through this many of the ten rays.
  arrivals = each(2, 3)
  iris = 10.0 * (F64(arrivals) / 10.0).sqrt()
  design =
    samples.from_radii([(0.0, 1.0, 10.0, 1.0), (0.0, 1.0, iris, 1.0), (50.0, 150.0, 10.0, 1.5)])
  found = measure(design, Beam.new(design, 10, [0.0], is_aimed: false))
  expect found.arrived_by_angle == [arrivals]
  expect (found.at_sensor is not none) == (arrivals == 3)
  expect (found.at_best_focus is not none) == (arrivals == 3)
}

test "a singlet takes the light of its opening, as it looks from each angle" {
  design = samples.singlet()
  light = measure(design, Beam.new(design, 256, [0.0, 5.0], each(false, true))).light_by_angle
  expect light[0].is_near(78.54, 0.005) and light[1].is_near(78.24, 0.005)
}

test "a dome's light is the area of its silhouette, though the beam is wider" {
  // That's half of a circle, and half of the ellipse that its rim looks like.
  dome = samples.from_radii([(5.0, 1.0, 10.0, 1.0)])
  angle: FieldAngle = each(0.0, 20.0, 60.0, 89.0)
  light = measure(dome, Beam.new(dome, 10_000, [angle], each(false, true))).light_by_angle[0]
  expect light.is_near(25.0 * pi * (1.0 + angle.to_radians().cos()) / 2.0, 0.2)
}

fn aimed(design: Design, angles: FieldAngles, rays: RaysPerAngle = 256) -> Measurement {
  measure(design, Beam.new(design, rays, angles, is_aimed: true))
}

fn sensor(found: Measurement) -> Spot { found.at_sensor else panic("it's too dark") }

fn expect_within(percent: F64, found: [F64], wanted: [F64]) {
  expect found.size == wanted.size
  for i, value in wanted { expect found[i].is_near(value, value * percent / 100.0) }
}

// The expected numbers were worked out separately, from fine grids of rays.
test "an aimed beam measures a double Gauss at f/11" {
  found = aimed(samples.double_gauss(5.4), [0.0, 10.0, 14.0])
  expect found.rays.launched == 768 and found.arrived_by_angle.all(arrived => arrived >= 205)
  expect_within(2.0, found.light_by_angle, [63.7, 62.0, 60.4])
  expect_within(2.0, sensor(found).blur_by_angle, [0.00518, 0.00163, 0.00361])
  expect_within(2.0, [found.at_best_focus?.blur else panic("there is no focus")], [0.00363])
}

// The expected numbers were worked out separately, from fine grids of rays.
test "an aimed beam measures corners that other openings cut off" {
  design = samples.double_gauss(20.0)
  found = aimed(design, [0.0, 20.0], 10_000)
  expect_within(2.0, found.light_by_angle + [sensor(found).blur], [881.0, 407.0, 0.0281])
  expect_within(10.0, aimed(design, [24.0], 10_000).light_by_angle, [19.7])

  dark = aimed(design, [26.0], 10_000)
  expect dark.light_by_angle == [0.0] and dark.at_sensor is none and dark.at_best_focus is none
}

// The expected numbers were worked out separately, from fine grids of rays.
test "an aimed beam measures a fisheye, and weighs each angle as the wide beam would" {
  angles: FieldAngles = [0.0, 40.0, 80.0]
  found = aimed(samples.fisheye(3.0), angles)
  expect found.arrived_by_angle.all(arrived => arrived >= 205)
  expect_within(2.0, found.light_by_angle, [0.862, 0.890, 0.993])
  expect_within(2.0, sensor(found).blur_by_angle, [0.872, 0.940, 1.133])

  // With equal weights, this would be 0.988.
  expect_within(0.5, [sensor(aimed(samples.fisheye(3.0), angles, 10_000)).blur], [1.019])
}

// The expected numbers were worked out separately, from fine grids of rays.
test "a ring of light around the central patch is measured, with or without aim" {
  design = samples.ringed(1.0, 29.0)
  found = measure(design, Beam.new(design, 10_000, [0.0], each(false, true)))
  expect_within(2.0, found.light_by_angle + [sensor(found).blur], [244.8, 1.859])
}

test "most aimed rays arrive, however small the stop or steep the angle" (slant: i8, size: u8) {
  iris = 0.001 * F64(3000).pow(F64(size) / 255.0)
  (design, field) = each((samples.fisheye(iris), 89.0), (samples.double_gauss(iris), 18.0))
  expect aimed(design, [field * F64(slant) / 128.0]).rays.arrived >= 250
}

// Measures with a square grid of 49,000 rays across the whole first surface.
fn expect_as_wide_beam(design: Design, angles: FieldAngles) {
  wanted = measure(design, Beam {
    ..Beam.new(design, 3, angles, is_aimed: false),
    points: samples.grid(250),
  })

  found = aimed(design, angles, 3000)
  expect_within(2.0, found.light_by_angle, wanted.light_by_angle)
  expect_within(2.0, sensor(found).blur_by_angle, sensor(wanted).blur_by_angle)
  expect_within(2.0, [sensor(found).blur], [sensor(wanted).blur])
}

test "aiming measures what a far finer wide beam does" {
  expect_as_wide_beam(samples.double_gauss(each(8.0, 20.0, 60.0)), [0.0, each(-19.0, 7.0, 16.0)])
}

test "an angle that uses the wide beam keeps its weight beside one that is aimed" {
  // A level light fills the dome's whole beam, and a steep one two thirds of it.
  dome = samples.dome()
  angles: FieldAngles = [0.0, 70.0]
  beam = Beam.new(dome, 3, angles, is_aimed: true)
  bundles = TracedBeam.of(beam, Lens.new(dome)).bundles
  expect bundles[0].coverage == 1.0 and bundles[1].coverage < 0.7
  expect_as_wide_beam(dome, angles)
}
