import ./beam { FieldAngles }
import ./samples

fn measured(design: Design, angles: FieldAngles = [0.0]) -> Measurement {
  measure(design, Beam.new(design, 500, angles))
}

fn best(design: Design, angles: FieldAngles = [0.0]) -> Spot {
  measured(design, angles).at_best_focus else panic("there is no focus")
}

fn with_sensor_at(design: Design, distance: F64) -> Design {
  var surfaces = design.surfaces
  surfaces[surfaces.size - 1].gap = distance
  Design { surfaces }
}

fn blur_at(design: Design, distance: F64, angles: FieldAngles) -> F64 {
  measured(with_sensor_at(design, distance), angles).at_sensor?.blur else panic("it's too dark")
}

test "a window leaves the beam as wide as it was" {
  // The points of a disc are a radius over root two from its center, by root mean square.
  expect blur_at(samples.window(), 50.0, [0.0, 5.0]).is_near(5.0 / F64(2).sqrt(), 1e-4)
}

test "a singlet has the spherical aberration of third-order theory" {
  // A thin plano-convex lens of index 1.5 focuses its rim's rays short by 7/6 * h^2 / f. The best
  // focus is two thirds of the way there, where the blur is a sixth of the rim's miss.
  thin = samples.from_radii([(50.0, 0.05, 4.0, 1.5), (0.0, 1.0, 5.0, 1.0)])
  shortfall = 7.0 / 6.0 * 2.0 * 2.0 / 100.0
  spot = best(thin)
  expect spot.distance.is_near(100.0 - 0.05 / 1.5 - shortfall * 2.0 / 3.0, shortfall / 100.0)
  expect (spot.blur / (shortfall * 2.0 / 100.0 / 6.0)).is_near(1.0, 0.01)
}

test "moving the sensor from the best focus adds blur" {
  angles: FieldAngles = [0.0, 14.0, 20.0]
  spot = best(samples.triplet(), angles)
  expect blur_at(samples.triplet(), spot.distance, angles) == spot.blur
  expect blur_at(samples.triplet(), spot.distance + each(-1.0, -1e-4, 1e-4, 1.0), angles)
    > spot.blur
}

test "each angle's blur is measured from its own spot, on the sensor that they share" {
  spot = best(samples.triplet(), [0.0, 14.0])
  expect spot.blur_by_angle[0] == blur_at(samples.triplet(), spot.distance, [0.0])
  expect spot.blur_by_angle[1] == blur_at(samples.triplet(), spot.distance, [14.0])
}

test "rays that don't converge have no best focus" {
  found = measured(each(samples.window(), samples.diverging()), [each(0.0, 7.0)])
  expect found.at_sensor is not none and found.at_best_focus is none
}

test "there is no blur if one angle is dark" {
  found = measured(samples.triplet(), [0.0, 70.0])
  expect found.arrived_by_angle[0] > 100 and found.arrived_by_angle[1] == 0
  expect found.at_sensor is none and found.at_best_focus is none
}

test "any design's spots are finite" (rows: [(i8, u8, u8, u8); 3], angle: beam.FieldAngle) {
  design = samples.wild(rows)
  found = measure(design, Beam.new(design, 30, [angle]))
  at_sensor = found.at_sensor else return
  expect at_sensor.blur.is_finite()
  at_best = found.at_best_focus else return
  expect at_best.distance.is_finite() and at_best.blur <= at_sensor.blur + 1e-12
}
