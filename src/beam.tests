import ./samples

fn counts(design: Design, rays: RaysPerAngle, angles: FieldAngles) -> RayCounts {
  Beam.new(design, rays, angles).shine_through(Lens.new(design)).rays
}

test "each fate gets its share of the opening's area" {
  // Rays arrive out to a height of 10 / 1.5, are reflected out to 8, and are blocked out to 10.
  dome = samples.from_radii([(0.0, 10.0, 20.0, 1.5), (-10.0, 5.0, 16.0, 1.0)])
  expect counts(dome, 900, [0.0])
    == RayCounts { launched: 900, arrived: 400, blocked: 324, reflected: 176 }
}

test "the first opening blocks nothing, even of a slanted beam" {
  design = samples.from_radii([(each(12.0, 0.0, -12.0), 10.0, 10.0, 1.5)])
  expect counts(design, 200, [0.0, 40.0, -40.0]) == RayCounts { launched: 600, arrived: 600 }
}

test "a hemisphere takes a beam as wide as itself" {
  design = samples.from_radii([(each(8.0, -8.0), 10.0, 16.0, 1.5)])
  expect counts(design, 200, [0.0]) == RayCounts { launched: 200, arrived: 200 }
}

test "the counts add up for any design" (rows: [(i8, u8, u8, u8); 5], angle: FieldAngle) {
  total = counts(samples.wild(rows), 20, [0.0, angle])
  expect total.launched == 40 and total.arrived + total.blocked + total.reflected == 40
}
