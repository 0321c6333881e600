import ./beam { FieldAngle }
import ./samples

test "each fate gets its share of the opening's area" {
  design = samples.reflecting()
  beam = Beam.new(design, 900, [0.0], is_aimed: false)
  expect TracedBeam.of(beam, Lens.new(design)).rays
    == RayCounts { launched: 900, arrived: 400, blocked: 324, reflected: 176 }
}

test "the counts add up for any design" (rows: [(i8, u8, u8, u8); 5], angle: FieldAngle) {
  design = samples.wild(rows)
  beam = Beam.new(design, 20, [0.0, angle], each(false, true))
  total = TracedBeam.of(beam, Lens.new(design)).rays
  expect total.launched == 40 and total.arrived + total.blocked + total.reflected == 40
}
