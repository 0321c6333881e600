import ./beam { FieldAngle }
import ./lens { Lens }
import ./samples
import ./tolerance { Tolerances }

test "a ray has no excess exactly when it gets through" (
  rows: [(i8, u8, u8, u8); 3],
  angle: FieldAngle,
  seed: Int,
) {
  errors = tolerance.draw(List.filled(3, Tolerances { decenter: 1.0, tilt: 5.0 }), seed, 0)
  lens = Lens.with_errors(samples.wild(rows), errors)
  approach = samples.approach(lens, 2, angle)
  for point in samples.grid(20) {
    expect (approach.excess(point) < 0.0) == (lens.trace(approach.ray_at(point)) is :arrived(_))
  }
}

test "light that a concave face's rim would shade doesn't pass" {
  lens = Lens.new(samples.from_radii([(-5.0, 1.0, 9.0, 1.0)]))
  approach = samples.approach(lens, 0, 70.0)
  shaded = Point { x: 0.0, y: -1.2 }
  expect lens.trace(approach.ray_at(shaded)) is :arrived(_) and approach.excess(shaded) > 0.0
}
