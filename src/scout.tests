import ./design { Design }
import ./lens { Lens }
import ./samples

fn glints_of(design: Design, stop: Int, degrees: F64) -> List<Glint>? {
  lens = Lens.new(design)
  search(samples.approach(lens, stop, degrees))
}

test "a pinhole's light is found at any angle, and really passes" (slant: i8) {
  lens = Lens.new(samples.fisheye(each(3.0, 0.1, 0.001)))
  approach = samples.approach(lens, 4, 80.0 * F64(slant) / 128.0)
  glints = search(approach) else panic("the search gave up")
  expect not glints.is_empty()

  up_to_stop = Lens { ..lens, faces: copy approach.faces }
  expect glints.all(glint => up_to_stop.trace(approach.ray_at(glint.point)) is :arrived(_))
}

test "the smallest opening is found behind the largest" {
  design = samples.from_radii([(0.0, 1000.0, 10_000.0, 1.0), (0.0, 1.0, 0.001, 1.0)])
  expect glints_of(design, 1, each(0.0, 1.0, 70.0)) is some(glints) and not glints.is_empty()
}

test "no light is found where none passes" {
  expect glints_of(samples.double_gauss(5.4), 5, F64(each(35..90))) == []
}

test "a ring is found, or else the search gives up, however thin the ring is" {
  iris = each(1.0, 0.1, 0.01, 0.001)
  glints = glints_of(samples.ringed(iris, each(29.0, 32.0, 34.0, 34.6)), 2, 0.0) else return

  // In each of these, the ring is at least 1 mm from the axis, and the beam's radius is 15.
  expect glints.any(glint => glint.point.x.hypot(glint.point.y) > 1.0 / 15.0)
}
