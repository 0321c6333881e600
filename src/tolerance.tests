const loose = Tolerances { curvature: 0.001, gap: 0.1, index: 0.01, decenter: 0.05, tilt: 0.2 }

fn Errors.shares(self) -> List<F64> {
  [
    @curvature / 0.001,
    @gap / 0.1,
    @index / 0.01,
    @decenter_x / 0.05,
    @decenter_y / 0.05,
    @tilt_x / 0.2,
    @tilt_y / 0.2,
  ]
}

test "each error is spread evenly over its tolerance, and is independent of the next" {
  trials = List.filled_by(2000, trial => draw([loose], 7, trial)[0].shares())
  for flaw in 0..7 {
    expect trials.all(shares => shares[flaw].abs() <= 1.0)
    expect (trials.sum(shares => shares[flaw]) / 2000.0).is_near(0.0, 0.05)
    expect (trials.sum(shares => shares[flaw].powi(2)) / 2000.0).is_near(1.0 / 3.0, 0.03)
    expect (trials.sum(shares => shares[flaw] * shares[(flaw + 1) % 7]) / 2000.0).is_near(0.0, 0.03)
  }
}

test "surfaces, trials and seeds all get different errors" {
  drawn = draw([loose, loose], 1, 0)
  expect drawn[0] != drawn[1]
  expect drawn != draw([loose, loose], 1, 1) and drawn != draw([loose, loose], 2, 0)
  expect draw([loose], 1, 1) != draw([loose], 2, 0)
}

test "tightening one tolerance leaves the other errors alone" (seed: Int, trial: u32) {
  before = draw([loose, loose], seed, trial)
  after = draw([Tolerances { ..loose, gap: 0.0 }, loose], seed, trial)
  expect after == [Errors { ..before[0], gap: 0.0 }, before[1]]
}

test "every bit of a seed, and of a trial's number, changes the errors" {
  first = draw([loose], 0, 0)
  expect draw([loose], Int.min_value(), 0) != first
  for bit in 0..63 { expect draw([loose], 1 << bit, 0) != first }
  for bit in 0..24 { expect draw([loose], 0, 1 << bit) != first }
}
