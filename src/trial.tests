import ./samples

// Returns the verdicts on 100 lenses, which get as few unaimed rays as a study can have.
fn verdicts(
  design: Design,
  each_surface: Tolerances,
  max_blur: BlurLimit,
  min_light_percent: Percent = 90,
) -> List<Verdict> {
  plan = samples.plan(
    design,
    [each_surface],
    rays: 40,
    is_aimed: false,
    max_blur: max_blur,
    min_light_percent: min_light_percent,
  )
  List.filled_by(100, number => plan.run_trial(number).verdict)
}

// Returns the blur of a design in the rays that `verdicts` uses.
fn blur_of(design: Design) -> F64 {
  samples.plan(design, [Tolerances {}], rays: 40, is_aimed: false).nominal_blur
}

test "a design with no focus has no plan" {
  design = each(samples.window(), samples.diverging())
  expect samples.plan(
    design,
    [Tolerances {}],
    rays: 40,
    is_aimed: false,
    max_blur: 1e9,
  ) fails :no_focus
}

test "with no errors, a lens passes if the design's own blur is within the limit" {
  design = samples.singlet()
  blur = blur_of(design)
  expect verdicts(design, Tolerances {}, max_blur: blur).all(verdict => verdict is :passed)
  expect verdicts(design, Tolerances {}, max_blur: blur * 0.999)
    .all(verdict => verdict is :too_blurred)
}

test "a lens whose focus has only moved is refocused, and passes" {
  // This moves the focus by up to 5 mm, which would blur a fixed sensor by 0.17 mm.
  found = verdicts(samples.singlet(), Tolerances { curvature: 0.0005 }, max_blur: 0.004)
  expect found.all(verdict => verdict is :passed)
}

test "the share that pass is the share of errors that are small enough" {
  // A single surface blurs more as it curves more. This limit is the blur with half the tolerance
  // added, so three quarters of the errors are within it.
  halfway = samples.rod(1.0 / 0.022)
  limit = blur_of(halfway)
  tolerances = Tolerances { curvature: 0.004 }
  found = verdicts(samples.rod(), tolerances, max_blur: limit)
  for number, verdict in found {
    expect (verdict is :passed) == (tolerance.draw([tolerances], 1, number)[0].curvature < 0.002)
  }
}

test "a lens that loses its light doesn't pass, however sharp it is" {
  sloppy = Tolerances { decenter: 6.0 }
  expect verdicts(samples.snug_singlet(), sloppy, max_blur: 1.0)
      .count(verdict => verdict is :too_dark)
    > 90

  in_any_light = verdicts(samples.snug_singlet(), sloppy, max_blur: 1.0, min_light_percent: 0)
  expect in_any_light.count(verdict => verdict is :passed) > 50
}

test "a lens that comes out diverging doesn't pass, whatever blur is allowed" {
  weak = samples.rod(1000.0)
  tolerances = Tolerances { curvature: 0.01 }
  for number, verdict in verdicts(weak, tolerances, max_blur: 1e9) {
    is_converging = tolerance.draw([tolerances], 1, number)[0].curvature > -0.001
    expect verdict == if is_converging { :passed } else { :too_blurred }
  }
}

test "a lens that has only moved sideways is as bright and as blurred as its design" {
  design = samples.rod()
  blur = blur_of(design)
  moved = Tolerances { decenter: each(0.5, 1.0) }
  expect verdicts(design, moved, max_blur: blur * 0.95).count(verdict => verdict is :passed) == 0
  expect verdicts(design, moved, max_blur: blur * 1.05).count(verdict => verdict is :passed) == 100
}

test "an imagined lens may pass with fewer arrivals than its design needs" {
  plan =
    samples.plan(samples.snug_singlet(), [Tolerances { decenter: 0.4 }], rays: 40, is_aimed: false)
  trials = List.filled_by(100, number => plan.run_trial(number))
  expect trials.any(one => one.verdict is :passed and one.rays.arrived < 40)
}

test "a seed imagines the same lenses, with or without aim" (number: u16) {
  sloppy = Tolerances { curvature: 0.001, gap: 1.0, index: 0.1, decenter: 1.0, tilt: 1.0 }
  design = samples.narrowing()
  tolerances = samples.only_at(design, 0, sloppy)
  expect samples.plan(design, tolerances, rays: 40, is_aimed: true).imagine(number)
    == samples.plan(design, tolerances, rays: 1000, is_aimed: false).imagine(number)
}
