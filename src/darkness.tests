import ./beam { Beam, RaysPerAngle }
import ./design { Design }
import ./lens { Lens }
import ./samples
import ./tolerance { Errors, Tolerances }
import ./tracing { RayCounts }
import ./trial { Goal, Plan }

// Judges a perfect lens as if only so many of its rays had arrived at one angle.
fn is_dark_with(plan: Plan, angle: Int, arrived: Int) -> Bool {
  (lens, launched) = (Lens.new(plan.design), plan.beam.points.size)
  var traced = TracedBeam.of(plan.beam, lens)
  traced.bundles[angle].arrivals.truncate(arrived)
  traced.bundles[angle].rays = RayCounts { launched, arrived, blocked: launched - arrived }
  plan.inspect(lens, traced) is :dark
}

test "a lens is too dark if any one angle is, and just enough light will do" {
  plan = samples.plan(samples.rod(), [Tolerances {}], rays: 40, is_aimed: false, angles: [0.0, 2.0])
  (angle, arrived) = (each(0, 1), each(35, 36))
  expect is_dark_with(plan, angle, arrived) == (arrived == 35)
}

test "rounding doesn't fail a lens that has just the light that was asked for" {
  (percent, degrees) = (each(3..100), each(0.0, 7.0))
  plan = samples.plan(
    samples.rod(),
    [Tolerances {}],
    rays: 100,
    is_aimed: false,
    angles: [degrees],
    min_light_percent: percent,
  )
  expect not is_dark_with(plan, 0, percent)
}

test "asking for all the light lets a lens lose half a percent, and 99 means 99" {
  (min_light_percent, enough) = each((100, 995), (99, 990))
  plan = samples.plan(
    samples.rod(),
    [Tolerances {}],
    rays: 1000,
    is_aimed: each(false, true),
    min_light_percent: min_light_percent,
  )
  arrived = each(enough - 1, enough)
  expect is_dark_with(plan, 0, arrived) == (arrived < enough)
}

test "an iris that is a little off center doesn't make a lens too dark" {
  design = samples.stopped_down(2.4)
  tolerances = samples.only_at(design, 4, Tolerances { decenter: 0.05 })
  plan = samples.plan(
    design,
    tolerances,
    rays: 1550,
    is_aimed: false,
    angles: [0.0, 14.0, 20.0],
    min_light_percent: 100,  // Not one ray may be lost.
  )
  expect List
      .filled_by(100, number => plan.run_trial(number))
      .count(one => one.verdict is :too_dark)
    == 0
}

fn narrowing_plan(
  front: Tolerances,
  min_light_percent: Percent,
  rays: RaysPerAngle,
  is_aimed: Bool,
) -> Plan {
  design = samples.narrowing()
  tolerances = samples.only_at(design, 0, front)
  samples.plan(design, tolerances, rays, is_aimed, min_light_percent: min_light_percent)
}

test "a lens whose errors narrow its beam is too dark, though every aimed ray arrives" {
  plan = narrowing_plan(Tolerances { curvature: 0.001 }, 90, 256, is_aimed: true)
  expect plan.nominal_light[0].is_near(19.7, 0.1)
  for number in 0..200 {
    // The beam that fits the iris is this share of the design's, paraxially.
    error = tolerance.draw(plan.tolerances, 1, number)[0].curvature
    kept = (0.2 / (0.2 - 40.0 * error)).powi(2)
    trial = plan.run_trial(number)
    expect trial.rays == RayCounts { launched: 256, arrived: 256 }
    if not kept.is_near(0.9, 0.002) {
      expect trial.verdict == if kept < 0.9 { :too_dark } else { :passed }
    }
  }
}

test "a perfect lens keeps all of its aimed light" {
  expect narrowing_plan(Tolerances {}, 100, 256, is_aimed: true).run_trial(each(0..5)).verdict
    == :passed
}

test "an aimed lens with under three arrivals is too dark, even if no light is asked for" {
  plan = narrowing_plan(Tolerances {}, 0, 40, is_aimed: true)
  arrived = each(2, 3)
  expect is_dark_with(plan, 0, arrived) == (arrived == 2)
}

// Some errors bend this lens's light into a shape that can't be aimed at, and then under ten rays
// of the wide beam arrive.
test "a lens that can't be aimed at doesn't pass by the luck of a few rays" {
  design = samples.from_radii([
    (0.0, 2.7, 21.9, 1.487),
    (-30.6, 12.26, 29.7, 1.0),
    (-30.3, 6.5, 2.08, 1.784),
  ])
  sloppy = Tolerances { curvature: 0.003, gap: 0.5, decenter: 0.2, tilt: 1.0 }
  plan = samples.plan(design, [sloppy], rays: 256, is_aimed: true, angles: [19.9], max_blur: 1e9)
  fine = Beam { ..plan.beam, points: samples.grid(250), is_aimed: false }
  whole = TracedBeam.of(fine, Lens.new(design)).bundles[0].light()

  var unaimed = 0
  for number in 0..60 {
    trial = plan.run_trial(number)
    if trial.rays.arrived < 20 { unaimed += 1 }
    if trial.verdict is :passed {
      expect TracedBeam.of(fine, plan.imagine(number)).bundles[0].light() >= 0.89 * whole
    }
  }

  expect unaimed >= 5
}

test "a few rays of the wide beam will do, if they show plenty of light" {
  // The design's light is that of 2.5 of these rays. 8 count as 2.3, and 7 as 1.7.
  (percent, arrived) = (each(0, 90), each(3, 7, 8))
  plan = narrowing_plan(Tolerances {}, percent, 40, is_aimed: true)
  lens = Lens.new(plan.design)
  var arrivals = TracedBeam.of(plan.beam, lens).bundles[0].arrivals
  arrivals.truncate(arrived)

  rays = RayCounts { launched: 40, arrived, blocked: 40 - arrived }
  wide = Bundle { rays, arrivals, area: 16.0 * plan.nominal_light[0], coverage: 1.0 }
  expect (plan.inspect(lens, TracedBeam { rays, bundles: [wide] }) is :dark)
    == (percent == 90 and arrived < 8)
}

// Each of these faces sends on all the light that falls on it, and geometry says how much that is.
fn expect_judged_by_area(design: Design, errors: Errors, degrees: F64, kept: F64, is_aimed: Bool) {
  beam = Beam.new(design, 2000, [degrees], is_aimed)
  lens = Lens.with_errors(design, [errors])
  traced = TracedBeam.of(beam, lens)
  for min_light_percent in [60, 80, 90, 97] {
    plan = Plan.of(design, beam, [Tolerances {}], 1, Goal { max_blur: 1e9, min_light_percent })
    wanted = F64(min_light_percent) / 100.0
    if not kept.is_near(wanted, 0.01) {
      expect (plan.inspect(lens, traced) is :dark) == (kept < wanted)
    }
  }
}

test "a tilted lens is too dark when it faces too little of the light" (tilt: i8, slant: i8) {
  (tilt_y, degrees) = (10.0 * F64(tilt) / 128.0, 70.0 * F64(slant) / 128.0)
  kept = (degrees - tilt_y).to_radians().cos() / degrees.to_radians().cos()
  design = samples.rod()
  expect_judged_by_area(design, Errors { tilt_y }, degrees, kept, each(false, true))
}

test "a dome is too dark when its silhouette has shrunk, however its beam has" (
  bend: u8,
  slant: i8,
) {
  // The error makes it a smaller hemisphere, whose silhouette keeps its shape.
  curvature = 0.1 * F64(bend) / 255.0
  kept = (0.2 / (0.2 + curvature)).powi(2)
  design = samples.dome()
  expect_judged_by_area(
    design,
    Errors { curvature },
    60.0 * F64(slant) / 128.0,
    kept,
    each(false, true),
  )
}

test "a lens that loses next to no light is never too dark, whatever is asked for" (
  iris: u8,
  slant: i8,
  seed: Int,
  min_light_percent: Percent,
) {
  design = samples.double_gauss(0.5 + F64(iris) / 25.0)
  plan = samples.plan(
    design,
    samples.only_at(design, 5, Tolerances { decenter: 0.02 }),
    rays: 2000,
    is_aimed: true,
    angles: [14.0 * F64(slant) / 128.0],
    min_light_percent: min_light_percent,
    seed: seed,
  )
  for number in 0..4 { expect plan.run_trial(number).verdict == :passed }
}
