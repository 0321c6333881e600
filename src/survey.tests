import ./beam { RaysPerAngle }
import ./design { Design }
import ./samples
import ./spot
import ./tolerance { Tolerances }

// About a quarter of the wide beam gets through the triplet, so it needs this many rays.
const triplet_rays = 170

fn triplet_plan(tolerances: [Tolerances]) -> Plan {
  samples.plan(
    samples.triplet(),
    tolerances,
    triplet_rays,
    is_aimed: false,
    max_blur: 0.006,
    min_light_percent: 80,
  )
}

fn ranked(plan: Plan) -> List<Sensitivity> {
  var survey = Survey.new()
  while not survey.is_complete(plan) { survey.step(plan) }
  survey.ranking(plan)
}

test "the one surface that can be wrong comes first, and the rest keep their order" {
  sloppy = each(0..6)
  tolerances = samples.only_at(samples.triplet(), sloppy, Tolerances { tilt: 0.5 })
  ranking = ranked(triplet_plan(tolerances))
  expect ranking[0].surface == sloppy and ranking[0].worst_flaw is some(:tilt_x | :tilt_y)
  expect ranking[1..].all(entry => entry.blur_growth == 0.0 and entry.worst_flaw is none)
  expect ranking[1..].map(entry => entry.surface).is_sorted()
}

test "a flaw's growth is the blur that its worse direction adds" {
  plan = samples.plan(samples.rod(), [Tolerances { curvature: 0.005 }], rays: 170, is_aimed: false)
  worse = samples.plan(samples.rod(40.0), [Tolerances {}], rays: 170, is_aimed: false)
  added = worse.nominal_blur - plan.nominal_blur
  expect ranked(plan)[0].blur_growth.is_near(added, 1e-12) and added > 1e-4
}

test "a surface that can shut out the light comes before one that only blurs" {
  tolerances = [Tolerances { tilt: 2.0 }, Tolerances { decenter: 5.0 }]
  design = samples.snug_singlet()
  ranking =
    ranked(samples.plan(design, tolerances, rays: 170, is_aimed: false, min_light_percent: 80))
  expect ranking[0]
    is Sensitivity { surface: 1, ruins_lens: true, worst_flaw: some(:decenter_x), .. }
  expect not ranking[1].ruins_lens and ranking[1].blur_growth > ranking[0].blur_growth
}

test "a surface ruins a lens that has to keep all its light only if it can cost half a percent" {
  // A tolerance of 0.00001 can cost 0.4% of the light, and one of 0.00002 can cost 0.8%.
  (percent, curvature, is_ruinous) =
    each((100, 0.00001, false), (100, 0.00002, true), (99, 0.00002, false))
  design = samples.narrowing()
  tolerances = samples.only_at(design, 0, Tolerances { curvature })
  plan = samples.plan(design, tolerances, rays: 2000, is_aimed: true, min_light_percent: percent)
  for entry in ranked(plan) {
    expect entry.ruins_lens == (entry.surface == 0 and is_ruinous)
  }
}

fn passes(tolerances: List<Tolerances>) -> Int {
  plan = triplet_plan(tolerances)
  List.filled_by(150, number => plan.run_trial(number)).count(trial => trial.verdict is :passed)
}

test "care with the first in the ranking saves more lenses than care with the last" {
  usual = List.filled(6, Tolerances { curvature: 0.0002, decenter: 0.05, tilt: 0.1 })
  ranking = ranked(triplet_plan(usual))
  var first_perfect = copy usual, last_perfect = copy usual
  first_perfect[ranking[0].surface] = Tolerances {}
  last_perfect[ranking[5].surface] = Tolerances {}
  expect passes(first_perfect) > passes(last_perfect) + 15
}

// Makes a flaw by editing the design, and measures it as a blur call would, but in the plan's beam.
fn blur_of_edited(plan: Plan, surface: Int, flaw: Flaw, sign: F64) -> F64 {
  var surfaces = plan.design.surfaces
  limits = plan.tolerances[surface]
  match flaw {
    :curvature => surfaces[surface].curvature += sign * limits.curvature
    :gap => surfaces[surface].gap += sign * limits.gap
    else => if surfaces[surface].index != 1.0 { surfaces[surface].index += sign * limits.index }
  }

  spot.measure(Design { surfaces }, plan.beam).at_best_focus?.blur else panic("there is no focus")
}

test "a ranking agrees with editing the design by hand" (rows: [(u8, u8, u8); 6]) {
  tolerances = rows.map(((curvature, gap, index)) => {
    Tolerances { curvature: F64(curvature) / 4e5, gap: F64(gap) / 1e3, index: F64(index) / 2e4 }
  })

  plan = triplet_plan(tolerances)
  ranking = ranked(plan)
  expect ranking.map(entry => entry.surface).sorted() == [0, 1, 2, 3, 4, 5]
  expect ranking.map(entry => -entry.blur_growth).is_sorted()
  for entry in ranking {
    var squares = 0.0, most = 0.0, worst_flaw: Flaw? = none
    for flaw in [Flaw.curvature, :gap, :index] {
      blurs = [-1.0, 1.0].map(sign => blur_of_edited(plan, entry.surface, flaw, sign))
      added = max(blurs[0], blurs[1]) - plan.nominal_blur
      if added > 0.0 { squares += added * added }
      if added > most { (most, worst_flaw) = (added, flaw) }
    }

    expect not entry.ruins_lens and entry.worst_flaw == worst_flaw
    expect entry.blur_growth.is_near(squares.sqrt(), 1e-12)
  }
}

test "any design that has a plan can be ranked" (
  rows: [(i8, u8, u8, u8); 2],
  limits: Tolerances,
  angle: beam.FieldAngle,
) {
  plan = samples.plan(
    samples.wild(rows),
    [limits],
    rays: 200,
    is_aimed: false,
    angles: [angle],
    min_light_percent: 0,
  ) catch _ {
    return
  }

  ranking = ranked(plan)
  expect ranking.all(entry => entry.blur_growth.is_finite())
  expect ranking[0].ruins_lens or not ranking[1].ruins_lens
}

test "a cover glass that is wider than the light needs can be off center at no cost" {
  cover = samples.from_radii([(0.0, 1.0, 20.0, 1.5), (0.0, 1.0, 20.0, 1.0)])
  design = Design { surfaces: cover.surfaces + samples.triplet().surfaces }
  tolerances = samples.only_at(design, 0, Tolerances { decenter: 1.0 })
  plan = samples.plan(design, tolerances, triplet_rays, is_aimed: false, min_light_percent: 80)
  expect ranked(plan).all(entry => not entry.ruins_lens and entry.blur_growth < 1e-12)
}

// Expects that surface 2, an iris, can be this far off center with no lens lost.
fn expect_harmless_iris(
  rows: [(F64, F64, F64, F64)],
  rays: RaysPerAngle,
  arrived: Int,
  decenter: F64,
) {
  design = samples.from_radii(rows)
  tolerances = samples.only_at(design, 2, Tolerances { decenter })
  plan = samples.plan(design, tolerances, rays, is_aimed: false, min_light_percent: 95)
  expect spot.measure(design, plan.beam).arrived_by_angle == [arrived]

  verdicts = List.filled_by(1000, number => plan.run_trial(number).verdict)
  expect verdicts.count(verdict => verdict is :passed) == 1000
  expect ranked(plan).all(entry => not entry.ruins_lens)
}

test "an iris can be off center though a later opening is smaller" {
  rows = [
    (50.0, 3.0, 20.0, 1.5),
    (0.0, 10.0, 20.0, 1.0),
    (0.0, 78.0, 4.0, 1.0),
    (0.0, 10.0, 3.0, 1.0),
  ]
  expect_harmless_iris(rows, rays: 1000, arrived: 52, decenter: 1.0)
}

test "an iris can be off center though it lies beyond a focus" {
  rows = [
    (50.0, 3.0, 20.0, 1.5),
    (0.0, 148.0, 20.0, 1.0),
    (0.0, 50.0, 2.0, 1.0),
    (25.0, 3.0, 20.0, 1.5),
    (0.0, 98.0, 20.0, 1.0),
  ]
  expect_harmless_iris(rows, rays: 1100, arrived: 44, decenter: 0.5)
}

test "an aimed ranking follows a pinhole that moves by a hundred times its width" {
  plan = samples.plan(
    samples.singlet_with_iris(0.01),
    [Tolerances { decenter: 1.0 }],
    rays: 40,
    is_aimed: true,
    angles: [0.0, 5.0],
    min_light_percent: 99,
  )
  expect ranked(plan).all(entry => not entry.ruins_lens)
}
