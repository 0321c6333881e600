import ./beam { Beam }
import ./design { Design }
import ./samples
import ./tolerance { Tolerances }
import ./trial { Goal }

fn plan_for(design: Design, tolerances: List<Tolerances>, max_blur: F64 = 1.0) -> Plan {
  goal = Goal { max_blur, min_light_percent: 80 }
  Plan.of(design, Beam.new(design, 100, [0.0]), tolerances, 1, goal) else panic("there is no focus")
}

fn ranked(plan: Plan) -> List<Sensitivity> {
  var survey = Survey.new()
  while not survey.is_complete(plan) { survey.step(plan) }
  survey.ranking(plan)
}

test "the one surface that can be wrong comes first, and the rest keep their order" {
  sloppy = each(0..6)
  tolerances = List.filled_by(6, i => Tolerances { tilt: if i == sloppy { 0.5 } else { 0.0 } })
  ranking = ranked(plan_for(samples.triplet(), tolerances))
  expect ranking[0].surface == sloppy and ranking[0].worst_flaw is some(:tilt_x | :tilt_y)
  expect ranking[1..].all(entry => entry.blur_growth == 0.0 and entry.worst_flaw is none)
  expect ranking[1..].map(entry => entry.surface).is_sorted()
}

test "a flaw's growth is the blur that its worse direction adds" {
  design = samples.from_radii([(50.0, 1.0, 10.0, 1.5)])
  worse = samples.from_radii([(40.0, 1.0, 10.0, 1.5)])
  plan = plan_for(design, [Tolerances { curvature: 0.005 }])
  added = plan_for(worse, [Tolerances {}]).nominal_blur - plan.nominal_blur
  expect ranked(plan)[0].blur_growth.is_near(added, 1e-12) and added > 1e-4
}

test "a surface that can shut out the light comes before one that only blurs" {
  ranking =
    ranked(plan_for(samples.singlet(), [Tolerances { tilt: 2.0 }, Tolerances { decenter: 5.0 }]))
  expect ranking[0]
    is Sensitivity { surface: 1, ruins_lens: true, worst_flaw: some(:decenter_x), .. }
  expect not ranking[1].ruins_lens and ranking[1].blur_growth > ranking[0].blur_growth
}

fn passes(tolerances: List<Tolerances>) -> Int {
  plan = plan_for(samples.triplet(), tolerances, 0.006)
  List.filled_by(150, number => plan.run_trial(number)).count(trial => trial.verdict is :passed)
}

test "care with the first in the ranking saves more lenses than care with the last" {
  usual = List.filled(6, Tolerances { curvature: 0.0002, decenter: 0.05, tilt: 0.1 })
  ranking = ranked(plan_for(samples.triplet(), usual))
  var first_perfect = copy usual, last_perfect = copy usual
  first_perfect[ranking[0].surface] = Tolerances {}
  last_perfect[ranking[5].surface] = Tolerances {}
  expect passes(first_perfect) > passes(last_perfect) + 15
}
