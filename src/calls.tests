import json
import ./samples
import ./wire { TestCall }

fn replies(edit session: Session, call: TestCall) -> List<Text> {
  line = call.line()
  id = protocol.read_id(line) else panic("there is no id")
  run(edit session, id, protocol.read_call(line)).map(response => response.line())
}

// Returns a session that holds the triplet and the singlet, and has started this study.
fn studying(call: TestCall) -> Session {
  var session = Session.new()
  for design in [samples.triplet(), samples.singlet()] { _ = session.create(design) }
  _ = replies(edit session, call)
  session
}

// It leaves out every field that has a default.
fn singlet_study() -> TestCall {
  wire.study(2, trials: 21).set_json("tolerances", `[{"gap":2}]`)
}

test "each setting on a study's line reaches the study" {
  seed = each(Int.min_value(), -1, (1 << 53) + 1, Int.max_value())
  tolerances = `[{"curvature":0.001,"gap":0.2,"index":0.03},{"decenter":0.4,"tilt":5}]`
  asked = wire.study(2, trials: 50)
    .set("seed", seed)
    .set("report_every", 7)
    .set("rays", 49)
    .set("angles", [2, -1])
    .set("max_blur", 0.25)
    .set("aim", false)
    .set("min_light_percent", 33)
    .set_json("tolerances", tolerances)

  session = studying(asked)
  study = session.jobs[1].study
  expect study.trials == 50 and study.report_every == 7 and study.plan.seed == seed
  expect study.plan.design == samples.singlet()
  expect study.plan.beam == Beam.new(samples.singlet(), 49, [2.0, -1.0], is_aimed: false)
  expect study.plan.goal == Goal { max_blur: 0.25, min_light_percent: 33 }
  expect study.plan.tolerances == [
    Tolerances { curvature: 0.001, gap: 0.2, index: 0.03 },
    Tolerances { decenter: 0.4, tilt: 5.0 },
  ]
}

test "a study has the defaults that README.md gives" {
  session = studying(singlet_study())
  study = session.jobs[1].study
  expect study.report_every == 3 and study.plan.goal.min_light_percent == 90
  expect study.plan.beam == Beam.new(samples.singlet(), 2000, [0.0], is_aimed: true)
  expect study.plan.tolerances
    == List.filled(2, Tolerances { curvature: 0.0, gap: 2.0, index: 0.0, decenter: 0.0, tilt: 0.0 })
}

test "too few rays are reported ahead of too many studies" {
  var session = studying(singlet_study())
  for _ in 1..16 { _ = replies(edit session, singlet_study()) }
  expect replies(edit session, singlet_study().set("rays", 39)) fails Refusal {
    code: :too_few_rays,
    ..,
  }

  expect replies(edit session, singlet_study().set("rays", 40)) fails Refusal {
    code: :too_many_studies,
    ..,
  }
}

test "a study that is canceled before its first trial has no share that passed" {
  var session = studying(singlet_study())
  expect replies(edit session, wire.cancel(1)) == [
    `{"type":"stopped","id":5,"tried":0,"passed":0,"too_blurred":0,"too_dark":0,`
      + `"rays":{"launched":0,"arrived":0,"blocked":0,"reflected":0}}`
      + "\n",
    `{"type":"canceled","id":7,"study":1}` + "\n",
  ]
}

test "a blur has the defaults that README.md gives" {
  var session = studying(singlet_study())
  spelled_out = wire.blur(1).set("rays", 2000).set("angles", [0]).set("aim", true)
  expect replies(edit session, wire.blur(1)) == replies(edit session, spelled_out)
}

test "rays and aim each have their default, whatever the other is" {
  (given, value, other, usual) = each(
    ("rays", "300", "aim", "true"),
    ("aim", "false", "rays", "2000"),
    ("aim", "true", "rays", "2000"),
  )
  asked = singlet_study().set_json(given, value)
  expect studying(asked).jobs[1].study.plan.beam
    == studying(asked.set_json(other, usual)).jobs[1].study.plan.beam

  var session = studying(singlet_study())
  blur = wire.blur(1).set_json(given, value)
  expect replies(edit session, blur) == replies(edit session, blur.set_json(other, usual))
}

// Measures one angle with a square grid of 125,000 rays across the whole first surface.
fn expect_true_blur_by_default(design: Design, degrees: F64) {
  fine = Beam { ..Beam.new(design, 3, [degrees], is_aimed: false), points: samples.grid(400) }
  wanted = spot.measure(design, fine).at_best_focus?.blur else panic("there is no focus")

  var session = Session.new()
  _ = session.create(design)
  blur = replies(edit session, wire.blur(1).set("angles", [degrees]))
  expect json.parse(blur[0]).at("at_best_focus").at("blur").float().is_near(wanted, wanted / 100.0)
  started = replies(edit session, wire.study(1).set("angles", [degrees]))
  expect json.parse(started[0]).at("nominal_blur").float().is_near(wanted, wanted / 100.0)
}

test "by default, a camera lens's blur is right to 1%" (iris: u8, slant: i8) {
  (closing, degrees) = (F64(iris) / 255.0, 20.0 * F64(slant) / 128.0)
  expect_true_blur_by_default(samples.double_gauss(26.0 - 12.0 * closing), degrees)
  expect_true_blur_by_default(samples.stopped_down(8.0 - 3.0 * closing), degrees)
}
