import ./samples

// Runs a study to its end, with batches of these sizes in turn, and returns its reports.
fn reports(take study: Study, batches: [Int]) -> List<Report> {
  var current = study, found = List<Report>(), turn = 0
  while not current.is_finished() {
    current = current.advanced(batches[turn % batches.size])
    turn += 1
    if current.is_finished() or current.is_report_due() { found.push(current.report()) }
  }

  found
}

test "reports come at each multiple, and at the end" {
  found = reports(Study.new(samples.mixed_plan(1), 25, 10), [each(0, 100, 1_000_000)])
  expect found.map(report => report.tried) == [10, 20, 25]
  expect found.map(report => report.rays.launched) == [400, 800, 1000]
}

test "a study counts what its trials find, one by one" {
  plan = samples.mixed_plan(1)
  trials = List.filled_by(60, number => plan.run_trial(number))
  [report] = reports(Study.new(plan, 60, 60), [100]) else panic("expected one report")
  expect report.passed == trials.count(trial => trial.verdict is :passed)
  expect report.too_dark == trials.count(trial => trial.verdict is :too_dark)
  expect report.rays.blocked == trials.sum(trial => trial.rays.blocked)
  expect report.share_passed == F64(report.passed) / 60.0
  expect report.passed > 0 and report.too_blurred > 0 and report.too_dark > 0
}

test "the sizes of the batches make no difference" (seed: Int, batches: [u8; 4]) {
  study = Study.new(samples.mixed_plan(seed), 12, 5)
  expect reports(study, batches.map(size => Int(size))) == reports(study, [1_000_000])
}

test "a batch stops once it has done its work" {
  // A trial sends 40 rays through 2 surfaces.
  study = Study.new(samples.mixed_plan(1), 25, 25)
  expect not study.advanced(3 * 80).is_ranking_due()

  surveyed = study.advanced(1_000_000)
  expect surveyed.is_ranking_due() and surveyed.advanced(3 * 80).tried == 3
}

test "the rays that find an aim count as work, but not as launched" {
  plan = samples.plan(samples.snug_singlet(), [samples.sloppy], rays: 40, is_aimed: true)
  study = Study.new(plan, 25, 25).advanced(1_000_000)
  report = study.advanced(3 * 80).report()
  expect report.tried == 1 and report.rays.launched == 40
}
