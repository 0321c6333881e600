// A survey of the surfaces and then a long run of trials, done a batch at a time.
import ./survey { Survey }
import ./tracing { RayCounts }
import ./trial { Plan }

pub type TrialCount = Int where 1 <= it <= 10_000_000, "must be 1 to 10000000"

pub type Study {
  pub readonly plan: Frozen<Plan>,
  pub readonly trials: TrialCount,
  pub readonly report_every: TrialCount,
  pub readonly survey: Survey,
  pub readonly tried: Size = 0,
  pub readonly passed: Size = 0,
  pub readonly too_blurred: Size = 0,
  pub readonly too_dark: Size = 0,
  pub readonly rays: RayCounts = RayCounts {},
}
  claim @tried <= @trials and @tried == @passed + @too_blurred + @too_dark

  // The pass count depends on nothing but the plan and how many trials have been run.
  claim @passed == passes_among(@plan.value, @tried)

  claim @too_dark == dark_among(@plan.value, @tried)
  claim are_rays_of(@rays, @plan.value, @tried)
  claim @rays.adds_up() and @rays.launched == @tried * @plan.beam.size()

  // The surfaces are ranked by this plan's own probes, and before its first trial.
  claim @survey.is_of(@plan.value)
  claim @tried == 0 or @survey.is_complete(@plan.value)

pub spec fn passes_among(plan: Plan, tried: Int) -> Int {
  range_list(0, tried).count(number => plan.run_trial(number).verdict is :passed)
}

spec fn dark_among(plan: Plan, tried: Int) -> Int {
  range_list(0, tried).count(number => plan.run_trial(number).verdict is :too_dark)
}

// Totals could add up with rays under the wrong fate, so this ties each to the trials' own.
spec fn are_rays_of(rays: RayCounts, plan: Plan, tried: Int) -> Bool {
  numbers = range_list(0, tried)
  rays.arrived == numbers.sum(number => plan.run_trial(number).rays.arrived)
    and rays.blocked == numbers.sum(number => plan.run_trial(number).rays.blocked)
    and rays.reflected == numbers.sum(number => plan.run_trial(number).rays.reflected)
}

pub fn Study.new(take plan: Plan, trials: TrialCount, report_every: TrialCount) -> Study {
  claim identical(result.plan.value, plan) and result.trials == trials and result.tried == 0
  claim result.report_every == report_every and result.survey.growths.is_empty()

  Study { plan: Frozen.of(plan), trials, report_every, survey: Survey.new() }
}

pub fn Study.is_finished(self) -> Bool { @tried == @trials }

pub fn Study.is_ranking_due(self) -> Bool { @tried == 0 and @survey.is_complete(@plan.value) }

// Reports come after set numbers of trials, and not at set times, so that they too repeat exactly.
pub fn Study.is_report_due(self) -> Bool { @tried > 0 and @tried % @report_every == 0 }

// Whether this is the same study as `earlier`, further on, with no news passed over in between.
pub spec fn Study.continues(self, earlier: Study) -> Bool {
  is_same = identical(@plan, earlier.plan)
    and @trials == earlier.trials
    and @report_every == earlier.report_every
  is_further = if earlier.survey.is_complete(earlier.plan.value) {
    @tried > earlier.tried
      and every between in earlier.tried + 1..@tried { between % @report_every != 0 }
  } else {
    @tried == 0 and @survey.growths.size > earlier.survey.growths.size
  }

  is_same and is_further
}

// Returns the study as it is after one more batch. The batch ends where there is something to tell
// the caller, or once it has done `work`, which counts each ray once for each surface.
pub fn Study.advanced(take self, work: Int) -> Study {
  require not @is_finished()
  claim result.continues(old self)

  var lenses = 0
  loop {
    invariant identical(self, old self)
      or (@continues(old self) and not @is_ranking_due() and not @is_report_due())

    if @survey.is_complete(@plan.value) {
      @run_next_trial()
      lenses += 1
    } else {
      @survey.step(@plan.value)
      lenses += survey.lenses_per_step
    }

    has_news = @is_ranking_due() or @is_report_due() or @is_finished()
    if has_news or lenses * @plan.beam.effort() * @plan.design.surfaces.size >= work { return self }
  }
}

fn Study.run_next_trial(edit self) {
  require @tried < @trials and @survey.is_complete(@plan.value)

  trial = @plan.run_trial(@tried)
  match trial.verdict {
    :passed => @passed += 1
    :too_blurred => @too_blurred += 1
    :too_dark => @too_dark += 1
  }

  @rays = @rays.plus(trial.rays)
  @tried += 1
}

pub data Report {
  tried: Int,
  passed: Int,
  too_blurred: Int,
  too_dark: Int,
  share_passed: F64?,  // none before the first trial
  rays: RayCounts,
}

pub fn Study.report(self) -> Report {
  claim result.tried == @tried and result.passed == passes_among(@plan.value, result.tried)
  claim result.tried == result.passed + result.too_blurred + result.too_dark
  claim result.rays.adds_up() and result.rays.launched == result.tried * @plan.beam.size()
  claim result.too_dark == dark_among(@plan.value, @tried)
  claim are_rays_of(result.rays, @plan.value, @tried)

  Report {
    tried: @tried,
    passed: @passed,
    too_blurred: @too_blurred,
    too_dark: @too_dark,
    share_passed: if @tried > 0 { F64(@passed) / F64(@tried) } else { none },
    rays: @rays,
  }
}
