// Carries out each kind of call.
import cores
import server/config
import server/listener
import ./aperture { Adjusted, FNumber }
import ./beam { Beam }
import ./design { Design }
import ./lens { Lens }
import ./paraxial
import ./protocol { Call, Code, FNumberSet, OnDesign, Refusal, Reply, Response, Started, StudyCall }
import ./session { Job, Session }
import ./spot
import ./study { Study }
import ./tolerance { Tolerances }
import ./trial { Goal, Plan, PlanError }

const default_reports = 10

// Returns the responses to send. A cancel has two, as it also ends the stopped study's replies.
pub fn run(edit session: Session, id: Int, call: Call) -> List<Response> {
  // No call touches a running study, except a cancel that names it.
  claim every number, job in (old session).jobs {
    identical(session.jobs.get(number), job) or (call is :cancel(target) and target.study == number)
  }

  claim session.has_altered_no_study_since(old session)

  // No call loses a design, except a release that names it.
  claim every handle, design in (old session).designs {
    identical(session.designs.get(handle), design)
      or (call is :release(target) and target.design == handle)
  }

  // A call gets its own answer, under its own id.
  claim if succeeds {
    result.size == (if call is :cancel(_) { 2 } else { 1 })
      and result.last() is some(response)
      and response.id == id
      and is_answer(response.reply.value, id, call, old session, session)
  }

  claim if succeeds and call is :cancel(target) {
    (old session).jobs.get(target.study) is some(job)
      and identical(result.first(), Response(job.call_id, :stopped(job.study.report())))
  }

  // A call is only refused for the reason that it's given, and then it changes nothing.
  claim if fails Refusal { code, .. } { is_reason(code, call, old session) }
  claim if fails { identical(session, old session) }

  var responses = List<Response>()
  reply: Reply = match call {
    :create(design) => {
      check_memory()
      :created(OnDesign { design: session.create(design) })
    }
    :release(target) => {
      session.release(target.design)
      :released(target)
    }
    :focus(target) => {
      if paraxial.focus(session.design(target.design)) is some(focus) {
        :focus(focus)
      } else {
        :afocal
      }
    }
    :set_f_number(asked) => {
      // A handle never comes to mean another design, so the adjusted one gets its own.
      Adjusted { design, stop, opening } = adjust(session.design(asked.design), asked.f_number)
      check_memory()
      :f_number_set(FNumberSet { design: session.create(design), stop, opening })
    }
    :blur(asked) => {
      design = session.design(asked.design)
      :blur(
        compute(() => spot.measure(design, Beam.new(design, asked.rays, asked.angles, asked.aim)))
      )
    }
    :study(asked) => {
      check_memory()
      design = session.design(asked.design)
      study = compute(() => prepare_study(design, asked))
      nominal_blur = study.plan.nominal_blur
      :started(Started { study: session.start(Job { call_id: id, study }), nominal_blur })
    }
    :cancel(target) => {
      job = session.cancel(target.study)
      responses.push(Response(job.call_id, :stopped(job.study.report())))
      :canceled(target)
    }
  }

  responses.push(Response(id, reply))
  responses
}

fn adjust(design: Design, f_number: FNumber) -> Adjusted fails Refusal {
  aperture.set_f_number(design, f_number) catch e {
    fail match e {
      :afocal => Refusal { code: :no_focus, message: "the design is afocal, so it has no f-number" }
      :out_of_reach(nearest) => Refusal {
        code: :out_of_reach,
        message: "the nearest f-number that the stop can reach is {nearest}",
      }
    }
  }
}

fn prepare_study(design: Design, asked: StudyCall) -> Study {
  claim if succeeds {
    is_as_asked(result, design, asked) and has_enough_rays(design, asked)
  }

  claim if fails Refusal { code, .. } { is_fault_in(code, design, asked) }

  tolerances = tolerances_by_surface(asked.tolerances, design.surfaces.size)
  goal = Goal { max_blur: asked.max_blur, min_light_percent: asked.min_light_percent }
  beam = Beam.new(design, asked.rays, asked.angles, asked.aim)
  plan = Plan.of(design, beam, tolerances, asked.seed, goal) catch e { fail refusal_for(e, asked) }

  Study.new(plan, asked.trials, asked.report_every else asked.trials.ceil_div(default_reports))
}

fn refusal_for(error: PlanError, asked: StudyCall) -> Refusal {
  match error {
    :too_few_rays(dimmest) => Refusal {
      code: :too_few_rays,
      message: "at angle {asked.angles[dimmest.position]}, {dimmest.arrived} of the rays arrived "
        + "and a study needs {trial.min_nominal_arrivals}, so raise \"rays\""
        + if asked.aim { "" } else { ` or set "aim" to true` },
    }
    :no_focus => Refusal {
      code: :no_focus,
      message: "the design has no best focus for these angles",
    }
  }
}

fn tolerances_by_surface(given: [Tolerances], surfaces: Size) -> List<Tolerances> fails Refusal {
  claim succeeds == (given.size == 1 or given.size == surfaces)
  claim if succeeds { result.size == surfaces and are_as_given(result, given) }

  if given.size == surfaces { return copy given }
  [shared] = given else fail Refusal {
    code: :bad_call,
    message: "\"tolerances\": must have one entry, or one for each of the {surfaces} surfaces",
  }

  List.filled(surfaces, shared)
}

fn check_memory() fails Refusal {
  if not config.has_memory_for_growth() {
    fail Refusal { code: :server_full, message: "the server is short of memory" }
  }
}

// Traces rays on a helper thread, so that other calls aren't kept waiting. It only fails if the
// connection is being ended.
pub fn compute<R: Copy + Owned, E: Copy>(work: pure fn() -> R fails E) -> R
    fails E | listener.EndReason {
  claim if succeeds { identical(result, work()) }

  cores.compute(work)
    else fail if listener.is_draining() { listener.EndReason.draining } else { :aborted }
}

// Whether a reply answers this call, and the session has changed as the reply says.
spec fn is_answer(reply: Reply, id: Int, call: Call, before: Session, after: Session) -> Bool {
  match call {
    :create(design) => reply is :created(made)
      and made.design > before.last_handle
      and identical(after.designs.get(made.design), design)
    :release(target) => reply == :released(target)
      and before.designs.has(target.design)
      and not after.designs.has(target.design)
    :focus(target) => before.designs.get(target.design) is some(design) and match reply {
      :focus(focus) => identical(paraxial.focus(design), focus)
      :afocal => paraxial.focus(design) is none
      else => false
    }
    :set_f_number(asked) => {
      original = before.designs.get(asked.design) else return false
      :f_number_set(made) = reply else return false
      design = after.designs.get(made.design) else return false
      adjusted = Adjusted { design, stop: made.stop, opening: made.opening }
      made.design > before.last_handle
        and adjusted.is_made_from(original)
        and adjusted.has_f_number(asked.f_number)
    }
    :blur(asked) => before.designs.get(asked.design) is some(design)
      and reply is :blur(found)
      and identical(
        found,
        spot.measure(design, Beam.new(design, asked.rays, asked.angles, asked.aim)),
      )
    :study(asked) => before.designs.get(asked.design) is some(design)
      and reply is :started(started)
      and started.study > before.last_study
      and after.jobs.get(started.study) is some(job)
      and after.jobs.size == before.jobs.size + 1
      and job.call_id == id
      and is_as_asked(job.study, design, asked)
      and has_enough_rays(design, asked)
      and identical(started.nominal_blur, job.study.plan.nominal_blur)
    :cancel(target) => reply == :canceled(target) and not after.jobs.has(target.study)
  }
}

// Whether a call deserves this refusal. A proof can't see whether memory is really short.
spec fn is_reason(code: Code, call: Call, session: Session) -> Bool {
  match call {
    :create(_) =>
      code == :server_full or (code == :too_many_designs and session.designs.size == 256)
    :release(target) | :focus(target) =>
      code == :no_such_design and not session.designs.has(target.design)
    :set_f_number(asked) => {
      design = session.designs.get(asked.design) else return code == :no_such_design
      if paraxial.focus(design) is none { return code == :no_focus }
      code is :out_of_reach | :server_full
        or (code == :too_many_designs and session.designs.size == 256)
    }
    :blur(asked) => code == :no_such_design and not session.designs.has(asked.design)
    :study(asked) => {
      if code == :server_full { return true }
      design = session.designs.get(asked.design) else return code == :no_such_design
      (code == :too_many_studies and session.jobs.size == 16) or is_fault_in(code, design, asked)
    }
    :cancel(target) => code == :no_such_study and not session.jobs.has(target.study)
  }
}

// Whether a study has every setting that its call asked for, and hasn't begun.
spec fn is_as_asked(study: Study, design: Design, asked: StudyCall) -> Bool {
  plan = study.plan.value
  identical(plan.design, design)
    and identical(plan.beam, Beam.new(design, asked.rays, asked.angles, asked.aim))
    and plan.seed == asked.seed
    and are_as_given(plan.tolerances, asked.tolerances)
    and identical(plan.goal.max_blur, asked.max_blur)
    and plan.goal.min_light_percent == asked.min_light_percent
    and study.trials == asked.trials
    and study.report_every == (asked.report_every else ((asked.trials + 9) / 10))
    and study.tried == 0
    and study.survey.growths.is_empty()
}

spec fn are_as_given(by_surface: [Tolerances], given: [Tolerances]) -> Bool {
  every i, limits in by_surface {
    identical(given.get(if given.size == 1 { 0 } else { i }), limits)
  }
}

// Whether a blur with the study's rays, angles and aim would count at least 40 arrivals at each.
spec fn has_enough_rays(design: Design, asked: StudyCall) -> Bool {
  found = spot.measure(design, Beam.new(design, asked.rays, asked.angles, asked.aim))
  every arrived in found.arrived_by_angle { arrived >= 40 }
}

spec fn is_fault_in(code: Code, design: Design, asked: StudyCall) -> Bool {
  has_tolerances = asked.tolerances.size == 1 or asked.tolerances.size == design.surfaces.size
  match code {
    :bad_call => not has_tolerances
    :too_few_rays => has_tolerances and not has_enough_rays(design, asked)
    :no_focus => has_tolerances
      and has_enough_rays(design, asked)
      and trial.least_blur(Beam.new(design, asked.rays, asked.angles, asked.aim), Lens.new(design))
        is none
    else => false
  }
}
