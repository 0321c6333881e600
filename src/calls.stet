// Carries out each kind of call.
import cores
import server/config
import server/listener
import ./beam { Beam }
import ./design { Design }
import ./paraxial
import ./protocol { Call, OnDesign, Refusal, Reply, Response, Started, StudyCall }
import ./session { Job, Session }
import ./spot
import ./study { Study }
import ./tolerance { Tolerances }
import ./trial { Goal, Plan }

const default_reports = 10

// Returns the responses to send. A cancel has two, as it also ends the stopped study's replies.
pub fn run(edit session: Session, id: Int, call: Call) -> List<Response> {
  // No call touches a running study, except a cancel that names it.
  claim every number, job in (old session).jobs {
    identical(session.jobs.get(number), job) or (call is :cancel(target) and target.study == number)
  }

  claim session.has_altered_no_study_since(old session)

  // No call loses a design, except a release that names it.
  claim every handle, design in (old session).designs {
    identical(session.designs.get(handle), design)
      or (call is :release(target) and target.design == handle)
  }

  var responses = List<Response>()
  reply: Reply = match call {
    :create(design) => {
      check_memory()
      :created(OnDesign { design: session.create(design) })
    }
    :release(target) => {
      session.release(target.design)
      :released(target)
    }
    :focus(target) => {
      if paraxial.focus(session.design(target.design)) is some(focus) {
        :focus(focus)
      } else {
        :afocal
      }
    }
    :blur(asked) => {
      design = session.design(asked.design)
      :blur(compute(() => spot.measure(design, Beam.new(design, asked.rays, asked.angles))))
    }
    :study(asked) => {
      check_memory()
      study = prepare_study(session.design(asked.design), asked)
      nominal_blur = study.plan.nominal_blur
      :started(Started { study: session.start(Job { call_id: id, study }), nominal_blur })
    }
    :cancel(target) => {
      job = session.cancel(target.study)
      responses.push(Response(job.call_id, :stopped(job.study.report())))
      :canceled(target)
    }
  }

  responses.push(Response(id, reply))
  responses
}

fn prepare_study(design: Design, asked: StudyCall) -> Study {
  tolerances = tolerances_by_surface(asked.tolerances, design.surfaces.size)
  goal = Goal { max_blur: asked.max_blur, min_light_percent: asked.min_light_percent }
  plan = compute(() => {
    Plan.of(design, Beam.new(design, asked.rays, asked.angles), tolerances, asked.seed, goal)
  }) else fail Refusal { code: :no_focus, message: "the design has no best focus for these angles" }

  Study.new(plan, asked.trials, asked.report_every else asked.trials.ceil_div(default_reports))
}

fn tolerances_by_surface(given: [Tolerances], surfaces: Size) -> List<Tolerances> fails Refusal {
  if given.size == surfaces { return copy given }
  [shared] = given else fail Refusal {
    code: :bad_call,
    message: "\"tolerances\": must have one entry, or one for each of the {surfaces} surfaces",
  }

  List.filled(surfaces, shared)
}

fn check_memory() fails Refusal {
  if not config.has_memory_for_growth() {
    fail Refusal { code: :server_full, message: "the server is short of memory" }
  }
}

// Traces rays on a helper thread, so that other calls aren't kept waiting. It only fails if the
// connection is being ended.
pub fn compute<R: Copy + Owned>(work: pure fn() -> R) -> R fails listener.EndReason {
  cores.compute(work)
    else fail if listener.is_draining() { listener.EndReason.draining } else { :aborted }
}
