// What one connection holds, and the rules for changing it. Nothing here waits.
import ./design { Design }
import ./protocol { Ranking, Refusal, Reply }
import ./study { Study }

pub const max_designs = 256
pub const max_studies = 16

// A study, and the id of the call that its replies answer.
pub data Job { call_id: Int, study: Study }

pub type Session {
  pub readonly designs: Map<Int, Design> = Map(),
  pub readonly last_handle: Size = 0,
  pub readonly jobs: Map<Int, Job> = Map(),  // the studies that are running, by their numbers
  pub readonly last_study: Size = 0,
  last_turn: Int = 0,
}
  claim @designs.size <= max_designs
  claim every handle, _ in @designs { handle <= @last_handle }

  // A handle never comes to mean another design, even after it has been released.
  claim every method {
    @last_handle >= old @last_handle and every handle, design in @designs {
      handle > old @last_handle or identical((old @designs).get(handle), design)
    }
  }

  claim @jobs.size <= max_studies
  claim every number, job in @jobs { number <= @last_study and not job.study.is_finished() }
  claim every method except [next_turn] { @last_turn == old @last_turn }

// Whether each study is either newer than `earlier`, or just as it was then. So none has changed,
// and none that had ended has come back.
pub spec fn Session.has_altered_no_study_since(self, earlier: Session) -> Bool {
  @last_study >= earlier.last_study and every number, job in @jobs {
    number > earlier.last_study or identical(earlier.jobs.get(number), job)
  }
}

pub fn Session.new() -> Session { Session {} }

// Returns the design's handle, which is higher than any that came before it.
pub fn Session.create(edit self, take design: Design) -> Int fails Refusal {
  claim fails == ((old @designs).size == max_designs)
  claim if fails { identical(self, old self) }
  claim if succeeds { result > old @last_handle and result == @last_handle }
  claim if succeeds { identical(@designs.get(result), design) }
  claim every other, held in old @designs { identical(@designs.get(other), held) }

  if @designs.size >= max_designs {
    fail Refusal { code: :too_many_designs, message: "a connection can hold {max_designs} designs" }
  }

  @last_handle += 1
  @designs[@last_handle] = design
  @last_handle
}

pub fn Session.design(self, handle: Int) -> read Design fails Refusal {
  claim succeeds == @designs.has(handle)
  claim if succeeds { identical(@designs.get(handle), result) }

  @designs.get(handle) else fail no_such_design(handle)
}

pub fn Session.release(edit self, handle: Int) fails Refusal {
  claim succeeds == (old @designs).has(handle)
  claim not @designs.has(handle) and @last_handle == old @last_handle
  claim every other: Int {
    other == handle or identical(@designs.get(other), (old @designs).get(other))
  }

  // No study is disturbed.
  claim identical(@jobs, old @jobs)

  if @designs.swap_remove(handle) is none { fail no_such_design(handle) }
}

fn no_such_design(handle: Int) -> Refusal {
  Refusal { code: :no_such_design, message: "this connection holds no design {handle}" }
}

// Returns the study's number, which is higher than any that came before it.
pub fn Session.start(edit self, take job: Job) -> Int fails Refusal {
  require not job.study.is_finished()
  claim fails == ((old @jobs).size == max_studies)
  claim if fails { identical(self, old self) }
  claim if succeeds {
    result > old @last_study and identical(@jobs.get(result), job)
  }

  claim every other, running in old @jobs { identical(@jobs.get(other), running) }

  if @jobs.size >= max_studies {
    fail Refusal { code: :too_many_studies, message: "a connection can run {max_studies} studies" }
  }

  @last_study += 1
  @jobs[@last_study] = job
  @last_study
}

pub fn Session.cancel(edit self, number: Int) -> Job fails Refusal {
  claim succeeds == (old @jobs).has(number) and not @jobs.has(number)
  claim every other: Int {
    other == number or identical(@jobs.get(other), (old @jobs).get(other))
  }

  @jobs.swap_remove(number)
    else fail Refusal { code: :no_such_study, message: "study {number} isn't running" }
}

// Returns the study whose turn it is, and its number. They take turns in the order they started.
pub fn Session.next_turn(edit self) -> (Int, Job)? {
  claim identical(@jobs, old @jobs) and (result is none) == @jobs.is_empty()
  claim if result is some((number, job)) { identical(@jobs.get(number), job) }

  // No study is passed over: the turn goes to the next number, or else back to the lowest.
  claim if result is some((number, _)) {
    @last_turn == number and every other, _ in @jobs {
      if other > old @last_turn {
        old @last_turn < number <= other
      } else {
        number > old @last_turn or number <= other
      }
    }
  }

  numbers = @jobs.keys()
  @last_turn = try numbers.min_by(number => (number <= @last_turn, number))
  (@last_turn, @jobs[@last_turn])
}

// Takes a study back after a batch, and returns what its caller should be told. The study may have
// been canceled while the batch ran, and then the batch is dropped.
pub fn Session.end_turn(edit self, number: Int, take study: Study) -> Reply? {
  proved require if @jobs.get(number) is some(job) { study.continues(job.study) }
  claim if not (old @jobs).has(number) { result is none and identical(@jobs, old @jobs) }
  claim every other: Int {
    other == number or identical(@jobs.get(other), (old @jobs).get(other))
  }

  claim if @jobs.get(number) is some(job) {
    identical(job.study, study) and job.call_id == (old @jobs).get(number)?.call_id
  }

  // A study never ends without its last report, and a report is never another study's.
  claim (result is some(:finished(_))) == ((old @jobs).has(number) and not @jobs.has(number))
  claim if result is some(:finished(report)) { report.tried == study.trials }
  claim if result is some(:progress(report) | :finished(report)) {
    identical(report, study.report())
  }

  // News is told when it's due, and at no other time.
  claim (result is some(:progress(_)))
    == (@jobs.has(number) and study.tried > 0 and study.tried % study.report_every == 0)
  claim (result is some(:ranking(_)))
    == (@jobs.has(number) and study.tried == 0 and study.survey.is_complete(study.plan.value))
  claim if result is some(:ranking(ranking)) {
    identical(ranking.surfaces, study.survey.ranking(study.plan.value))
  }

  if not @jobs.has(number) { return none }
  if study.is_finished() {
    @jobs.swap_remove(number)
    return :finished(study.report())
  }

  @jobs[number].study = study
  if study.is_ranking_due() {
    return :ranking(Ranking { surfaces: study.survey.ranking(study.plan.value) })
  }

  if study.is_report_due() { :progress(study.report()) } else { none }
}
