// The messages on the wire. Each is one line of JSON, and README.md describes them.
import format { Flat }
import json { Json }
import ./aperture { FNumber }
import ./beam { FieldAngles, RaysPerAngle }
import ./darkness { Percent }
import ./design { Design, Diameter }
import ./paraxial { Focus }
import ./spot { Measurement }
import ./study { Report, TrialCount }
import ./survey { Sensitivity }
import ./tolerance { Tolerances }
import ./trial { BlurLimit }

const default_rays = 2000
const default_aim = true

pub type Call =
  | create(Design)
  | release(OnDesign)
  | focus(OnDesign)
  | set_f_number(FNumberCall)
  | blur(BlurCall)
  | study(StudyCall)
  | cancel(OnStudy)

pub Call is Json { tag = :member("call") }

pub data OnDesign { design: Int }
pub data OnStudy { study: Int }
pub data FNumberCall { design: Int, f_number: FNumber }

pub data BlurCall {
  design: Int,
  rays: RaysPerAngle = default_rays,
  angles: FieldAngles = [0.0],
  aim: Bool = default_aim,
}

pub data StudyCall {
  design: Int,
  seed: Int,
  trials: TrialCount,
  tolerances: List<Tolerances>,  // one for each surface, or one for them all
  max_blur: BlurLimit,
  min_light_percent: Percent = 90,
  report_every: TrialCount?,
  rays: RaysPerAngle = default_rays,
  angles: FieldAngles = [0.0],
  aim: Bool = default_aim,
}

pub type Reply =
  | created(OnDesign)
  | released(OnDesign)
  | focus(Focus)
  | afocal
  | f_number_set(FNumberSet)
  | blur(Measurement)
  | started(Started)
  | ranking(Ranking)
  | progress(Report)
  | finished(Report)
  | stopped(Report)
  | canceled(OnStudy)
  | working
  | error(Refusal)

pub Reply is Json { tag = :member("type") }

pub data FNumberSet { design: Int, stop: Int, opening: Diameter }
pub data Started { study: Int, nominal_blur: F64 }
pub data Ranking { surfaces: List<Sensitivity> }
pub data Refusal { code: Code, message: Text }

pub type Code =
  | bad_call
  | no_such_design
  | no_such_study
  | too_few_rays
  | no_focus
  | out_of_reach
  | too_many_designs
  | too_many_studies
  | server_full
  | not_a_call
  | line_too_long
  | idle
  | shutting_down

// `id` is the client's own, and comes back with each reply to the call.
pub data Request is Json { id: Int, call: Flat<Call> }

// A response has no id if it's about the whole connection.
pub data Response is Json { id: Int?, reply: Flat<Reply> }

pub fn Response.new(id: Int?, take reply: Reply) -> Response { Response { id, reply: Flat(reply) } }

pub fn Response.line(self) -> Text { "{json.encode(self)}\n" }

data Envelope is Json { id: Int }

// Returns the id of the call on a line, or none if the line isn't a call at all.
pub fn read_id(line: [u8]) -> Int? {
  (json.decode<Envelope>(line) catch _ { return none }).id
}

// An unknown name is refused, since a misspelled setting would otherwise change an answer
// unnoticed.
pub fn read_call(line: [u8]) -> Call fails Refusal {
  request = json.decode_strict<Request>(line, accepts_non_finite: false) catch e {
    fail Refusal { code: :bad_call, message: e.public_message() }
  }

  request.call.value
}
