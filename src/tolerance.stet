// How far a workshop may miss, and the errors that it makes.
part proofs/tolerance

import json { Json }
import random

pub type CurvatureTolerance = F64 where 0.0 <= it <= 1.0, "must be 0 to 1"
pub type LengthTolerance = F64 where 0.0 <= it <= 100.0, "must be 0 to 100"
pub type IndexTolerance = F64 where 0.0 <= it <= 0.5, "must be 0 to 0.5"
pub type TiltTolerance = F64 where 0.0 <= it <= 10.0, "must be 0 to 10"

// The largest errors of one surface, in either direction.
pub data Tolerances is Json {
  curvature: CurvatureTolerance = 0.0,
  gap: LengthTolerance = 0.0,
  index: IndexTolerance = 0.0,
  decenter: LengthTolerance = 0.0,  // in x and in y
  tilt: TiltTolerance = 0.0,        // degrees, toward x and toward y
}

pub type Flaw = curvature | gap | index | decenter_x | decenter_y | tilt_x | tilt_y

// How one surface differs from its design.
pub data Errors {
  curvature: F64 = 0.0,
  gap: F64 = 0.0,
  index: F64 = 0.0,
  decenter_x: F64 = 0.0,
  decenter_y: F64 = 0.0,
  tilt_x: F64 = 0.0,
  tilt_y: F64 = 0.0,
}

pub spec fn Tolerances.limit(self, flaw: Flaw) -> F64 {
  match flaw {
    :curvature => @curvature
    :gap => @gap
    :index => @index
    :decenter_x | :decenter_y => @decenter
    :tilt_x | :tilt_y => @tilt
  }
}

pub spec fn Errors.amount(self, flaw: Flaw) -> F64 {
  match flaw {
    :curvature => @curvature
    :gap => @gap
    :index => @index
    :decenter_x => @decenter_x
    :decenter_y => @decenter_y
    :tilt_x => @tilt_x
    :tilt_y => @tilt_y
  }
}

pub spec fn Errors.are_within(self, limits: Tolerances) -> Bool {
  every flaw: Flaw { @amount(flaw).abs() <= limits.limit(flaw) }
}

// `share` says how much of its tolerance each flaw uses, from -1 to 1.
pub fn Tolerances.errors(self, share: fn(Flaw) -> F64) -> Errors {
  Errors {
    curvature: @curvature * share(:curvature),
    gap: @gap * share(:gap),
    index: @index * share(:index),
    decenter_x: @decenter * share(:decenter_x),
    decenter_y: @decenter * share(:decenter_y),
    tilt_x: @tilt * share(:tilt_x),
    tilt_y: @tilt * share(:tilt_y),
  }
}

// Returns each surface's errors in a lens that is perfect but for one flaw of one surface.
pub fn one_error(tolerances: [Tolerances], surface: Int, flaw: Flaw, share: F64) -> List<Errors> {
  claim result.size == tolerances.size
  claim every i, errors in result {
    every each: Flaw {
      if i == surface and each == flaw {
        identical(errors.amount(each), tolerances[i].limit(each) * share)
      } else {
        errors.amount(each) == 0.0
      }
    }
  }

  var errors = List.filled(tolerances.size, Errors {})
  errors[surface] = tolerances[surface].errors(each => if each == flaw { share } else { 0.0 })
  errors
}

// Returns each surface's errors in one trial. Every trial has a generator of its own, so it doesn't
// matter when it's run. A tolerance of 0 still draws its number, so that changing one tolerance
// leaves all the other errors as they were.
pub fn draw(tolerances: [Tolerances], seed: Int, trial: Int) -> List<Errors> {
  claim result.size == tolerances.size
  claim every i, errors in result { errors.are_within(tolerances[i]) }

  var rng = random.stream(seed, trial), drawn = List<Errors>()
  for limits in tolerances { drawn.push(limits.random_errors(edit rng)) }
  drawn
}

fn Tolerances.random_errors(self, edit rng: random.Rng) -> Errors {
  claim result.are_within(self)

  @errors(flaw => {
    share = 2.0 * rng.float() - 1.0
    proof share_is_within(@limit(flaw), share)
    share
  })
}
