// Finds which surfaces most need care. Each probe makes one error in one surface as large as its
// tolerance allows, and refocuses the lens. No chance is involved, so a ranking doesn't depend on
// the seed or on the number of trials.
import json { Json }
import ./lens { Lens }
import ./tolerance { Errors, Flaw }
import ./trial { Plan }

const flaw_count = Flaw.all.size

pub type Survey {
  // For each flaw of each surface so far, the most blur that it adds. It's none if the flaw leaves
  // the lens dark or without a focus.
  growths: List<F64?> = [],
}

pub fn Survey.new() -> Survey { Survey {} }

pub fn Survey.is_complete(self, plan: Plan) -> Bool {
  @growths.size >= flaw_count * plan.design.surfaces.size
}

pub const lenses_per_step = 2

// Tries the next flaw in both directions.
pub fn Survey.step(edit self, plan: Plan) {
  require not @is_complete(plan)

  (surface, flaw) = (@growths.size / flaw_count, Flaw.all[@growths.size % flaw_count])
  @growths.push(growth(plan, surface, flaw))
}

fn growth(plan: Plan, surface: Int, flaw: Flaw) -> F64? {
  var worst = plan.nominal_blur
  for direction in [-1.0, 1.0] {
    var errors = List.filled(plan.tolerances.size, Errors {})
    errors[surface] =
      plan.tolerances[surface].errors(each => if each == flaw { direction } else { 0.0 })
    lens = Lens.with_errors(plan.design, errors)
    :blur(blur) = plan.inspect(lens, plan.beam.shine_through(lens)) else return none
    worst = max(worst, blur)
  }

  worst - plan.nominal_blur
}

pub data Sensitivity {
  surface: Int,       // its position in the design, from 0
  ruins_lens: Bool,   // One of its flaws alone can leave the lens dark or without a focus.
  blur_growth: F64,   // the root of the sum of the squares of what its other flaws add
  worst_flaw: Flaw?,  // none if no flaw does any harm
}

pub Sensitivity is Json { writes_null = true }

// Lists the surfaces, beginning with the one that most needs care.
pub fn Survey.ranking(self, plan: Plan) -> List<Sensitivity> {
  require @is_complete(plan)
  claim result.size == plan.design.surfaces.size
  claim every surface in 0..result.size { result.any(entry => entry.surface == surface) }

  List
    .filled_by(plan.design.surfaces.size, surface => @sensitivity(surface))
    .sorted_by(entry => (not entry.ruins_lens, -entry.blur_growth))
}

fn Survey.sensitivity(self, surface: Int) -> Sensitivity {
  growths = @growths[surface * flaw_count..(surface + 1) * flaw_count]
  harm = growths.map(growth => growth else F64.infinity())
  worst = harm.find_max_by(amount => amount) else panic("there are no flaws")
  Sensitivity {
    surface,
    ruins_lens: growths.has(none),
    blur_growth: growths.filter_map(growth => growth).sum(growth => growth * growth).sqrt(),
    worst_flaw: if harm[worst] > 0.0 { Flaw.all[worst] } else { none },
  }
}
