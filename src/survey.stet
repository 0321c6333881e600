// Finds which surfaces most need care. Each probe makes one error in one surface as large as its
// tolerance allows, and refocuses the lens. No chance is involved, so a ranking doesn't depend on
// the seed or on the number of trials.
import json { Json }
import ./lens { Lens }
import ./tolerance { Flaw }
import ./tracing { TracedBeam }
import ./trial { Finding, Plan }

const flaw_count = Flaw.all.size

// A NaN would have no place in a ranking.
pub type Growth = F64 where it >= 0.0

pub type Survey {
  // For each flaw of each surface so far, the most blur that it adds. It's none if the flaw leaves
  // the lens dark or without a focus.
  pub readonly growths: List<Growth?> = [],
}

pub fn Survey.new() -> Survey { Survey {} }

pub fn Survey.is_complete(self, plan: Plan) -> Bool {
  @growths.size >= flaw_count * plan.design.surfaces.size
}

// Whether each growth so far is the one that its own surface and flaw have in this plan.
pub spec fn Survey.is_of(self, plan: Plan) -> Bool {
  @growths.size <= flaw_count * plan.design.surfaces.size and every i, found in @growths {
    identical(found, added_blur(plan, i / flaw_count, Flaw.all[i % flaw_count]))
  }
}

pub const lenses_per_step = 2

// Tries the next flaw in both directions.
pub fn Survey.step(edit self, plan: Plan) {
  require not @is_complete(plan)
  claim @growths.size == old @growths.size + 1
  claim if (old self).is_of(plan) { @is_of(plan) }

  (surface, flaw) = (@growths.size / flaw_count, Flaw.all[@growths.size % flaw_count])
  @growths.push(growth(plan, surface, flaw))
}

// What one flaw adds to the design's blur, at the worse end of its tolerance.
spec fn added_blur(plan: Plan, surface: Int, flaw: Flaw) -> F64? {
  :blur(low) = finding_with(plan, surface, flaw, -1.0) else return none
  :blur(high) = finding_with(plan, surface, flaw, 1.0) else return none
  max(max(plan.nominal_blur, low), high) - plan.nominal_blur
}

// Refocuses a lens that is perfect but for one flaw of one surface.
spec fn finding_with(plan: Plan, surface: Int, flaw: Flaw, share: F64) -> Finding {
  lens = Lens.with_errors(plan.design, tolerance.one_error(plan.tolerances, surface, flaw, share))
  plan.finding(lens, TracedBeam.of(plan.beam, lens))
}

fn growth(plan: Plan, surface: Int, flaw: Flaw) -> F64? {
  claim identical(result, added_blur(plan, surface, flaw))

  var worst = plan.nominal_blur
  for direction in [-1.0, 1.0] {
    errors = tolerance.one_error(plan.tolerances, surface, flaw, direction)
    lens = Lens.with_errors(plan.design, errors)
    :blur(blur) = plan.inspect(lens, TracedBeam.of(plan.beam, lens)) else return none
    worst = max(worst, blur)
  }

  worst - plan.nominal_blur
}

pub data Sensitivity {
  surface: Int,       // its position in the design, from 0
  ruins_lens: Bool,   // One of its flaws alone can leave the lens dark or without a focus.
  blur_growth: F64,   // the root of the sum of the squares of what its other flaws add
  worst_flaw: Flaw?,  // none if no flaw does any harm
}

pub Sensitivity is Json { writes_null = true }

// Of two surfaces that tie, the one that light meets first comes first.
spec fn Sensitivity.needs_more_care_than(self, other: Sensitivity) -> Bool {
  if @ruins_lens != other.ruins_lens { return @ruins_lens }
  @blur_growth > other.blur_growth
    or (@blur_growth == other.blur_growth and @surface < other.surface)
}

// Whether an entry says what its own surface's probes found.
spec fn Survey.sums_up(self, entry: Sensitivity) -> Bool {
  if entry.surface < 0 or (entry.surface + 1) * flaw_count > @growths.size { return false }
  own = @growths[entry.surface * flaw_count..(entry.surface + 1) * flaw_count]
  worst = if entry.worst_flaw is some(flaw) { own[Int(flaw)] else F64.infinity() } else { 0.0 }
  entry.ruins_lens == own.any(added => added is none)
    and identical(
      entry.blur_growth,
      own.filter_map(added => added).sum(added => added * added).sqrt(),
    )
    and (entry.worst_flaw is none or worst > 0.0)
    and own.all(added => (added else F64.infinity()) <= worst)
}

// Lists the surfaces, beginning with the one that most needs care.
pub fn Survey.ranking(self, plan: Plan) -> List<Sensitivity> {
  require @is_complete(plan)
  claim result.size == plan.design.surfaces.size
  claim every surface in 0..result.size { result.any(entry => entry.surface == surface) }
  claim every entry in result { @sums_up(entry) }
  claim every later in 0..result.size {
    every earlier in 0..later { not result[later].needs_more_care_than(result[earlier]) }
  }

  List
    .filled_by(plan.design.surfaces.size, surface => @sensitivity(surface))
    .sorted_by(entry => (not entry.ruins_lens, -entry.blur_growth))
}

fn Survey.sensitivity(self, surface: Int) -> Sensitivity {
  claim result.surface == surface and @sums_up(result)
  claim result.blur_growth >= 0.0

  growths = @growths[surface * flaw_count..(surface + 1) * flaw_count]
  harm = growths.map(growth => growth else F64.infinity())
  worst = harm.find_max_by(amount => amount) else panic("there are no flaws")
  Sensitivity {
    surface,
    ruins_lens: growths.has(none),
    blur_growth: growths.filter_map(growth => growth).sum(growth => growth * growth).sqrt(),
    worst_flaw: if harm[worst] > 0.0 { Flaw.all[worst] } else { none },
  }
}
