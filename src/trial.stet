// Imagines one lens from the workshop, refocuses it and decides whether it passes.
import ./beam { Beam }
import ./darkness { Percent }
import ./design { Design }
import ./lens { Lens }
import ./sharpness { arriving_area, best_focus, blur_at }
import ./spot { Image }
import ./tolerance { Tolerances }
import ./tracing { RayCounts, TracedBeam }

// With fewer of a design's rays arriving at some angle, chance would fail good lenses as too dark.
pub const min_nominal_arrivals = 40

pub type BlurLimit = F64 where it > 0.0, "must be more than 0"

pub data Goal {
  max_blur: BlurLimit,

  // At each angle, this share of the design's own light has to arrive. Otherwise a lens could
  // pass by losing the rays that blur it.
  min_light_percent: Percent,
}

// Everything that a trial depends on. It has its own copy of the design.
pub type Plan {
  pub readonly design: Design,
  pub readonly beam: Beam,
  pub readonly tolerances: List<Tolerances>,
  pub readonly seed: Int,
  pub readonly goal: Goal,
  pub readonly nominal_light: List<F64>,  // the area that arrives at each angle, with no errors
  pub readonly nominal_blur: F64,
}
  claim @tolerances.size == @design.surfaces.size
  claim identical(least_blur(@beam, Lens.new(@design)), @nominal_blur)
  claim identical(
    @nominal_light,
    TracedBeam.of(@beam, Lens.new(@design)).bundles.map(each => arriving_area(each)),
  )

  // No lens is judged against a handful of rays.
  claim every each in TracedBeam.of(@beam, Lens.new(@design)).bundles { each.rays.arrived >= 40 }

// A lens's blur at its own best focus, or none if it has no focus.
pub spec fn least_blur(beam: Beam, lens: Lens) -> F64? {
  traced = TracedBeam.of(beam, lens)
  blur_at(traced, lens.last_vertex, try best_focus(traced, lens.last_vertex))
}

// The first of a beam's angles with the fewest arrivals. `position` is its place among them.
pub data Dimmest { position: Int, arrived: Int }

spec fn Dimmest.is_of(self, arrivals: [Int]) -> Bool {
  arrivals.get(@position) == @arrived and every i, other in arrivals {
    if i < @position { other > @arrived } else { other >= @arrived }
  }
}

// Why a design can't be studied with a beam, even when it's made perfectly.
pub type PlanError = too_few_rays(Dimmest) | no_focus

pub fn Plan.of(
  take design: Design,
  take beam: Beam,
  take tolerances: List<Tolerances>,
  seed: Int,
  goal: Goal,
) -> Plan fails PlanError {
  require tolerances.size == design.surfaces.size
  claim if succeeds {
    identical(result.design, design)
      and identical(result.beam, beam)
      and result.seed == seed
      and identical(result.tolerances, tolerances)
      and identical(result.goal, goal)
  }

  spec arrivals = spot.measure(old design, old beam).arrived_by_angle
  claim if fails :too_few_rays(dimmest) { dimmest.is_of(arrivals) and dimmest.arrived < 40 }
  claim if fails :no_focus {
    least_blur(beam, Lens.new(design)) is none and every arrived in arrivals { arrived >= 40 }
  }

  nominal = spot.measure(design, beam)
  nominal_arrivals = nominal.arrived_by_angle
  position = nominal_arrivals.find_min_by(arrived => arrived) else panic("a beam has an angle")
  dimmest = Dimmest { position, arrived: nominal_arrivals[position] }
  if dimmest.arrived < min_nominal_arrivals { fail PlanError.too_few_rays(dimmest) }

  nominal_blur = nominal.at_best_focus?.blur else fail PlanError.no_focus
  nominal_light = nominal.light_by_angle
  Plan { design, beam, tolerances, seed, goal, nominal_light, nominal_blur }
}

pub type Finding = dark | unfocused | blur(F64)

// Finds the blur of a lens at its own best focus.
pub fn Plan.inspect(self, lens: Lens, traced: TracedBeam) -> Finding {
  claim identical(result, @finding(lens, traced))

  if not darkness.keeps_enough_light(traced, @nominal_light, @goal.min_light_percent) {
    return :dark
  }

  image = Image.of(lens, traced) else return :dark
  prove @is_bright(traced)
  :blur(image.best_spot()?.blur else return :unfocused)
}

pub spec fn Plan.finding(self, lens: Lens, traced: TracedBeam) -> Finding {
  if not @is_bright(traced) { return :dark }
  distance = best_focus(traced, lens.last_vertex) else return :unfocused
  :blur(blur_at(traced, lens.last_vertex, distance))
}

spec fn Plan.is_bright(self, traced: TracedBeam) -> Bool {
  darkness.is_bright(traced, @nominal_light, @goal.min_light_percent)
}

pub type Verdict = passed | too_blurred | too_dark
pub data Trial { verdict: Verdict, rays: RayCounts }

// Returns the lens that the workshop makes in the trial with this number.
pub fn Plan.imagine(self, number: Int) -> Lens {
  spec errors = tolerance.draw(@tolerances, @seed, number)
  claim result.faces.size == @design.surfaces.size
  claim every i, face in result.faces {
    face.is_made_from(@design, errors, i) and errors[i].are_within(@tolerances[i])
  }

  Lens.with_errors(@design, tolerance.draw(@tolerances, @seed, number))
}

pub fn Plan.run_trial(self, number: Int) -> Trial {
  claim result.rays.adds_up() and result.rays.launched == @beam.size()
  claim (result.verdict is :passed) == @is_fit_to_sell(@imagine(number))
  claim (result.verdict is :too_dark) == not @is_bright(TracedBeam.of(@beam, @imagine(number)))
  claim result.rays == TracedBeam.of(@beam, @imagine(number)).rays

  lens = @imagine(number)
  traced = TracedBeam.of(@beam, lens)
  verdict: Verdict = match @inspect(lens, traced) {
    :dark => :too_dark
    :unfocused => :too_blurred
    :blur(blur) => if blur <= @goal.max_blur { :passed } else { :too_blurred }
  }

  Trial { verdict, rays: traced.rays }
}

// What a customer needs: enough light at every angle, and a sharp picture on a sensor that is
// behind the lens.
spec fn Plan.is_fit_to_sell(self, lens: Lens) -> Bool {
  traced = TracedBeam.of(@beam, lens)
  @is_bright(traced)
    and best_focus(traced, lens.last_vertex) is some(distance)
    and distance > 0.0
    and blur_at(traced, lens.last_vertex, distance) <= @goal.max_blur
}
