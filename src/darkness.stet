// The rule for when a lens has lost too much light, which trials and rankings share.
//
// At each angle, the light that a lens is credited with has to be the percentage of its design's
// that was asked for. Both are areas. Each lens gets a beam of its own size, so a count of arrivals
// wouldn't show its light.
//
// A lens is also too dark if so few rays arrive that `Image.of` can't measure its blur.
import ./launch { is_wide_beam }
import ./sharpness { arriving_area, is_measurable }
import ./tracing { Bundle, TracedBeam }

pub type Percent = Int where 0 <= it <= 100, "must be 0 to 100"

// This is well under `trial.min_nominal_arrivals`, so that a design's own beam is never too coarse
// for its lenses.
const handful = 30.0

// Areas are rounded, so a lens with just the light that was asked for may seem this much short.
const rounding = 1e-12

// `nominal_light` is the area that arrives at each angle through the design.
pub fn keeps_enough_light(traced: TracedBeam, nominal_light: [F64], asked: Percent) -> Bool {
  for i, bundle in traced.bundles {
    nominal = nominal_light[i]
    is_enough =
      100.0 * credited_light(bundle, nominal) >= judged_percent(asked) * nominal * (1.0 - rounding)
    if not is_enough { return false }
  }

  true
}

// Light can't be measured finely enough to ask for all of it.
fn judged_percent(asked: Percent) -> F64 {
  if asked == 100 { 99.5 } else { F64(asked) }
}

// If a lens gets the wide beam, and its design's light would fill only a handful of those rays,
// luck could pass a dark lens. So twice the root of its arrivals are then left out.
fn credited_light(bundle: Bundle, nominal: F64) -> F64 {
  (launched, arrived) = (F64(bundle.rays.launched), F64(bundle.rays.arrived))
  is_coarse = is_wide_beam(bundle.coverage) and nominal * launched < handful * bundle.area
  if is_coarse {
    bundle.area * max(arrived - 2.0 * arrived.sqrt(), 0.0) / launched
  } else {
    bundle.light()
  }
}

// The whole rule again, for the claims about trials and rankings. They hold the code above to it,
// so it shares no function and no constant with that code.
pub spec fn is_bright(traced: TracedBeam, nominal_light: [F64], asked: Percent) -> Bool {
  is_measurable(traced) and every i, bundle in traced.bundles {
    nominal = nominal_light.get(i) else 0.0
    percent = if asked == 100 { 99.5 } else { F64(asked) }
    100.0 * credited_area(bundle, nominal) >= percent * nominal * (1.0 - 1e-12)
  }
}

// The light that a lens is credited with. It's all that arrives, unless the wide beam was used, and
// the design's light is less than that of 30 of its rays.
spec fn credited_area(bundle: Bundle, nominal: F64) -> F64 {
  (launched, arrived) = (F64(bundle.rays.launched), F64(bundle.rays.arrived))
  if bundle.coverage != 1.0 or not (nominal * launched < 30.0 * bundle.area) {
    return arriving_area(bundle)
  }

  bundle.area * max(arrived - 2.0 * arrived.sqrt(), 0.0) / launched
}

// A lens is never credited with more light than arrives.
pub proof fn discount_adds_no_light(bundle: Bundle, nominal: F64) {
  require 0.0 <= bundle.area <= 1e12, 0 <= bundle.rays.arrived <= bundle.rays.launched
  require 1 <= bundle.rays.launched <= 10_000
  claim credited_area(bundle, nominal) <= arriving_area(bundle)
}
