part of sharpness

// `not (x < 0.0)` lets a NaN through, which then spoils every sum that it's in.

proof fn sum_of_two(a: F64, b: F64) {
  require not (a < 0.0), not (b < 0.0)
  claim not (a + b < 0.0)
  claim if a + b >= 0.0 { a <= a + b and b <= a + b }
}

proof fn sum_covers_items<T: Exact>(xs: [T], f: fn(T) -> F64) {
  require every x in xs { not (f(x) < 0.0) }
  claim not (xs.sum(f) < 0.0)
  claim if xs.sum(f) >= 0.0 {
    every x in xs { f(x) <= xs.sum(f) }
  }

  if xs.size > 0 {
    sum_covers_items(xs[..xs.size - 1], f)
    sum_of_two(xs[..xs.size - 1].sum(f), f(xs[xs.size - 1]))
  }
}

proof fn root_keeps_order(part: F64, whole: F64, weight: F64) {
  require weight > 0.0, 0.0 <= part <= whole, not (whole / weight).sqrt().is_nan()
  claim (part / weight).sqrt() <= (whole / weight).sqrt()
}

proof fn weight_keeps_order(weight: F64, low: F64, high: F64) {
  require 0.0 < weight <= 1.0, 0.0 <= low <= high
  claim 0.0 <= weight * low <= weight * high
}

proof fn weight_keeps_sign(weight: F64, value: F64) {
  require 0.0 < weight <= 1.0, not (value < 0.0)
  claim not (weight * value < 0.0)
  claim if not (weight * value).is_nan() { value >= 0.0 }
}

proof fn rays_have_weight(weight: F64, count: Size) {
  require 0.0 < weight <= 1.0
  claim not (weight * F64(count) < 0.0)
  claim if count >= 1 { weight * F64(count) > 0.0 }
}

proof fn beam_has_weight(traced: TracedBeam) {
  claim whole_weight(traced).is_nan()
    or every bundle in traced.bundles { bundle.arrivals.is_empty() or whole_weight(traced) > 0.0 }

  prove every bundle in traced.bundles {
    weight = bundle.coverage * F64(bundle.arrivals.size)
    not (weight < 0.0) and (bundle.arrivals.is_empty() or weight > 0.0)
  } by {
    rays_have_weight(bundle.coverage, bundle.arrivals.size)
  }

  sum_covers_items(traced.bundles, bundle => bundle.coverage * F64(bundle.arrivals.size))
}

proof fn mean_covers_rays(traced: TracedBeam, plane: F64, f: fn(Stray) -> F64) {
  require every stray: Stray { not (f(stray) < 0.0) }

  spec root = mean(traced, plane, f).sqrt()
  claim root.is_nan() or every bundle in traced.bundles {
    every ray in bundle.arrivals {
      (bundle.coverage * f(stray_of(ray, bundle, plane)) / whole_weight(traced)).sqrt() <= root
    }
  }

  prove every bundle in traced.bundles {
    not (bundle.coverage * total(bundle, plane, f) < 0.0)
  } by {
    total_covers_rays(bundle, plane, f)
  }

  sum_covers_items(traced.bundles, bundle => bundle.coverage * total(bundle, plane, f))
  if root.is_nan() { return }
  whole = traced.bundles.sum(bundle => bundle.coverage * total(bundle, plane, f))
  prove whole >= 0.0 and not whole_weight(traced).is_nan()
  beam_has_weight(traced)
  prove every bundle in traced.bundles {
    every ray in bundle.arrivals {
      (bundle.coverage * f(stray_of(ray, bundle, plane)) / whole_weight(traced)).sqrt() <= root
    }
  } by {
    total_covers_rays(bundle, plane, f)
    weight_keeps_sign(bundle.coverage, total(bundle, plane, f))
    weight_keeps_order(bundle.coverage, f(stray_of(ray, bundle, plane)), total(bundle, plane, f))
    root_keeps_order(bundle.coverage * f(stray_of(ray, bundle, plane)), whole, whole_weight(traced))
  }
}

proof fn total_covers_rays(bundle: Bundle, plane: F64, f: fn(Stray) -> F64) {
  require every stray: Stray { not (f(stray) < 0.0) }

  spec whole = total(bundle, plane, f)
  claim not (whole < 0.0)
  claim if whole >= 0.0 {
    every ray in bundle.arrivals { f(stray_of(ray, bundle, plane)) <= whole }
  }

  sum_covers_items(bundle.arrivals, ray => f(stray_of(ray, bundle, plane)))
}
