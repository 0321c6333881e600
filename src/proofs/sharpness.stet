part of sharpness

// `not (x < 0.0)` lets a NaN through, which then spoils every sum that it's in.

proof fn sum_of_two(a: F64, b: F64) {
  require not (a < 0.0), not (b < 0.0)
  claim not (a + b < 0.0)
  claim if a + b >= 0.0 { a <= a + b and b <= a + b }
}

proof fn sum_covers_items<T: Exact>(xs: [T], f: fn(T) -> F64) {
  require every x in xs { not (f(x) < 0.0) }
  claim not (xs.sum(f) < 0.0)
  claim if xs.sum(f) >= 0.0 {
    every x in xs { f(x) <= xs.sum(f) }
  }

  if xs.size > 0 {
    sum_covers_items(xs[..xs.size - 1], f)
    sum_of_two(xs[..xs.size - 1].sum(f), f(xs[xs.size - 1]))
  }
}

proof fn root_keeps_order(part: F64, whole: F64, count: F64) {
  require count >= 1.0, 0.0 <= part <= whole, not (whole / count).sqrt().is_nan()
  claim (part / count).sqrt() <= (whole / count).sqrt()
}

proof fn at_least_one(count: Size) {
  require count >= 1
  claim F64(count) >= 1.0
}

proof fn mean_covers_rays(light: Light, plane: F64, f: fn(Stray) -> F64) {
  require every stray: Stray { not (f(stray) < 0.0) }

  spec root = mean(light, plane, f).sqrt()
  claim root.is_nan() or every bundle in light.bundles {
    every ray in bundle.arrivals {
      (bundle.coverage * f(stray_of(ray, bundle, plane)) / whole_weight(light)).sqrt() <= root
    }
  }

  prove every bundle in light.bundles { not (total(bundle, plane, f) < 0.0) } by {
    total_covers_rays(bundle, plane, f)
  }

  sum_covers_items(light.bundles, bundle => bundle.coverage * total(bundle, plane, f))
  if root.is_nan() { return }
  whole = light.bundles.sum(bundle => bundle.coverage * total(bundle, plane, f))
  prove whole >= 0.0
  prove every bundle in light.bundles {
    every ray in bundle.arrivals {
      (bundle.coverage * f(stray_of(ray, bundle, plane)) / whole_weight(light)).sqrt() <= root
    }
  } by {
    total_covers_rays(bundle, plane, f)
    at_least_one(light.bundles.sum(each => each.arrivals.size))
    root_keeps_order(bundle.coverage * f(stray_of(ray, bundle, plane)), whole, whole_weight(light))
  }
}

proof fn total_covers_rays(bundle: Bundle, plane: F64, f: fn(Stray) -> F64) {
  require every stray: Stray { not (f(stray) < 0.0) }

  spec whole = total(bundle, plane, f)
  claim not (whole < 0.0)
  claim if whole >= 0.0 {
    every ray in bundle.arrivals { f(stray_of(ray, bundle, plane)) <= whole }
  }

  sum_covers_items(bundle.arrivals, ray => f(stray_of(ray, bundle, plane)))
}
