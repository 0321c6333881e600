part of spot

// Floats that are the same, and in the same order, have the same sum.
proof fn same_sum<A: Exact, B: Exact>(xs: [A], f: fn(A) -> F64, ys: [B], g: fn(B) -> F64) {
  require xs.size == ys.size, every i in 0..xs.size { identical(f(xs[i]), g(ys[i])) }
  claim identical(xs.sum(f), ys.sum(g))

  if xs.size > 0 { same_sum(xs[..xs.size - 1], f, ys[..ys.size - 1], g) }
}

// Adding up `f` over an image's strays is adding up its twin `g` over the rays that they came from.
proof fn same_totals(image: Image, f: fn(Stray) -> F64, g: fn(Stray) -> F64) {
  require every stray: Stray { identical(f(stray), g(stray)) }

  spec bundles = image.traced.bundles
  claim every i, bundle in bundles {
    identical(image.sprays[i].strays.sum(f), sharpness.total(bundle, image.plane, g))
  }

  claim identical(
    image.sprays.sum(each => each.coverage * each.strays.sum(f))
      / image.sprays.sum(each => each.coverage * F64(each.strays.size)),
    sharpness.mean(image.traced, image.plane, g),
  )

  prove every i, bundle in bundles {
    identical(image.sprays[i].strays.sum(f), sharpness.total(bundle, image.plane, g))
  } by {
    same_sum(
      image.sprays[i].strays,
      f,
      bundle.arrivals,
      ray => g(stray_of(ray, bundle, image.plane)),
    )
  }

  same_sum(
    image.sprays,
    each => each.coverage * each.strays.sum(f),
    bundles,
    bundle => bundle.coverage * sharpness.total(bundle, image.plane, g),
  )
  same_sum(
    image.sprays,
    each => each.coverage * F64(each.strays.size),
    bundles,
    bundle => bundle.coverage * F64(bundle.arrivals.size),
  )
}
