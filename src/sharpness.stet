// What light, blur and best focus mean, in terms of the rays that arrive. Claims hold spot.stet to
// these definitions, so they share no code and no constant with it.
//
// `plane` is the z of the lens's last vertex, and a `distance` is measured from there.
part proofs/sharpness

import ./lens { Ray }
import ./spot { Spot, Stray }
import ./tracing { Bundle, TracedBeam }

pub spec fn is_measurable(traced: TracedBeam) -> Bool {
  every bundle in traced.bundles { bundle.arrivals.size >= 3 }
}

// Each ray stands for an equal part of the area that its bundle was spread over.
pub spec fn arriving_area(bundle: Bundle) -> F64 {
  bundle.area * F64(bundle.rays.arrived) / F64(bundle.rays.launched)
}

// Where a ray crosses the plane, and its slopes.
pub spec fn path_of(ray: Ray, plane: F64) -> Stray {
  (dx, dy) = (ray.direction.x / ray.direction.z, ray.direction.y / ray.direction.z)
  ahead = plane - ray.point.z
  Stray { x: ray.point.x + dx * ahead, y: ray.point.y + dy * ahead, dx, dy }
}

// A ray's path, less the average path of all the rays from its angle.
pub spec fn stray_of(ray: Ray, bundle: Bundle, plane: F64) -> Stray {
  own = path_of(ray, plane)
  count = F64(bundle.arrivals.size)
  Stray {
    x: own.x - bundle.arrivals.sum(other => path_of(other, plane).x) / count,
    y: own.y - bundle.arrivals.sum(other => path_of(other, plane).y) / count,
    dx: own.dx - bundle.arrivals.sum(other => path_of(other, plane).dx) / count,
    dy: own.dy - bundle.arrivals.sum(other => path_of(other, plane).dy) / count,
  }
}

pub spec fn total(bundle: Bundle, plane: F64, f: fn(Stray) -> F64) -> F64 {
  bundle.arrivals.sum(ray => f(stray_of(ray, bundle, plane)))
}

// Each angle weighs the share of its wide beam that would arrive. Every angle has as many rays, so
// a ray weighs its bundle's coverage, which is 1 if it wasn't aimed.
pub spec fn mean(traced: TracedBeam, plane: F64, f: fn(Stray) -> F64) -> F64 {
  traced.bundles.sum(bundle => bundle.coverage * total(bundle, plane, f)) / whole_weight(traced)
}

pub spec fn whole_weight(traced: TracedBeam) -> F64 {
  traced.bundles.sum(bundle => bundle.coverage * F64(bundle.arrivals.size))
}

// The square of how far a ray lands from the center of its angle's spot.
pub spec fn squared_miss(stray: Stray, distance: F64) -> F64 {
  (x, y) = (stray.x + stray.dx * distance, stray.y + stray.dy * distance)
  x * x + y * y
}

pub spec fn blur_at(traced: TracedBeam, plane: F64, distance: F64) -> F64 {
  mean(traced, plane, stray => squared_miss(stray, distance)).sqrt()
}

// A small blur can't hide a wild ray: one that has an nth of the weight can't miss by more than
// root n blurs.
pub proof fn no_ray_is_hidden(traced: TracedBeam, plane: F64, distance: F64) {
  spec blur = blur_at(traced, plane, distance)
  claim blur.is_nan() or every bundle in traced.bundles {
    every ray in bundle.arrivals {
      (
        bundle.coverage * squared_miss(stray_of(ray, bundle, plane), distance)
          / whole_weight(traced)
      ).sqrt() <= blur
    }
  }

  mean_covers_rays(traced, plane, stray => squared_miss(stray, distance))
}

pub spec fn angle_blur_at(bundle: Bundle, plane: F64, distance: F64) -> F64 {
  (total(bundle, plane, stray => squared_miss(stray, distance)) / F64(bundle.arrivals.size)).sqrt()
}

pub spec fn squared_slope(stray: Stray) -> F64 { stray.dx * stray.dx + stray.dy * stray.dy }

pub spec fn outward_drift(stray: Stray) -> F64 { stray.x * stray.dx + stray.y * stray.dy }

// The square of the blur at distance d is a * d^2 + 2 * b * d + c, which is least at -b / a. There
// is no focus if the rays are parallel, or if that isn't behind the lens.
pub spec fn best_focus(traced: TracedBeam, plane: F64) -> F64? {
  a = mean(traced, plane, squared_slope)
  b = mean(traced, plane, outward_drift)
  is_parallel = a.sqrt() < 1e-9
  if is_measurable(traced) and not is_parallel and -b / a > 0.0 { -b / a } else { none }
}

// Whether `found` is the spot on a sensor at this distance. With no distance, there is no spot.
pub spec fn is_spot_at(found: Spot?, traced: TracedBeam, plane: F64, sensor: F64?) -> Bool {
  distance = sensor else return found is none
  found is some(spot)
    and identical(spot.distance, distance)
    and identical(spot.blur, blur_at(traced, plane, distance))
    and spot.blur_by_angle.size == traced.bundles.size
    and every i, bundle in traced.bundles {
      identical(spot.blur_by_angle[i], angle_blur_at(bundle, plane, distance))
    }
}
