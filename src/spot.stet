// Measures the spots that a beam makes on a sensor, and finds where they are smallest.
part proofs/spot

import json { Json }
import ./beam { Beam }
import ./design { Design }
import ./lens { Lens }
import ./sharpness { best_focus, is_measurable, is_spot_at, path_of, stray_of }
import ./tracing { Bundle, RayCounts, TracedBeam }

// Any two rays come close together somewhere, so it takes three to show a blur.
const min_arrivals = 3

// Rays whose slopes differ by less than this are parallel, but for rounding errors.
const least_convergence = 1e-9

// A blur is the root mean square of the rays' distances from the center of their angle's spot.
pub data Spot {
  distance: F64,  // of the sensor, from the last surface
  blur: F64,
  blur_by_angle: List<F64>,
}

// How a ray strays from the average of its bundle: by (x, y) in the plane of the last vertex, and
// by (dx, dy) more for each millimeter beyond that.
pub data Stray { x: F64, y: F64, dx: F64, dy: F64 }

// The strays from one field angle. Each weighs its bundle's coverage.
data Spray { strays: List<Stray>, coverage: F64 }

// The rays behind a lens. `plane` is the z of its last vertex.
pub type Image {
  sprays: List<Spray>,
  pub readonly traced: ProofOnly<TracedBeam>,
  pub readonly plane: ProofOnly<F64>,
}
  claim is_measurable(@traced)
  claim @sprays.size == @traced.bundles.size and every i, bundle in @traced.bundles {
    are_strays_of(@sprays[i].strays, bundle, @plane)
      and identical(@sprays[i].coverage, bundle.coverage)
  }

// No ray that arrives is left out of a blur, and none is counted twice.
spec fn are_strays_of(found: [Stray], bundle: Bundle, plane: F64) -> Bool {
  found.size == bundle.arrivals.size
    and every i, ray in bundle.arrivals { identical(found[i], stray_of(ray, bundle, plane)) }
}

// Returns none if some angle has too few arrivals, since a blur that left that angle out would
// flatter the lens.
pub fn Image.of(lens: Lens, traced: TracedBeam) -> Image? {
  claim (result is not none) == is_measurable(traced)
  claim if result is some(image) {
    identical(image.traced, traced) and identical(image.plane, lens.last_vertex)
  }

  if traced.bundles.any(bundle => bundle.arrivals.size < min_arrivals) { return none }
  Image {
    sprays: traced.bundles.map(bundle => Spray {
      strays: strays(bundle, lens.last_vertex),
      coverage: bundle.coverage,
    }),
    traced: proof_only(traced),
    plane: proof_only(lens.last_vertex),
  }
}

fn strays(bundle: Bundle, plane: F64) -> List<Stray> {
  claim are_strays_of(result, bundle, plane)

  var paths = bundle.arrivals.map(ray => {
    (dx, dy) = (ray.direction.x / ray.direction.z, ray.direction.y / ray.direction.z)
    to_plane = plane - ray.point.z
    Stray { x: ray.point.x + dx * to_plane, y: ray.point.y + dy * to_plane, dx, dy }
  })

  count = F64(paths.size)
  (x, y) = (paths.sum(path => path.x) / count, paths.sum(path => path.y) / count)
  (dx, dy) = (paths.sum(path => path.dx) / count, paths.sum(path => path.dy) / count)
  proof same_sum(paths, path => path.x, bundle.arrivals, ray => path_of(ray, plane).x)
  proof same_sum(paths, path => path.y, bundle.arrivals, ray => path_of(ray, plane).y)
  proof same_sum(paths, path => path.dx, bundle.arrivals, ray => path_of(ray, plane).dx)
  proof same_sum(paths, path => path.dy, bundle.arrivals, ray => path_of(ray, plane).dy)
  for edit path in paths {
    path = Stray { x: path.x - x, y: path.y - y, dx: path.dx - dx, dy: path.dy - dy }
  }

  paths
}

fn Stray.squared_at(self, distance: F64) -> F64 {
  (x, y) = (@x + @dx * distance, @y + @dy * distance)
  x * x + y * y
}

inline fn Image.mean(self, f: fn(Stray) -> F64) -> F64 {
  @sprays.sum(spray => spray.coverage * spray.strays.sum(f))
    / @sprays.sum(spray => spray.coverage * F64(spray.strays.size))
}

pub fn Image.spot_at(self, distance: F64) -> Spot {
  claim is_spot_at(result, @traced, @plane, distance)

  proof same_totals(
    self,
    stray => stray.squared_at(distance),
    stray => sharpness.squared_miss(stray, distance),
  )
  Spot {
    distance,
    blur: @mean(stray => stray.squared_at(distance)).sqrt(),
    blur_by_angle: @sprays.map(spray => {
      (spray.strays.sum(stray => stray.squared_at(distance)) / F64(spray.strays.size)).sqrt()
    }),
  }
}

// Returns the spot on the one flat sensor that has the least blur over all the angles. Returns none
// if the rays don't converge behind the lens.
pub fn Image.best_spot(self) -> Spot? {
  claim if result is some(spot) { spot.distance > 0.0 }
  claim is_spot_at(result, @traced, @plane, best_focus(@traced, @plane))

  proof same_totals(
    self,
    stray => stray.dx * stray.dx + stray.dy * stray.dy,
    sharpness.squared_slope,
  )
  proof same_totals(self, stray => stray.x * stray.dx + stray.y * stray.dy, sharpness.outward_drift)

  // The blur's square is a parabola in the distance, and this is its lowest point.
  convergence = @mean(stray => stray.dx * stray.dx + stray.dy * stray.dy)
  prove identical(convergence, sharpness.mean(@traced, @plane, sharpness.squared_slope))
  if convergence.sqrt() < least_convergence { return none }
  distance = -@mean(stray => stray.x * stray.dx + stray.y * stray.dy) / convergence
  prove identical(distance, -sharpness.mean(@traced, @plane, sharpness.outward_drift) / convergence)
  if distance > 0.0 { @spot_at(distance) } else { none }
}

pub data Measurement {
  rays: RayCounts,
  arrived_by_angle: List<Int>,
  light_by_angle: List<F64>,  // in square millimeters
  at_sensor: Spot?,
  at_best_focus: Spot?,
}

pub Measurement is Json { writes_null = true }

// Measures a design as it's listed, with no errors.
pub fn measure(design: Design, beam: Beam) -> Measurement {
  claim result.rays.adds_up() and result.rays.launched == beam.size()
  claim result.describes(
    design,
    TracedBeam.of(beam, Lens.new(design)),
    Lens.new(design).last_vertex,
  )

  lens = Lens.new(design)
  traced = TracedBeam.of(beam, lens)
  image = Image.of(lens, traced)
  Measurement {
    rays: traced.rays,
    arrived_by_angle: traced.bundles.map(bundle => bundle.rays.arrived),
    light_by_angle: traced.bundles.map(bundle => bundle.light()),
    at_sensor: image?.spot_at(design.surfaces[design.surfaces.size - 1].gap),
    at_best_focus: image?.best_spot(),
  }
}

spec fn Measurement.describes(self, design: Design, traced: TracedBeam, plane: F64) -> Bool {
  sensor: F64? = if is_measurable(traced) {
    design.surfaces[design.surfaces.size - 1].gap
  } else {
    none
  }

  @rays == traced.rays
    and @arrived_by_angle == traced.bundles.map(bundle => bundle.rays.arrived)
    and identical(@light_by_angle, traced.bundles.map(bundle => sharpness.arriving_area(bundle)))
    and is_spot_at(@at_sensor, traced, plane, sensor)
    and is_spot_at(@at_best_focus, traced, plane, best_focus(traced, plane))
}
