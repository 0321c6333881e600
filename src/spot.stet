// Measures the spots that a beam makes on a sensor, and finds where they are smallest.
import json { Json }
import ./beam { Beam, Bundle, Light, RayCounts }
import ./design { Design }
import ./lens { Lens }

// Any two rays come close together somewhere, so it takes three to show a blur.
const min_arrivals = 3

// Rays whose slopes differ by less than this are parallel, but for rounding errors.
const least_convergence = 1e-9

// A blur is the root mean square of the rays' distances from the center of their angle's spot.
pub data Spot {
  distance: F64,  // of the sensor, from the last surface
  blur: F64,
  blur_by_angle: List<F64>,
}

// How a ray strays from the average of its bundle: by (x, y) in the plane of the last vertex, and
// by (dx, dy) more for each millimeter beyond that.
data Stray { x: F64, y: F64, dx: F64, dy: F64 }

// The light behind a lens, with a list of strays for each field angle.
pub type Image { bundles: List<List<Stray>> }

// Returns none if some angle has too few arrivals, since a blur that left that angle out would
// flatter the lens.
pub fn Image.of(lens: Lens, light: Light) -> Image? {
  claim (result is not none) == light.bundles.all(bundle => bundle.arrivals.size >= min_arrivals)

  if light.bundles.any(bundle => bundle.arrivals.size < min_arrivals) { return none }
  Image { bundles: light.bundles.map(bundle => strays(bundle, lens.last_vertex)) }
}

fn strays(bundle: Bundle, plane: F64) -> List<Stray> {
  var paths = bundle.arrivals.map(ray => {
    (dx, dy) = (ray.direction.x / ray.direction.z, ray.direction.y / ray.direction.z)
    to_plane = plane - ray.point.z
    Stray { x: ray.point.x + dx * to_plane, y: ray.point.y + dy * to_plane, dx, dy }
  })

  count = F64(paths.size)
  (x, y) = (paths.sum(path => path.x) / count, paths.sum(path => path.y) / count)
  (dx, dy) = (paths.sum(path => path.dx) / count, paths.sum(path => path.dy) / count)
  for edit path in paths {
    path = Stray { x: path.x - x, y: path.y - y, dx: path.dx - dx, dy: path.dy - dy }
  }

  paths
}

fn Stray.squared_at(self, distance: F64) -> F64 {
  (x, y) = (@x + @dx * distance, @y + @dy * distance)
  x * x + y * y
}

fn Image.mean(self, f: fn(Stray) -> F64) -> F64 {
  @bundles.sum(bundle => bundle.sum(f)) / F64(@bundles.sum(bundle => bundle.size))
}

pub fn Image.spot_at(self, distance: F64) -> Spot {
  claim identical(result.distance, distance)

  Spot {
    distance,
    blur: @mean(stray => stray.squared_at(distance)).sqrt(),
    blur_by_angle: @bundles.map(bundle => {
      (bundle.sum(stray => stray.squared_at(distance)) / F64(bundle.size)).sqrt()
    }),
  }
}

// Returns the spot on the one flat sensor that has the least blur over all the angles. Returns none
// if the rays don't converge behind the lens.
pub fn Image.best_spot(self) -> Spot? {
  claim if result is some(spot) { spot.distance > 0.0 }

  // The blur's square is a parabola in the distance, and this is its lowest point.
  convergence = @mean(stray => stray.dx * stray.dx + stray.dy * stray.dy)
  if convergence.sqrt() < least_convergence { return none }
  distance = -@mean(stray => stray.x * stray.dx + stray.y * stray.dy) / convergence
  if distance > 0.0 { @spot_at(distance) } else { none }
}

pub data Measurement {
  rays: RayCounts,
  arrived_by_angle: List<Int>,
  at_sensor: Spot?,
  at_best_focus: Spot?,
}

pub Measurement is Json { writes_null = true }

// Measures a design as it's listed, with no errors.
pub fn measure(design: Design, beam: Beam) -> Measurement {
  claim result.rays.adds_up() and result.rays.launched == beam.points.size * beam.directions.size

  lens = Lens.new(design)
  light = beam.shine_through(lens)
  image = Image.of(lens, light)
  Measurement {
    rays: light.rays,
    arrived_by_angle: light.bundles.map(bundle => bundle.rays.arrived),
    at_sensor: image?.spot_at(design.surfaces[design.surfaces.size - 1].gap),
    at_best_focus: image?.best_spot(),
  }
}
