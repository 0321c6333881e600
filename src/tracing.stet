// Traces a beam through a lens, and counts what becomes of each ray.
import ./beam { Beam }
import ./launch { Coverage, Launch }
import ./lens { Fate, Lens, Ray }
import ./vector { Vector }

pub data RayCounts { launched: Int = 0, arrived: Int = 0, blocked: Int = 0, reflected: Int = 0 }

pub spec fn RayCounts.adds_up(self) -> Bool {
  @arrived >= 0
    and @blocked >= 0
    and @reflected >= 0
    and @launched == @arrived + @blocked + @reflected
}

pub fn RayCounts.plus(self, other: RayCounts) -> RayCounts {
  RayCounts {
    launched: @launched + other.launched,
    arrived: @arrived + other.arrived,
    blocked: @blocked + other.blocked,
    reflected: @reflected + other.reflected,
  }
}

// What became of the rays from one field angle.
pub data Bundle {
  rays: RayCounts,
  arrivals: List<Ray>,
  area: F64,  // that the rays were spread over, measured square to the beam
  coverage: Coverage,
}

// Returns the area of the incoming light that arrives.
pub fn Bundle.light(self) -> F64 { @area * F64(@rays.arrived) / F64(@rays.launched) }

// What became of a whole beam.
pub data TracedBeam { rays: RayCounts, bundles: List<Bundle> }

pub fn TracedBeam.of(beam: Beam, lens: Lens) -> TracedBeam {
  claim result.rays.adds_up() and result.rays.launched == beam.size()
  claim result.rays.arrived == result.bundles.sum(bundle => bundle.rays.arrived)
  claim result.rays.blocked == result.bundles.sum(bundle => bundle.rays.blocked)
  claim result.rays.reflected == result.bundles.sum(bundle => bundle.rays.reflected)
  claim result.bundles.size == beam.directions.size
  claim every i, bundle in result.bundles {
    identical(
      bundle,
      trace_bundle(lens, Launch.of(beam, lens, beam.directions[i]), beam.directions[i]),
    )
  }

  var rays = RayCounts {}, bundles = List<Bundle>()
  for direction in beam.directions {
    bundle = trace_bundle(lens, Launch.of(beam, lens, direction), direction)
    rays = rays.plus(bundle.rays)
    bundles.push(bundle)
  }

  TracedBeam { rays, bundles }
}

fn trace_bundle(lens: Lens, launch: Launch, direction: Vector) -> Bundle {
  spec points = launch.points
  claim identical(result.area, launch.area) and identical(result.coverage, launch.coverage)
  claim result.rays.adds_up() and result.rays.launched == points.size
  claim result.rays.arrived == result.arrivals.size
  claim result.rays.blocked
    == points.count(point => lens.trace(Ray { point, direction }) is :blocked)
  claim result.rays.reflected
    == points.count(point => lens.trace(Ray { point, direction }) is :reflected)
  claim identical(result.arrivals, points.filter_map(point => arrival(lens.trace(Ray {
    point,
    direction,
  }))))

  var arrivals = List<Ray>(), blocked = 0, reflected = 0
  for point in launch.points {
    match lens.trace(Ray { point, direction }) {
      :arrived(ray) => arrivals.push(ray)
      :blocked => blocked += 1
      :reflected => reflected += 1
    }
  }

  rays = RayCounts { launched: launch.points.size, arrived: arrivals.size, blocked, reflected }
  Bundle { rays, arrivals, area: launch.area, coverage: launch.coverage }
}

spec fn arrival(fate: Fate) -> Ray? {
  if fate is :arrived(ray) { ray } else { none }
}
