// Launches rays from distant points of light, and counts what becomes of each.
import math { pi }
import ./design { Design }
import ./lens { Fate, Lens, Ray }
import ./vector { Vector }

pub type RaysPerAngle = Int where 3 <= it <= 10_000, "must be 3 to 10000"
pub type FieldAngle = F64 where -89.0 <= it <= 89.0, "must be -89 to 89"  // degrees from the axis
pub type FieldAngles = List<FieldAngle> where 1 <= it.size <= 8, "must have 1 to 8 angles"

// One ray goes through each point in each direction.
pub data Beam { points: List<Vector>, directions: List<Vector> }

// Returns a beam that fills the design's first opening evenly.
pub fn Beam.new(design: Design, rays: RaysPerAngle, angles: FieldAngles) -> Beam {
  claim result.size() == rays * angles.size
  claim result.points.size == rays and result.directions.size == angles.size
  claim every i, degrees in angles {
    slant = degrees.to_radians()
    identical(result.directions[i], Vector { x: 0.0, y: slant.sin(), z: slant.cos() })
  }

  // The points lie on the disc that the first surface's rim encloses, like a sunflower's seeds.
  first = design.surfaces[0]
  radius = first.opening / 2.0
  rim_sine = first.curvature * radius
  rim_z = rim_sine * radius / (1.0 + (1.0 - rim_sine * rim_sine).sqrt())
  golden_angle = pi * (3.0 - F64(5).sqrt())
  points = List.filled_by(rays, i => {
    distance = radius * ((F64(i) + 0.5) / F64(rays)).sqrt()
    turn = F64(i) * golden_angle
    Vector { x: distance * turn.cos(), y: distance * turn.sin(), z: rim_z }
  })

  directions = angles.map(degrees => {
    Vector { x: 0.0, y: degrees.to_radians().sin(), z: degrees.to_radians().cos() }
  })

  Beam { points, directions }
}

pub fn Beam.size(self) -> Int { @points.size * @directions.size }

pub data RayCounts { launched: Int = 0, arrived: Int = 0, blocked: Int = 0, reflected: Int = 0 }

pub spec fn RayCounts.adds_up(self) -> Bool {
  @arrived >= 0
    and @blocked >= 0
    and @reflected >= 0
    and @launched == @arrived + @blocked + @reflected
}

pub fn RayCounts.plus(self, other: RayCounts) -> RayCounts {
  RayCounts {
    launched: @launched + other.launched,
    arrived: @arrived + other.arrived,
    blocked: @blocked + other.blocked,
    reflected: @reflected + other.reflected,
  }
}

// What became of the rays from one field angle.
pub data Bundle { rays: RayCounts, arrivals: List<Ray> }

// What became of a whole beam.
pub data Light { rays: RayCounts, bundles: List<Bundle> }

pub fn Beam.shine_through(self, lens: Lens) -> Light {
  claim result.rays.adds_up() and result.rays.launched == @points.size * @directions.size
  claim result.rays.arrived == result.bundles.sum(bundle => bundle.rays.arrived)
  claim result.rays.blocked == result.bundles.sum(bundle => bundle.rays.blocked)
  claim result.rays.reflected == result.bundles.sum(bundle => bundle.rays.reflected)
  claim result.bundles.size == @directions.size
  claim every i, bundle in result.bundles {
    identical(bundle, trace_bundle(lens, @points, @directions[i]))
  }

  var rays = RayCounts {}, bundles = List<Bundle>()
  for direction in @directions {
    bundle = trace_bundle(lens, @points, direction)
    rays = rays.plus(bundle.rays)
    bundles.push(bundle)
  }

  Light { rays, bundles }
}

fn trace_bundle(lens: Lens, points: [Vector], direction: Vector) -> Bundle {
  claim result.rays.adds_up() and result.rays.launched == points.size
  claim result.rays.arrived == result.arrivals.size
  claim result.rays.blocked
    == points.count(point => lens.trace(Ray { point, direction }) is :blocked)
  claim result.rays.reflected
    == points.count(point => lens.trace(Ray { point, direction }) is :reflected)
  claim identical(result.arrivals, points.filter_map(point => arrival(lens.trace(Ray {
    point,
    direction,
  }))))

  var arrivals = List<Ray>(), blocked = 0, reflected = 0
  for point in points {
    match lens.trace(Ray { point, direction }) {
      :arrived(ray) => arrivals.push(ray)
      :blocked => blocked += 1
      :reflected => reflected += 1
    }
  }

  rays = RayCounts { launched: points.size, arrived: arrivals.size, blocked, reflected }
  Bundle { rays, arrivals }
}

spec fn arrival(fate: Fate) -> Ray? {
  if fate is :arrived(ray) { ray } else { none }
}
