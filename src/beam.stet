// Launches rays from distant points of light, and counts what becomes of each.
import ./aim
import ./approach { Approach }
import ./design { Design }
import ./lens { Fate, Lens, Ray }
import ./outline { Outline }
import ./paraxial
import ./vector { Point, Vector }
import ./wide_beam { Anchor }

pub type RaysPerAngle = Int where 3 <= it <= 10_000, "must be 3 to 10000"
pub type FieldAngle = F64 where -89.0 <= it <= 89.0, "must be -89 to 89"  // degrees from the axis
pub type FieldAngles = List<FieldAngle> where 1 <= it.size <= 8, "must have 1 to 8 angles"

// In the wide beam, one ray goes through each point in each direction. An aimed beam spends as many
// on just the light that passes the stop, in each direction where it can.
pub data Beam {
  directions: List<Vector>,
  points: List<Point>,  // the wide beam's pattern
  anchor: Anchor,       // where that pattern belongs
  is_aimed: Bool,
  stop: Int,  // the surface to aim through, which is the design's stop
}

// Returns a beam for the design, and for any lens that is made from it.
pub fn Beam.new(design: Design, rays: RaysPerAngle, angles: FieldAngles, is_aimed: Bool) -> Beam {
  claim result.is_aimed == is_aimed
  claim result.size() == rays * angles.size
  claim result.points.size == rays and result.directions.size == angles.size
  claim every i, degrees in angles {
    slant = degrees.to_radians()
    identical(result.directions[i], Vector { x: 0.0, y: slant.sin(), z: slant.cos() })
  }

  directions = angles.map(degrees => {
    Vector { x: 0.0, y: degrees.to_radians().sin(), z: degrees.to_radians().cos() }
  })

  stop = paraxial.stop(design)
  anchor = Anchor.of(design, stop)
  Beam { directions, points: wide_beam.pattern(rays), anchor, is_aimed, stop: stop.surface }
}

pub fn Beam.size(self) -> Int { @points.size * @directions.size }

// Returns about how many rays are traced for each lens, including those that only find the aim.
pub fn Beam.effort(self) -> Int {
  @size() + if @is_aimed { aim.usual_rays * @directions.size } else { 0 }
}

// The share of the wide beam that some rays are spread over. Each of them weighs that much in a
// blur.
pub type Coverage = F64 where 0.0 < it <= 1.0

// Where the rays from one direction are launched.
data Launch {
  points: List<Vector>,  // one on each ray
  area: F64,             // that they're spread over, measured square to the beam
  coverage: Coverage,
}

// A distant light fills an opening wherever it is, so the rays are launched at the lens as it was
// made, and not as it was designed.
fn Beam.launch(self, lens: Lens, direction: Vector) -> Launch {
  claim result.points.size == @points.size
  claim @is_aimed or result.coverage == 1.0

  outline = Outline.of(lens.faces[0], direction)
  approach = Approach { faces: lens.faces[..@stop + 1], outline, direction }
  (pattern, coverage) = if @is_aimed and aim.find(approach) is some(fan) {
    (fan.spread(@points.size), fan.coverage())
  } else {
    (@anchor.place(@points, lens, outline, direction), 1.0)
  }

  Launch {
    points: pattern.map(point => outline.at(point)),
    area: outline.area() * coverage,
    coverage,
  }
}

pub data RayCounts { launched: Int = 0, arrived: Int = 0, blocked: Int = 0, reflected: Int = 0 }

pub spec fn RayCounts.adds_up(self) -> Bool {
  @arrived >= 0
    and @blocked >= 0
    and @reflected >= 0
    and @launched == @arrived + @blocked + @reflected
}

pub fn RayCounts.plus(self, other: RayCounts) -> RayCounts {
  RayCounts {
    launched: @launched + other.launched,
    arrived: @arrived + other.arrived,
    blocked: @blocked + other.blocked,
    reflected: @reflected + other.reflected,
  }
}

// What became of the rays from one field angle.
pub data Bundle {
  rays: RayCounts,
  arrivals: List<Ray>,
  area: F64,  // that the rays were spread over, measured square to the beam
  coverage: Coverage,
}

// Returns the area of the incoming light that arrives.
pub fn Bundle.light(self) -> F64 { @area * F64(@rays.arrived) / F64(@rays.launched) }

// What became of a whole beam.
pub data TracedBeam { rays: RayCounts, bundles: List<Bundle> }

pub fn Beam.shine_through(self, lens: Lens) -> TracedBeam {
  claim result.rays.adds_up() and result.rays.launched == @size()
  claim result.rays.arrived == result.bundles.sum(bundle => bundle.rays.arrived)
  claim result.rays.blocked == result.bundles.sum(bundle => bundle.rays.blocked)
  claim result.rays.reflected == result.bundles.sum(bundle => bundle.rays.reflected)
  claim result.bundles.size == @directions.size
  claim every i, bundle in result.bundles {
    identical(bundle, trace_bundle(lens, @launch(lens, @directions[i]), @directions[i]))
  }

  var rays = RayCounts {}, bundles = List<Bundle>()
  for direction in @directions {
    bundle = trace_bundle(lens, @launch(lens, direction), direction)
    rays = rays.plus(bundle.rays)
    bundles.push(bundle)
  }

  TracedBeam { rays, bundles }
}

fn trace_bundle(lens: Lens, launch: Launch, direction: Vector) -> Bundle {
  spec points = launch.points
  claim identical(result.area, launch.area) and identical(result.coverage, launch.coverage)
  claim result.rays.adds_up() and result.rays.launched == points.size
  claim result.rays.arrived == result.arrivals.size
  claim result.rays.blocked
    == points.count(point => lens.trace(Ray { point, direction }) is :blocked)
  claim result.rays.reflected
    == points.count(point => lens.trace(Ray { point, direction }) is :reflected)
  claim identical(result.arrivals, points.filter_map(point => arrival(lens.trace(Ray {
    point,
    direction,
  }))))

  var arrivals = List<Ray>(), blocked = 0, reflected = 0
  for point in launch.points {
    match lens.trace(Ray { point, direction }) {
      :arrived(ray) => arrivals.push(ray)
      :blocked => blocked += 1
      :reflected => reflected += 1
    }
  }

  rays = RayCounts { launched: launch.points.size, arrived: arrivals.size, blocked, reflected }
  Bundle { rays, arrivals, area: launch.area, coverage: launch.coverage }
}

spec fn arrival(fate: Fate) -> Ray? {
  if fate is :arrived(ray) { ray } else { none }
}
