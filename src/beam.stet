// Describes the rays to send through a lens, from distant points of light. launch.stet says where
// each one starts, and tracing.stet what becomes of it.
import ./aim
import ./design { Design }
import ./paraxial
import ./vector { Point, Vector }
import ./wide_beam { Anchor }

pub type RaysPerAngle = Int where 3 <= it <= 10_000, "must be 3 to 10000"
pub type FieldAngle = F64 where -89.0 <= it <= 89.0, "must be -89 to 89"  // degrees from the axis
pub type FieldAngles = List<FieldAngle> where 1 <= it.size <= 8, "must have 1 to 8 angles"

// In the wide beam, one ray goes through each point in each direction. An aimed beam spends as many
// on just the light that passes the stop, in each direction where it can.
pub data Beam {
  directions: List<Vector>,
  points: List<Point>,  // the wide beam's pattern
  anchor: Anchor,       // where that pattern belongs
  is_aimed: Bool,
  stop: Int,  // the surface to aim through, which is the design's stop
}

// Returns a beam for the design, and for any lens that is made from it.
pub fn Beam.new(design: Design, rays: RaysPerAngle, angles: FieldAngles, is_aimed: Bool) -> Beam {
  claim result.is_aimed == is_aimed
  claim result.size() == rays * angles.size
  claim result.points.size == rays and result.directions.size == angles.size
  claim every i, degrees in angles {
    slant = degrees.to_radians()
    identical(result.directions[i], Vector { x: 0.0, y: slant.sin(), z: slant.cos() })
  }

  directions = angles.map(degrees => {
    Vector { x: 0.0, y: degrees.to_radians().sin(), z: degrees.to_radians().cos() }
  })

  stop = paraxial.stop(design)
  anchor = Anchor.of(design, stop)
  Beam { directions, points: wide_beam.pattern(rays), anchor, is_aimed, stop: stop.surface }
}

pub fn Beam.size(self) -> Int { @points.size * @directions.size }

// Returns about how many rays are traced for each lens, including those that only find the aim.
pub fn Beam.effort(self) -> Int {
  @size() + if @is_aimed { aim.usual_rays * @directions.size } else { 0 }
}
