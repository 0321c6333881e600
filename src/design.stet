// A lens design, as an engineer lists it. Lengths are in millimeters, and light travels from the
// first surface to the last, beginning in air.
import json { Json }

pub const max_surfaces = 64
pub const min_opening = 0.001
pub const max_opening = 10_000.0

// One over the radius. It's positive if the center of the sphere lies toward the sensor.
pub type Curvature = F64 where -2.0 <= it <= 2.0, "must be -2 to 2"
pub type Gap = F64 where 0.0 <= it <= 10_000.0, "must be 0 to 10000"
pub type Diameter = F64 where min_opening <= it <= max_opening, "must be 0.001 to 10000"
pub type RefractiveIndex = F64 where 1.0 <= it <= 5.0, "must be 1 to 5"

pub const air = 1.0

pub data Surface is Json {
  curvature: Curvature,
  gap: Gap,                // to the next surface, or from the last one to the sensor
  opening: Diameter,       // Rays that meet the surface outside this are blocked.
  index: RefractiveIndex,  // of what fills the gap
} where fits_sphere(opening, curvature), "has an opening that is wider than its sphere"

pub fn fits_sphere(opening: F64, curvature: F64) -> Bool { curvature.abs() * opening <= 2.0 }

pub data Design is Json { surfaces: List<Surface> }
  where 1 <= surfaces.size <= max_surfaces, "must have 1 to 64 surfaces"
