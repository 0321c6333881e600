// Where a design focuses rays that stay close to its axis.
import ./design { Design, air }

// A weaker lens than this, in 1/mm, can't be told from an afocal one through the rounding errors.
const least_power = 1e-12

pub data Focus {
  focal_length: F64,  // negative if the lens diverges
  back_focus: F64,    // from the last surface to the focal point, and negative if that's virtual
}

// Returns none if the design is afocal, as a window or a telescope is.
pub fn focus(design: Design) -> Focus? {
  // This follows a ray that comes in level, at a height of 1. `descent` is how fast it nears the
  // axis, times the index of what it's in.
  var height = 1.0, descent = 0.0, index = air, gap = 0.0
  for surface in design.surfaces {
    height -= gap * descent / index
    descent += height * surface.curvature * (surface.index - index)
    index = surface.index
    gap = surface.gap
  }

  if descent.abs() < least_power { return none }
  Focus { focal_length: 1.0 / descent, back_focus: height * index / descent }
}
