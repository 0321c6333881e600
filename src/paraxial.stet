// What a design does to rays that stay close to its axis.
import ./design { Design, air }

// A weaker lens than this, in 1/mm, can't be told from an afocal one through the rounding errors.
const least_power = 1e-12

pub data Focus {
  focal_length: F64,  // negative if the lens diverges
  back_focus: F64,    // from the last surface to the focal point, and negative if that's virtual
  stop: Int,          // the stop's position in the design, from 0
  f_number: F64,
}

// The path of a ray that comes in level, at a height of 1.
data LevelRay {
  heights: List<F64>,  // at each surface
  descent: F64,        // how fast it nears the axis at the end, times the index of what it's in
}

fn LevelRay.through(design: Design) -> LevelRay {
  var heights = List<F64>(), height = 1.0, descent = 0.0, index = air, gap = 0.0
  for surface in design.surfaces {
    height -= gap * descent / index
    descent += height * surface.curvature * (surface.index - index)
    index = surface.index
    gap = surface.gap
    heights.push(height)
  }

  LevelRay { heights, descent }
}

// Returns none if the design is afocal, as a window or a telescope is.
pub fn focus(design: Design) -> Focus? {
  claim if result is some(found) { found.stop == stop(design).surface }

  LevelRay { heights, descent } = LevelRay.through(design)
  if descent.abs() < least_power { return none }

  last = design.surfaces.size - 1
  back_focus = heights[last] * design.surfaces[last].index / descent
  focal_length = 1.0 / descent
  Stop { surface, scale } = stop(design)
  beam_width = design.surfaces[surface].opening / scale.abs()
  Focus { focal_length, back_focus, stop: surface, f_number: focal_length.abs() / beam_width }
}

// The first surface whose opening lets the narrowest beam through. Moving a ray by 1 mm as it comes
// in moves it by `scale` there.
pub data Stop { surface: Int, scale: F64 }

pub fn stop(design: Design) -> Stop {
  heights = LevelRay.through(design).heights
  surface = List
      .filled_by(heights.size, i => design.surfaces[i].opening / heights[i].abs())
      .find_min_by(width => width)
    else panic("a design has a surface")
  Stop { surface, scale: heights[surface] }
}
