// Widens or narrows a design's stop to give an f-number.
import ./design { Design, Diameter, Surface, fits_sphere, max_opening, min_opening }
import ./paraxial { Stop }

pub type FNumber = F64 where it > 0.0, "must be a number above 0"

const relative_tolerance = 1e-9

pub data Adjusted { design: Design, stop: Int, opening: Diameter }

// Whether this is the original design, but for the opening of its stop, which is still the stop.
pub spec fn Adjusted.is_made_from(self, original: Design) -> Bool {
  @stop == paraxial.stop(original).surface
    and @stop == paraxial.stop(@design).surface
    and @design.surfaces.size == original.surfaces.size
    and every i, before in original.surfaces {
      after = @design.surfaces[i]
      identical(after.curvature, before.curvature)
        and identical(after.gap, before.gap)
        and identical(after.index, before.index)
        and identical(after.opening, if i == @stop { @opening } else { before.opening })
    }
}

// Whether `focus` gives this f-number, to one part in a billion. So the lens is no slower.
pub spec fn Adjusted.has_f_number(self, asked: F64) -> Bool {
  paraxial.focus(@design) is some(found) and (found.f_number - asked).abs() <= 1e-9 * asked
}

pub type ApertureError =
  | afocal
  | out_of_reach(F64)  // the nearest f-number that can be reached

// Returns a copy of the design that has this f-number, and still has the same stop.
pub fn set_f_number(design: Design, f_number: FNumber) -> Adjusted fails ApertureError {
  claim if succeeds {
    result.is_made_from(design) and result.has_f_number(f_number)
  }

  claim (fails ApertureError.afocal) == (paraxial.focus(design) is none)

  focus = paraxial.focus(design) else fail ApertureError.afocal
  Stop { surface: stop, scale } = paraxial.stop(design)
  wanted = focus.focal_length.abs() / f_number * scale.abs()
  opening = nearest_allowed(design, stop, wanted.clamp(min_opening, max_opening))

  adjusted = with_opening(design, stop, opening)
  reached = paraxial.focus(adjusted)?.f_number else panic("an opening doesn't change the focus")
  if not reached.is_near(f_number, relative_tolerance * f_number) {
    fail ApertureError.out_of_reach(reached)
  }

  Adjusted { design: adjusted, stop, opening }
}

// Returns the opening nearest to `wanted` that the stop can have. The end of its range is found by
// bisection, since a formula could round to just past it.
fn nearest_allowed(design: Design, stop: Int, wanted: Diameter) -> Diameter {
  require stop == paraxial.stop(design).surface
  claim is_allowed(design, stop, result)

  if is_allowed(design, stop, wanted) { return wanted }

  var allowed: Diameter = design.surfaces[stop].opening, too_wide: Diameter = wanted
  loop {
    middle = (allowed + too_wide) / 2.0
    if not (allowed < middle < too_wide) { return allowed }
    if is_allowed(design, stop, middle) { allowed = middle } else { too_wide = middle }
  }
}

// Whether the surface can have this opening, and still be the stop.
fn is_allowed(design: Design, stop: Int, opening: Diameter) -> Bool {
  fits_sphere(opening, design.surfaces[stop].curvature)
    and paraxial.stop(with_opening(design, stop, opening)).surface == stop
}

fn with_opening(design: Design, at: Int, opening: Diameter) -> Design {
  var surfaces = design.surfaces
  surfaces[at] = Surface { ..surfaces[at], opening }
  Design { surfaces }
}
