// Finds a fan around the part of a beam that passes the stop, by following real rays.
import ./approach { Approach }
import ./fan { Fan }
import ./scout { Glint }
import ./vector { Point }

// About how many rays it takes to find a fan.
pub const usual_rays = 2000

// A side is split until the edge of the light is this near to its middle, as a share of the way
// from the center. That gives an ellipse 128 corners.
const flatness = 0.002

// Each half of such a side cuts into the light by a quarter as much, so this covers that.
const margin = 1.0 + flatness / 4.0

// A side may still cut off the very tip of a pointed patch, which is no reason to give up.
const reach_of_tips = 1.01

// An edge that needs more than these has a part that can't be seen from the center.
const max_splits_of_a_side = 24
const max_corners = 1000

// Returns none if no light passes the stop, or if no one fan covers it all and is smaller than the
// wide beam.
pub fn find(approach: Approach) -> Fan? {
  claim if result is some(fan) {
    0.0 < fan.coverage() < 1.0 and scout.search(approach) is some(glints) and covers(fan, glints)
  }

  glints = try scout.search(approach)
  inmost = try glints.min_by(glint => glint.excess)
  fan = (try follow_edge(approach, try diamond_around(approach, inmost))).scaled(margin)
  if 0.0 < fan.coverage() < 1.0 and covers(fan, glints) { fan } else { none }
}

fn covers(fan: Fan, glints: [Glint]) -> Bool {
  with_tips = fan.scaled(reach_of_tips)
  glints.all(glint => with_tips.has(glint.point))
}

// Returns a fan with four corners on the edge of a glint's patch, and with its center in the
// middle. That hardly depends on the glint, so two lenses that are alike get their rays in like
// places.
fn diamond_around(approach: Approach, glint: Glint) -> Fan? {
  var center = glint.point
  var right = Point { x: glint.step, y: 0.0 }, up = Point { x: 0.0, y: glint.step }
  for _ in 0..2 {
    (center, right) = try center_of_chord(approach, center, right)
    (center, up) = try center_of_chord(approach, center, up)
  }

  hub = try Hub.at(approach, center)
  var corners = List<Point>()
  for guess in [right, up, right.times(-1.0), up.times(-1.0)] {
    corners.push(guess.times(try hub.reach_of_light(guess)))
  }

  Fan { center, corners }
}

// Returns the middle of the light on a line through `point`, and the way from there to one end.
fn center_of_chord(approach: Approach, point: Point, along: Point) -> (Point, Point)? {
  hub = try Hub.at(approach, point)
  ahead = try hub.reach_of_light(along)
  behind = try hub.reach_of_light(along.times(-1.0))
  (point.plus(along.times((ahead - behind) / 2.0)), along.times((ahead + behind) / 2.0))
}

// Adds corners to a fan until its sides follow the edge of the light.
fn follow_edge(approach: Approach, rough: Fan) -> Fan? {
  hub = try Hub.at(approach, rough.center)
  var corners = List<Point>(), from = rough.corners[rough.corners.size - 1]
  var ahead = rough.corners.reversed()
  while ahead.last() is some(to) {
    if ahead.size > max_splits_of_a_side or corners.size > max_corners { return none }

    middle = from.plus(to).times(0.5)
    reach = try hub.reach_of_light(middle)
    if (reach - 1.0).abs() <= flatness {
      corners.extend([middle.times(reach), to])
      from = to
      _ = ahead.pop()
    } else {
      ahead.push(middle.times(reach))
    }
  }

  Fan { center: rough.center, corners }
}

// A point in the light, from which its edge is measured. `depth` is how far its excess is below 0.
data Hub { approach: Approach, point: Point, depth: F64 }

fn Hub.at(approach: Approach, point: Point) -> Hub? {
  depth = -approach.excess(point)
  if depth > 0.0 { Hub { approach, point, depth } } else { none }
}

const precision = 1e-5
const secant_tries = 8
const max_tries = 200

// Returns how many times `guess` has to be added to the hub to reach the edge of the light. The
// secant method usually takes three rays, and where it fails, this falls back on halving.
fn Hub.reach_of_light(self, guess: Point) -> F64? {
  var lit = 0.0, dark = F64.infinity(), reach = 1.0, last_reach = 0.0, last_excess = -@depth
  for tries in 0..max_tries {
    excess = @approach.excess(@point.plus(guess.times(reach)))
    if excess < 0.0 { lit = reach } else { dark = reach }
    if excess.abs() <= precision * @depth or dark - lit <= precision * lit { return reach }

    secant = reach - excess * (reach - last_reach) / (excess - last_excess)
    (last_reach, last_excess) = (reach, excess)

    // A longer stride could leap over the edge, and land in another patch.
    is_sound = tries < secant_tries and lit < secant < min(dark, 2.0 * reach)
    reach = if is_sound { secant } else { min((lit + dark) / 2.0, 2.0 * reach) }
  }

  none
}
