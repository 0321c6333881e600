// Searches a beam for all the light that passes the stop, however little that is.
//
// The beam is cut into square cells, and nine rays scout each one. A cell is dropped if they're all
// lost in the same way, by so much that the rays between them must be too. Otherwise it's cut into
// four, until its light has been found.
import math { pi }
import ./approach { Approach, Passage }
import ./vector { Point }

// The first cells cover the beam, whose radius is 1, with a little to spare. They're off center so
// that no design in round numbers has an edge that just touches a cell, which rounding would then
// leave unsettled at any size.
const cells_across = 8
const first_step = 0.126
const grid_center = Point { x: pi / 1000.0, y: pi / 700.0 }

// A search that needs more cells than this is following a thin ring or a tangle of light. A double
// Gauss takes about 100, and a fisheye 400, or 2,400 at 89 degrees.
const max_cells = 6000

// Scouts that are closer than this differ by little but rounding.
const least_step = 1e-12

// The rays of a cell keep their order if their places bend by less than this share of each
// opening's radius.
const max_bend_in_place = 0.1

// If their losses bend by more than this, a cell is about as wide as the face's whole sphere.
const max_bend_in_loss = 1.0

// A ray that passes the stop.
pub data Glint {
  point: Point,
  excess: F64,
  step: F64,  // to the scouts around it
}

// Its scouts are at its corners, at the middles of its sides and at its center.
data Cell { center: Point, step: F64 }

fn Cell.scout(self, number: Int) -> Point {
  @center.plus(Point { x: F64(number % 3 - 1), y: F64(number / 3 - 1) }.times(@step))
}

fn Cell.quarter(self, corner: Int) -> Cell {
  Cell { center: @center.plus(@scout(corner)).times(0.5), step: @step / 2.0 }
}

// Returns some rays from each patch of light that passes the stop, or none if it gives up.
pub fn search(approach: Approach) -> List<Glint>? {
  var cells = List.filled_by(cells_across * cells_across, i => {
    (column, row) = (i % cells_across, i / cells_across)
    center = Point { x: F64(2 * column + 1 - cells_across), y: F64(2 * row + 1 - cells_across) }
    Cell { center: grid_center.plus(center.times(first_step)), step: first_step }
  })

  var glints = List<Glint>()
  for _ in 0..max_cells {
    cell = cells.pop() else return glints
    view = cell.view(approach)
    if view is :dark { continue }

    found_before = glints.size
    for number in 0..9 {
      point = cell.scout(number)
      excess = approach.excess(point)
      if excess < 0.0 { glints.push(Glint { point, excess, step: cell.step }) }
    }

    // Where the rays keep their order, a cell's light is all in one patch.
    is_settled = view is :orderly and glints.size > found_before
    if not is_settled and cell.step > least_step {
      for corner in [0, 2, 6, 8] { cells.push(cell.quarter(corner)) }
    }
  }

  none
}

// What a cell's scouts show about the rays between them.
type View = dark | orderly | unclear

fn Cell.view(self, approach: Approach) -> View {
  if @center.x.hypot(@center.y) > 1.0 + 1.5 * @step { return :dark }  // It's outside the beam.

  var rays = [approach.ray_at(@center); 9], view = View.orderly
  for number in 0..9 { rays[number] = approach.ray_at(@scout(number)) }

  for face in approach.faces {
    // Overshoots are all measured toward one side, or scouts that passed on both sides of a small
    // opening would seem to be lost in the same way.
    middle = Passage.of(face, rays[4])
    outward = middle.place.normalized()
    var overshoots = [0.0; 9], losses = [0.0; 9], xs = [0.0; 9], ys = [0.0; 9]
    for number in 0..9 {
      Passage { place, radius, loss, bent } = Passage.of(face, rays[number])
      (overshoots[number], losses[number]) = (place.dot(outward) - radius, loss)
      (xs[number], ys[number], rays[number]) = (place.x, place.y, bent)
    }

    if are_all_clearly_positive(overshoots) or are_all_clearly_positive(losses) { return :dark }

    // Beyond this face, the scouts may be far from the rays that get through it.
    if not (bend(losses) <= max_bend_in_loss) { return :unclear }
    if not (bend(xs) + bend(ys) <= max_bend_in_place * middle.radius) { view = :unclear }
  }

  view
}

fn are_all_clearly_positive(values: [F64; 9]) -> Bool {
  margin = bend(values)
  values.all(value => value > margin)
}

// Estimates how far a quantity strays, within a cell, from the straight lines between its values at
// the scouts. This is four times what a parabola would, to allow for sharper curves.
fn bend(values: [F64; 9]) -> F64 {
  var across = 0.0, up = 0.0
  for i in 0..3 {
    across = max(across, (values[3 * i] - 2.0 * values[3 * i + 1] + values[3 * i + 2]).abs())
    up = max(up, (values[i] - 2.0 * values[i + 3] + values[i + 6]).abs())
  }

  (across + up) / 2.0
}
