// A part of a beam that rays can be spread over.
import math { pi }
import ./vector { Point }

// A polygon made of triangles that meet at its center. Its corners are measured from there, and run
// counterclockwise.
pub data Fan { center: Point, corners: List<Point> }

fn Fan.side(self, at: Int) -> (Point, Point) {
  (@corners[at], @corners[if at + 1 < @corners.size { at + 1 } else { 0 }])
}

fn Fan.triangle_areas(self) -> List<F64> {
  List.filled_by(@corners.size, at => {
    (from, to) = @side(at)
    from.cross(to) / 2.0
  })
}

// Returns the share of the wide beam's area that the fan has.
pub fn Fan.coverage(self) -> F64 { @triangle_areas().sum() / pi }

pub fn Fan.scaled(self, factor: F64) -> Fan {
  Fan { center: @center, corners: @corners.map(corner => corner.times(factor)) }
}

pub fn Fan.has(self, point: Point) -> Bool {
  place = point.minus(@center)
  for at in 0..@corners.size {
    (from, to) = @side(at)
    if from.cross(place) >= 0.0 and place.cross(to) >= 0.0 {
      return to.minus(from).cross(place.minus(from)) >= 0.0
    }
  }

  false
}

// Spreads points evenly, like a sunflower's seeds. Each is a golden share of the fan's area further
// around than the last, so the pattern stretches with the fan, wherever its corners are.
pub fn Fan.spread(self, count: Size) -> List<Point> {
  claim result.size == count

  areas = @triangle_areas()
  var starts = List<F64>(), total = 0.0
  for area in areas {
    starts.push(total)
    total += area
  }

  golden_share = (3.0 - F64(5).sqrt()) / 2.0
  List.filled_by(count, i => {
    turns = F64(i) * golden_share
    swept = (turns - turns.floor()) * total
    at = starts.partition_point(start => start <= swept) - 1
    (from, to) = @side(at)
    on_side = from.plus(to.minus(from).times((swept - starts[at]) / areas[at]))
    @center.plus(on_side.times(((F64(i) + 0.5) / F64(count)).sqrt()))
  })
}
