// A rectangle from (0, 0) to (0.6, 0.2), with a center that is well off its middle.
fn rectangle() -> Fan {
  center = Point { x: 0.1, y: 0.15 }
  corners = [(0.6, 0.2), (0.0, 0.2), (0.0, 0.0), (0.5, 0.0), (0.6, 0.0)]
  Fan { center, corners: corners.map(((x, y)) => Point { x, y }.minus(center)) }
}

test "a fan's coverage is its area over the beam's" {
  expect rectangle().coverage().is_near(0.12 / pi, 1e-15)
  expect rectangle().scaled(2.0).coverage().is_near(0.48 / pi, 1e-15)
}

test "a fan has the points inside its sides" (across: i8, up: i8) {
  (x, y) = ((F64(across) + 0.5) / 100.0, (F64(up) + 0.5) / 200.0)
  expect rectangle().has(Point { x, y }) == (0.0 < x < 0.6 and 0.0 < y < 0.2)
}

test "each part of a fan gets its share of the points" {
  points = rectangle().spread(6000)
  expect points.all(point => rectangle().has(point))

  (left, bottom) = (F64(each(0..6)) / 10.0, each(0.0, 0.1))
  inside = points.count(p => left <= p.x < left + 0.1 and bottom <= p.y < bottom + 0.1)
  expect 490 <= inside <= 510
}

test "a fan that isn't convex has no points in its notches" (lengths: [u8; 8]) {
  corners = List.filled_by(8, i => {
    turn = F64(i) * pi / 4.0
    Point { x: turn.cos(), y: turn.sin() }.times(0.01 + F64(lengths[i]) / 256.0)
  })

  star = Fan { center: Point { x: 0.0, y: 0.0 }, corners }
  expect star.spread(200).all(point => star.has(point))
}
