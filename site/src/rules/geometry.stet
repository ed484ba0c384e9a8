// A spot on the district's map, which is 1000 units wide. y grows southward.
pub data Point { x: Int, y: Int }

pub fn point_near(x: F64, y: F64) -> Point {
  Point { x: x.round().to_int_clamped(-9999, 9999), y: y.round().to_int_clamped(-9999, 9999) }
}

pub fn Point.distance_to(self, other: Point) -> F64 {
  (across, down) = (F64(other.x - @x), F64(other.y - @y))
  (across * across + down * down).sqrt()
}

// The spot that's `share` of the way to `other`, where 0 is here and 1 is there.
pub fn Point.toward(self, other: Point, share: F64) -> Point {
  point_near(F64(@x) + F64(other.x - @x) * share, F64(@y) + F64(other.y - @y) * share)
}

expect Point { x: 1, y: 1 }.distance_to(Point { x: 4, y: 5 }) == 5.0
expect Point { x: 10, y: 0 }.toward(Point { x: 30, y: 8 }, 0.25) == Point { x: 15, y: 2 }
