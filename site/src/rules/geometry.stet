import math

pub const map_width = 1000
pub const map_height = 800

// A point on the district's map. y grows southward.
pub data Point { x: Int, y: Int }

pub fn point_near(x: F64, y: F64) -> Point {
  Point { x: x.round().to_int_clamped(-9999, 9999), y: y.round().to_int_clamped(-9999, 9999) }
}

pub fn Point.distance_to(self, other: Point) -> F64 {
  (across, down) = (F64(other.x) - F64(@x), F64(other.y) - F64(@y))
  (across * across + down * down).sqrt()
}

// This is exact, so it can be compared without a rounding error.
pub fn Point.squared_distance_to(self, other: Point) -> Int {
  (across, down) = (other.x - @x, other.y - @y)
  across * across + down * down
}

// The point that's `share` of the way to `other`, where 0 is here and 1 is there.
pub fn Point.toward(self, other: Point, share: F64) -> Point {
  (x, y) = (F64(@x), F64(@y))
  point_near(x + (F64(other.x) - x) * share, y + (F64(other.y) - y) * share)
}

// How far it is to the nearest part of the line from `start` to `end`.
pub fn Point.distance_to_line(self, start: Point, end: Point) -> F64 {
  if start == end { return @distance_to(start) }
  along = (@x - start.x) * (end.x - start.x) + (@y - start.y) * (end.y - start.y)
  share = F64(along) / F64(start.squared_distance_to(end))
  @distance_to(start.toward(end, share.clamp(0.0, 1.0)))
}

expect Point { x: 4, y: 3 }.distance_to_line(Point { x: 0, y: 0 }, Point { x: 8, y: 0 }) == 3.0
expect Point { x: 12, y: 3 }.distance_to_line(Point { x: 0, y: 0 }, Point { x: 8, y: 0 }) == 5.0
expect Point { x: 1, y: 1 }.distance_to(Point { x: 4, y: 5 }) == 5.0
expect Point { x: 10, y: 0 }.toward(Point { x: 30, y: 8 }, 0.25) == Point { x: 15, y: 2 }

// The tilt in degrees of writing that runs along the line to `other`. It's never upside down.
pub fn Point.writing_angle(self, other: Point) -> F64 {
  degrees = F64(other.y - @y).atan2(F64(other.x - @x)) * 180.0 / math.pi
  if degrees > 65.0 {
    degrees - 180.0
  } else if degrees < -115.0 {
    degrees + 180.0
  } else {
    degrees
  }
}

expect Point { x: 0, y: 0 }.writing_angle(Point { x: -5, y: 0 }) == 0.0
expect Point { x: 0, y: 0 }.writing_angle(Point { x: 0, y: 5 }) == -90.0

// The points as an SVG polyline lists them.
pub fn outline(points: [Point]) -> Text { points.map(point => "{point.x},{point.y}").join(" ") }
