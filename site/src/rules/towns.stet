// The four towns, and where each one's street grid lies on the map.
import ./geometry { Point, point_near }

// A grid's middle is at (x, y). `tilt` turns it, in radians, `bow` bends its rows into crescents,
// and `fan` spreads its columns toward the south.
pub table Town | label: Str  | x: F64 | y: F64 | tilt: F64 | bow: F64 | fan: F64 {
  aldermoor    | "Aldermoor" | 235.0  | 205.0  | -0.07     | 0.0      | 0.0
  brackwell    | "Brackwell" | 765.0  | 200.0  | 0.05      | -4.0     | 0.05
  corrowick    | "Corrowick" | 230.0  | 590.0  | 0.08      | 2.0      | -0.04
  dunmarsh     | "Dunmarsh"  | 760.0  | 570.0  | -0.09     | 3.5      | 0.0
}

const column_width = 76.0
const row_height = 66.0

// A cell is named as on a chessboard, from "a0" in the northwest to "f4" in the southeast.
pub fn Town.corner(self, cell: Str) -> Point {
  column = F64(Int(cell[0]) - 'a') - 2.5
  row = F64(Int(cell[1]) - '0') - 2.0
  across = column * column_width * (1.0 + @fan * row)
  down = row * row_height + @bow * column * column
  (sin, cos) = (@tilt.sin(), @tilt.cos())
  point_near(@x + across * cos - down * sin, @y + across * sin + down * cos)
}

// Locals call some corners after what stands there.
pub table Landmark | label: Str      | town: Town | cell: Str {
  clock            | "the Clock"     | :aldermoor | "d1"
  maltings         | "the Maltings"  | :aldermoor | "b3"
  gasworks         | "the Gasworks"  | :brackwell | "c3"
  bandstand        | "the Bandstand" | :brackwell | "e1"
  keep             | "the Keep"      | :corrowick | "b1"
  depot            | "the Depot"     | :corrowick | "d3"
  anchor           | "the Anchor"    | :dunmarsh  | "e3"
  pump             | "the Pump"      | :dunmarsh  | "c1"
}

pub fn Landmark.corner(self) -> Point { @town.corner(@cell) }

pub fn Landmark.squared_distance_to(self, point: Point) -> Int {
  @corner().squared_distance_to(point)
}
