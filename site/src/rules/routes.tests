import ./helpers { corner_in, door_in }
import ./towns { Town }

test "the station reaches every block" {
  for street in district.streets {
    for block in street.blocks {
      door = street.address(block.low) else panic("it's on the block")
      expect from_station(:door(door)).points.last() == door.point()
    }
  }
}

test "a route takes the short way, along the roads" {
  door = door_in(:corrowick, 20, :peach)
  corners = ["e0", "e1"].map(cell => Town.corrowick.corner(cell))
  expect from_station(door).points == [district.station, corners[0], corners[1], door.point()]

  // That's about 109 + 66 + 4 units, at 90 a minute.
  expect from_station(door).minutes() == 2
}

test "two doors on one block are joined directly" {
  expect between(door_in(:aldermoor, 40, :birch), door_in(:aldermoor, 50, :birch)).points.size == 2
}

test "a route to or from a corner ends on the corner" {
  (corner, door) = (corner_in(:corrowick, :peach, :fell), door_in(:corrowick, 20, :peach))
  points = ["e0", "e1"].map(cell => Town.corrowick.corner(cell))
  expect from_station(corner).points == [district.station, points[0], points[1]]
  expect between(corner, door).points == [points[1], door.point()]
  expect between(door, corner).points == [door.point(), points[1]]
}
