import ./district { address_in }
import ./towns { Town }

test "the station reaches every block" {
  for street in district.streets {
    for block in street.blocks {
      door = street.address(block.low) else panic("it's on the block")
      expect from_station(door).points.last() == door.door()
    }
  }
}

test "a route takes the short way, along the roads" {
  door = address_in(:corrowick, 20, :peach)
  corners = ["e0", "e1"].map(cell => Town.corrowick.corner(cell))
  expect from_station(door).points == [district.station, corners[0], corners[1], door.door()]

  // That's about 109 + 66 + 4 units, at 90 a minute.
  expect from_station(door).minutes() == 2
}

test "two doors on one block are joined directly" {
  expect between(address_in(:aldermoor, 40, :birch), address_in(:aldermoor, 50, :birch)).points.size
    == 2
}
