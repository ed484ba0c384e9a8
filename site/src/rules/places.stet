// A place is where one reading of each part of a call really meets the others. Only this file can
// make one.
import ./addresses { Address }
import ./geometry { Point }
import ./numbers { NumberReading }
import ./readings { StreetReading }
import ./spots { Spot }

// A door or a corner, with the reading of each part that leads to it.
pub type Place {
  pub readonly spot: Spot,
  pub readonly number: NumberReading?,
  pub readonly street: StreetReading,
  pub readonly near: Meeting?,
}
  claim match @spot {
    :door(address) => @number?.number == some(address.number)
      and address.street == @street.street
      and @street.street.address(address.number) == some(address)
    :corner(corner) => @number is none
      and corner.street == @street.street
      and @near is some(near)
      and corner.cross == near.cross.street
      and corner.point == near.corner
  }
  // "Near" means that the door's own block ends at the cross street.
  claim if @spot is :door(address) and @near is some(near) {
    near.corner == address.block.start or near.corner == address.block.end
  }
  // A crew is never told to look for a cross street in another town, or for the street itself.
  claim if @near is some(near) {
    near.cross.street.town == @street.street.town
      and not near.cross.street.is_named_like(@street.street)
  }

// A reading of the cross street, and the corner where it comes to a place.
pub type Meeting { pub readonly cross: StreetReading, pub readonly corner: Point }
  claim any block in @cross.street.blocks { block.start == @corner or block.end == @corner }
  // A landmark stands for its own corner, and not for the rest of its street.
  claim if @cross.basis is :landmark(landmark) { @corner == landmark.corner() }

pub fn Place.doubt(self) -> Int {
  (@number?.slip.doubt else 0) + @street.doubt + (@near?.cross.doubt else 0)
}

// A place is near one of the cross streets that were given, and near nothing if none was.
pub spec fn Place.is_by(self, crosses: [StreetReading]?) -> Bool {
  if crosses is some(given) { @near is some(near) and given.has(near.cross) } else { @near is none }
}

// It's another street of the town, and comes to an end of the door's block. If it was given as a
// landmark, that end has to be the landmark's corner.
pub spec fn comes_to(cross: StreetReading, address: Address) -> Bool {
  is_other = cross.street.name != address.street.name or cross.street.kind != address.street.kind
  is_other
    and cross.street.town == address.street.town
    and any corner in [address.block.start, address.block.end] {
      is_meant = if cross.basis is :landmark(landmark) { corner == landmark.corner() } else { true }
      is_meant and any block in cross.street.blocks { block.start == corner or block.end == corner }
    }
}

// The end of the door's block where the cross street is, if it's at either.
pub fn meeting(address: Address, cross: StreetReading) -> Point? {
  claim (result is not none) == comes_to(cross, address)

  [address.block.start, address.block.end].first_where(corner => {
    cross.street.crosses(address.street, corner) and cross.allows(corner)
  })
}

// The door with this number on this street, if there is one and a cross street comes to it. A block
// that lies between two of the cross streets is still one place, by the likelier of them.
pub fn at_door(number: NumberReading, street: StreetReading, crosses: [StreetReading]?) -> Place? {
  address = try street.street.address(number.number)
  given = crosses else return Place { spot: :door(address), number, street, near: none }
  meeting_it = given.filter(cross => meeting(address, cross) is not none)
  cross = try meeting_it.min_by(cross => cross.doubt)
  Place {
    spot: :door(address),
    number,
    street,
    near: Meeting { cross, corner: try meeting(address, cross) },
  }
}

// The two streets meet at the point, which has to be the landmark's if the cross street is given by
// one.
pub spec fn meet_at(street: StreetReading, cross: StreetReading, point: Point) -> Bool {
  street.street.reaches(point)
    and cross.street.crosses(street.street, point)
    and cross.allows(point)
}

// A place for each corner where the two readings meet.
pub fn at_corners(street: StreetReading, cross: StreetReading) -> List<Place> {
  claim every place in result {
    place.spot is :corner(_) and place.street == street and place.near?.cross == some(cross)
  }

  claim every point: Point {
    if meet_at(street, cross, point) {
      result.any(
        place => place.spot.is_corner_at(street.street.town, point)
          and place.doubt() == street.doubt + cross.doubt
      )
    }
  }

  meant = spots.corners_of(street.street, cross.street).filter(corner => cross.allows(corner.point))
  prove every point: Point {
    if meet_at(street, cross, point) { meant.any(corner => corner.point == point) }
  }

  meant.map(corner => Place {
    spot: :corner(corner),
    number: none,
    street,
    near: Meeting { cross, corner: corner.point },
  })
}
