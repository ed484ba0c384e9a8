// Keeps only the readings of a call that really meet.
import ./addresses { Address, HouseNumber, Street }
import ./geometry { Point }
import ./numbers { NumberReading }
import ./readings { StreetReading }
import ./spellings
import ./spots { Corner, Spot }

// A candidate: a door or a corner, with the reading of each part that leads to it.
pub type Place {
  pub readonly spot: Spot,
  pub readonly number: NumberReading?,
  pub readonly street: StreetReading,
  pub readonly near: Meeting?,
}
  claim match @spot {
    :door(address) => @number?.number == some(address.number)
      and address.street == @street.street
      and @street.street.address(address.number) == some(address)
    :corner(corner) => @number is none
      and corner.street == @street.street
      and @near is some(near)
      and corner.cross == near.cross.street
      and corner.point == near.corner
  }
  // "Near" means that the door's own block ends at the cross street.
  claim if @spot is :door(address) and @near is some(near) {
    near.corner == address.block.start or near.corner == address.block.end
  }
  // A crew is never told to look for a cross street in another town, or for the street itself.
  claim if @near is some(near) {
    near.cross.street.town == @street.street.town
      and not near.cross.street.is_named_like(@street.street)
  }

// A reading of the cross street, and the corner where it comes to a place.
pub type Meeting { pub readonly cross: StreetReading, pub readonly corner: Point }
  claim any block in @cross.street.blocks { block.start == @corner or block.end == @corner }
  // A landmark stands for its own corner, and not for the rest of its street.
  claim if @cross.basis is :landmark(landmark) { @corner == landmark.corner() }

pub fn Place.doubt(self) -> Int {
  (@number?.slip.doubt else 0) + @street.doubt + (@near?.cross.doubt else 0)
}

// A reading may lead to a place whose card gives a likelier one.
pub fn Place.is_near(self, cross: StreetReading, streets: [StreetReading]) -> Bool {
  match @spot {
    :door(address) => meeting(address, cross) is not none
    :corner(_) => streets.any(street => @is_where(street, cross))
  }
}

pub fn Place.is_on(self, street: StreetReading, crosses: [StreetReading]) -> Bool {
  match @spot {
    :door(_) => @street == street
    :corner(_) => crosses.any(cross => @is_where(street, cross))
  }
}

fn Place.is_where(self, street: StreetReading, cross: StreetReading) -> Bool {
  corners_where(street, cross).any(other => other.spot.is_same(@spot))
}

// If the caller knows no cross street, `crosses` is none, and any door fits.
pub spec fn fits(crosses: [StreetReading]?, address: Address) -> Bool {
  if crosses is some(given) { given.any(cross => comes_to(cross, address)) } else { true }
}

// A place is near one of the cross streets that were given, and near nothing if none was.
pub spec fn Place.is_by(self, crosses: [StreetReading]?) -> Bool {
  if crosses is some(given) { @near is some(near) and given.has(near.cross) } else { @near is none }
}

// It's another street of the town, and comes to an end of the door's block. If it was given as a
// landmark, that end has to be the landmark's corner.
pub spec fn comes_to(cross: StreetReading, address: Address) -> Bool {
  is_other = cross.street.name != address.street.name or cross.street.kind != address.street.kind
  is_other
    and cross.street.town == address.street.town
    and any corner in [address.block.start, address.block.end] {
      is_meant = if cross.basis is :landmark(landmark) { corner == landmark.corner() } else { true }
      is_meant and any block in cross.street.blocks { block.start == corner or block.end == corner }
    }
}

// The end of the door's block where the cross street is, if it's at either.
fn meeting(address: Address, cross: StreetReading) -> Point? {
  claim (result is not none) == comes_to(cross, address)

  [address.block.start, address.block.end].first_where(corner => {
    cross.street.crosses(address.street, corner) and cross.allows(corner)
  })
}

// A block that lies between two of the cross streets is still one place, by the likelier of them.
fn place_at(number: NumberReading, street: StreetReading, crosses: [StreetReading]?) -> Place? {
  address = try street.street.address(number.number)
  given = crosses else return Place { spot: :door(address), number, street, near: none }
  meeting_it = given.filter(cross => meeting(address, cross) is not none)
  cross = try meeting_it.min_by(cross => cross.doubt)
  Place {
    spot: :door(address),
    number,
    street,
    near: Meeting { cross, corner: try meeting(address, cross) },
  }
}

// Every door where the readings meet, with the least doubtful first.
pub fn find(
  house_numbers: [NumberReading],
  streets: [StreetReading],
  crosses: [StreetReading]?,
) -> List<Place> {
  claim every place in result {
    place.number is some(number)
      and house_numbers.has(number)
      and streets.has(place.street)
      and place.is_by(crosses)
  }

  // No door that fits is left out, so neither is one that shares its address with another town's.
  claim every street in streets {
    every number in house_numbers {
      if street.street.address(number.number) is some(address) {
        if fits(crosses, address) { result.any(place => place.spot == Spot.door(address)) }
      }
    }
  }

  // No door is listed twice.
  claim if house_numbers.all_distinct(reading => reading.number)
      and streets.all_distinct(reading => reading.street.identity()) {
    result.all_distinct(place => place.spot.identity())
  }

  claim every later in 0..result.size {
    every earlier in 0..later { result[earlier].doubt() <= result[later].doubt() }
  }

  var found = List<Place>()
  for at, street in streets {
    invariant every place in found { streets[..at].has(place.street) }
    invariant if house_numbers.all_distinct(reading => reading.number)
        and streets.all_distinct(reading => reading.street.identity()) {
      found.all_distinct(place => place.spot.identity())
    }

    found.append(places_on(street, house_numbers, crosses))
  }

  found.sorted_by(place => place.doubt())
}

fn places_on(
  street: StreetReading,
  house_numbers: [NumberReading],
  crosses: [StreetReading]?,
) -> List<Place> {
  claim every place in result {
    place.number is some(number)
      and house_numbers.has(number)
      and place.street == street
      and place.is_by(crosses)
  }

  claim every number in house_numbers {
    if street.street.address(number.number) is some(address) {
      if fits(crosses, address) { result.any(place => place.spot == Spot.door(address)) }
    }
  }

  claim if house_numbers.all_distinct(reading => reading.number) {
    result.all_distinct(place => place.spot.identity())
  }

  house_numbers.filter_map(number => place_at(number, street, crosses))
}

// The two streets meet at the point, which has to be the landmark's if the cross street is given by
// one.
pub spec fn meet_at(street: StreetReading, cross: StreetReading, point: Point) -> Bool {
  street.street.reaches(point)
    and cross.street.crosses(street.street, point)
    and cross.allows(point)
}

// No corner is left out, and no pair that meets there is less doubtful than its place's.
spec fn has_every_corner(
  found: [Place],
  streets: [StreetReading],
  crosses: [StreetReading],
) -> Bool {
  every street in streets {
    every cross in crosses {
      every point: Point {
        if meet_at(street, cross, point) {
          any place in found {
            place.spot.is_corner_at(street.street.town, point)
              and place.doubt() <= street.doubt + cross.doubt
          }
        }
      }
    }
  }
}

// Every corner where the readings meet, once, with the least doubtful first.
pub fn find_corners(streets: [StreetReading], crosses: [StreetReading]) -> List<Place> {
  claim every place in result {
    place.spot is :corner(_) and streets.has(place.street) and place.is_by(crosses)
  }

  claim has_every_corner(result, streets, crosses)
  claim result.all_distinct(place => place.spot.identity())
  claim every later in 0..result.size {
    every earlier in 0..later { result[earlier].doubt() <= result[later].doubt() }
  }

  pairs = streets.flat_map(street => crosses.flat_map(cross => corners_where(street, cross)))
  prove has_every_corner(pairs, streets, crosses)
  likeliest_of_each(pairs)
}

// The least doubtful place at each corner, in order.
fn likeliest_of_each(all: [Place]) -> List<Place> {
  proved require all.all(place => place.spot is :corner(_))
  claim every place in result { all.has(place) }
  claim every place in all {
    result.any(kept => kept.spot.is_same(place.spot) and kept.doubt() <= place.doubt())
  }

  claim result.all_distinct(place => place.spot.identity())
  claim every later in 0..result.size {
    every earlier in 0..later { result[earlier].doubt() <= result[later].doubt() }
  }

  sorted = all.sorted_by(place => place.doubt())
  var found = List<Place>()
  for at, place in sorted {
    invariant every kept in found { sorted[..at].has(kept) }
    invariant every seen in sorted[..at] {
      found.any(kept => kept.spot.is_same(seen.spot) and kept.doubt() <= seen.doubt())
    }

    invariant found.all_distinct(kept => kept.spot.identity())
    invariant every later in 0..found.size {
      every earlier in 0..later { found[earlier].doubt() <= found[later].doubt() }
    }

    prove every kept in found { kept.doubt() <= place.doubt() }
    if not found.any(kept => kept.spot.is_same(place.spot)) { found.push(place) }
  }

  found
}

fn corners_where(street: StreetReading, cross: StreetReading) -> List<Place> {
  claim every place in result {
    place.spot is :corner(_) and place.street == street and place.near?.cross == some(cross)
  }

  claim every point: Point {
    if meet_at(street, cross, point) {
      result.any(
        place => place.spot.is_corner_at(street.street.town, point)
          and place.doubt() == street.doubt + cross.doubt
      )
    }
  }

  meant = spots.corners_of(street.street, cross.street).filter(corner => cross.allows(corner.point))
  prove every point: Point {
    if meet_at(street, cross, point) { meant.any(corner => corner.point == point) }
  }

  meant.map(corner => Place {
    spot: :corner(corner),
    number: none,
    street,
    near: Meeting { cross, corner: corner.point },
  })
}

// The spots in other towns that go by this one's name.
pub fn namesakes(spot: Spot, streets: [Street]) -> List<Spot> {
  claim every other in result { other.town() != spot.town() }
  claim if spot is :door(address) {
    every other in same_address(address, streets) { result.has(:door(other)) }
  }

  claim if spot is :corner(corner) {
    every other in same_streets(corner, streets) { result.has(:corner(other)) }
  }

  match spot {
    :door(address) => same_address(address, streets).map(other => Spot.door(other))
    :corner(corner) => same_streets(corner, streets).map(other => Spot.corner(other))
  }
}

// The corners in other towns where streets of these two names meet.
fn same_streets(corner: Corner, streets: [Street]) -> List<Corner> {
  claim every other in result {
    streets.has(other.street) and streets.has(other.cross) and other.is_namesake_of(corner)
  }

  claim every other: Corner {
    if streets.has(other.street) and streets.has(other.cross) and other.is_namesake_of(corner) {
      result.has(other)
    }
  }

  elsewhere = streets.filter(
    street => street.town != corner.street.town and street.is_named_like(corner.street)
  )
  crosses = streets.filter(cross => cross.is_named_like(corner.cross))
  elsewhere.flat_map(street => corners_with_any(street, crosses))
}

fn corners_with_any(street: Street, crosses: [Street]) -> List<Corner> {
  claim every corner in result { corner.street == street and crosses.has(corner.cross) }
  claim every corner: Corner {
    if corner.street == street and crosses.has(corner.cross) { result.has(corner) }
  }

  crosses.flat_map(cross => spots.corners_of(street, cross))
}

// The doors in other towns that have this very address, whatever streets they're near.
fn same_address(address: Address, streets: [Street]) -> List<Address> {
  claim every other in result {
    streets.has(other.street)
      and other.number == address.number
      and other.street.name == address.street.name
      and other.street.kind == address.street.kind
      and other.street.town != address.street.town
  }

  claim every street in streets {
    is_elsewhere = street.town != address.street.town
    if is_elsewhere and street.name == address.street.name and street.kind == address.street.kind {
      if street.address(address.number) is some(other) { result.has(other) }
    }
  }

  streets.filter_map(street => {
    if street.town == address.town() or not street.is_named_like(address.street) { return none }
    street.address(address.number)
  })
}

// The doors that have just the number and the street that were typed, whatever they're near.
pub fn as_typed(number: HouseNumber, typed_street: Str, streets: [Street]) -> List<Address> {
  claim every door in result {
    streets.has(door.street)
      and door.number == number
      and spellings.spells(typed_street, door.street)
  }

  claim every street in streets {
    if spellings.spells(typed_street, street) and street.address(number) is some(door) {
      result.has(door)
    }
  }

  spellings.streets_spelled_by(typed_street, streets).filter_map(street => street.address(number))
}
