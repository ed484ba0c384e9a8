// A namesake is the same address or corner in another town.
import ./addresses { Address, Street }
import ./spots { Corner, Spot }

// The spots in other towns that go by this one's name.
pub fn namesakes_of(spot: Spot, streets: [Street]) -> List<Spot> {
  claim every other in result { other.town() != spot.town() }
  claim if spot is :door(address) {
    every other in same_address(address, streets) { result.has(:door(other)) }
  }

  claim if spot is :corner(corner) {
    every other in same_streets(corner, streets) { result.has(:corner(other)) }
  }

  match spot {
    :door(address) => same_address(address, streets).map(other => Spot.door(other))
    :corner(corner) => same_streets(corner, streets).map(other => Spot.corner(other))
  }
}

// The corners in other towns where streets of these two names meet.
fn same_streets(corner: Corner, streets: [Street]) -> List<Corner> {
  claim every other in result {
    streets.has(other.street) and streets.has(other.cross) and other.is_namesake_of(corner)
  }

  claim every other: Corner {
    if streets.has(other.street) and streets.has(other.cross) and other.is_namesake_of(corner) {
      result.has(other)
    }
  }

  elsewhere = streets.filter(
    street => street.town != corner.street.town and street.is_named_like(corner.street)
  )
  crosses = streets.filter(cross => cross.is_named_like(corner.cross))
  elsewhere.flat_map(street => corners_with_any(street, crosses))
}

fn corners_with_any(street: Street, crosses: [Street]) -> List<Corner> {
  claim every corner in result { corner.street == street and crosses.has(corner.cross) }
  claim every corner: Corner {
    if corner.street == street and crosses.has(corner.cross) { result.has(corner) }
  }

  crosses.flat_map(cross => spots.corners_of(street, cross))
}

// The doors in other towns that have this very address, whatever streets they're near.
fn same_address(address: Address, streets: [Street]) -> List<Address> {
  claim every other in result {
    streets.has(other.street)
      and other.number == address.number
      and other.street.name == address.street.name
      and other.street.kind == address.street.kind
      and other.street.town != address.street.town
  }

  claim every street in streets {
    is_elsewhere = street.town != address.street.town
    if is_elsewhere and street.name == address.street.name and street.kind == address.street.kind {
      if street.address(address.number) is some(other) { result.has(other) }
    }
  }

  streets.filter_map(street => {
    if street.town == address.town() or not street.is_named_like(address.street) { return none }
    street.address(address.number)
  })
}
