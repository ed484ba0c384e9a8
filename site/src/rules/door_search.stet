// Finds the doors where the readings of a call really meet.
import ./addresses { Address }
import ./numbers { NumberReading }
import ./places { Place, comes_to }
import ./readings { StreetReading }
import ./spots { Spot }

// If the caller knows no cross street, `crosses` is none, and any door fits.
spec fn fits(crosses: [StreetReading]?, address: Address) -> Bool {
  if crosses is some(given) { given.any(cross => comes_to(cross, address)) } else { true }
}

// Every door where the readings meet, with the least doubtful first.
pub fn find(
  house_numbers: [NumberReading],
  streets: [StreetReading],
  crosses: [StreetReading]?,
) -> List<Place> {
  claim every place in result {
    place.number is some(number)
      and house_numbers.has(number)
      and streets.has(place.street)
      and place.is_by(crosses)
  }

  // No door that fits is left out, so neither is one that shares its address with another town's.
  claim every street in streets {
    every number in house_numbers {
      if street.street.address(number.number) is some(address) {
        if fits(crosses, address) { result.any(place => place.spot == Spot.door(address)) }
      }
    }
  }

  // No door is listed twice.
  claim if house_numbers.all_distinct(reading => reading.number)
      and streets.all_distinct(reading => reading.street.identity()) {
    result.all_distinct(place => place.spot.identity())
  }

  claim every later in 0..result.size {
    every earlier in 0..later { result[earlier].doubt() <= result[later].doubt() }
  }

  var found = List<Place>()
  for at, street in streets {
    invariant every place in found { streets[..at].has(place.street) }
    invariant if house_numbers.all_distinct(reading => reading.number)
        and streets.all_distinct(reading => reading.street.identity()) {
      found.all_distinct(place => place.spot.identity())
    }

    found.append(places_on(street, house_numbers, crosses))
  }

  found.sorted_by(place => place.doubt())
}

fn places_on(
  street: StreetReading,
  house_numbers: [NumberReading],
  crosses: [StreetReading]?,
) -> List<Place> {
  claim every place in result {
    place.number is some(number)
      and house_numbers.has(number)
      and place.street == street
      and place.is_by(crosses)
  }

  claim every number in house_numbers {
    if street.street.address(number.number) is some(address) {
      if fits(crosses, address) { result.any(place => place.spot == Spot.door(address)) }
    }
  }

  claim if house_numbers.all_distinct(reading => reading.number) {
    result.all_distinct(place => place.spot.identity())
  }

  house_numbers.filter_map(number => places.at_door(number, street, crosses))
}
