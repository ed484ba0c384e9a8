// Finds the corners where the readings of a call with no number really meet.
import ./geometry { Point }
import ./places { Place, meet_at }
import ./readings { StreetReading }

// No corner is left out, and no pair that meets there is less doubtful than its place's.
spec fn has_every_corner(
  found: [Place],
  streets: [StreetReading],
  crosses: [StreetReading],
) -> Bool {
  every street in streets {
    every cross in crosses {
      every point: Point {
        if meet_at(street, cross, point) {
          any place in found {
            place.spot.is_corner_at(street.street.town, point)
              and place.doubt() <= street.doubt + cross.doubt
          }
        }
      }
    }
  }
}

// Every corner where the readings meet, once, with the least doubtful first.
pub fn find(streets: [StreetReading], crosses: [StreetReading]) -> List<Place> {
  claim every place in result {
    place.spot is :corner(_) and streets.has(place.street) and place.is_by(crosses)
  }

  claim has_every_corner(result, streets, crosses)
  claim result.all_distinct(place => place.spot.identity())
  claim every later in 0..result.size {
    every earlier in 0..later { result[earlier].doubt() <= result[later].doubt() }
  }

  pairs = streets.flat_map(street => crosses.flat_map(cross => places.at_corners(street, cross)))
  prove has_every_corner(pairs, streets, crosses)
  likeliest_of_each(pairs)
}

// The least doubtful place at each corner, in order.
fn likeliest_of_each(all: [Place]) -> List<Place> {
  proved require all.all(place => place.spot is :corner(_))
  claim every place in result { all.has(place) }
  claim every place in all {
    result.any(kept => kept.spot.is_same(place.spot) and kept.doubt() <= place.doubt())
  }

  claim result.all_distinct(place => place.spot.identity())
  claim every later in 0..result.size {
    every earlier in 0..later { result[earlier].doubt() <= result[later].doubt() }
  }

  sorted = all.sorted_by(place => place.doubt())
  var found = List<Place>()
  for at, place in sorted {
    invariant every kept in found { sorted[..at].has(kept) }
    invariant every seen in sorted[..at] {
      found.any(kept => kept.spot.is_same(seen.spot) and kept.doubt() <= seen.doubt())
    }

    invariant found.all_distinct(kept => kept.spot.identity())
    invariant every later in 0..found.size {
      every earlier in 0..later { found[earlier].doubt() <= found[later].doubt() }
    }

    prove every kept in found { kept.doubt() <= place.doubt() }
    if not found.any(kept => kept.spot.is_same(place.spot)) { found.push(place) }
  }

  found
}
