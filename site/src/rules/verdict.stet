// Decides whether a call has come down to one place. Nothing else on the page picks a place.
import ./addresses { Address, Street }
import ./answers { Answer, is_possible }
import ./namesakes { namesakes_of }
import ./places { Place }
import ./spots { Corner, Spot }

// The same address or corner in other towns, where no answer has ruled it out. A cross street alone
// never rules one out, since it may have been misheard and the wrong town costs the most time.
pub fn namesakes_in_play(spot: Spot, answers: [Answer], streets: [Street]) -> List<Spot> {
  namesakes_of(spot, streets).filter(other => is_possible(other, answers))
}

pub fn settle(found: [Place], as_typed: [Address], answers: [Answer], streets: [Street]) -> Place? {
  // It's the one place that the caller's answers leave.
  claim if result is some(place) {
    found.has(place)
      and is_possible(place.spot, answers)
      and found.all(other => other == place or answers.any(answer => answer.rules_out(other.spot)))
  }

  // The caller has said something that rules out each identical address or corner in another town.
  claim if result is some(place) { own_namesakes_are_ruled_out(place.spot, streets, answers) }

  // Setting a place aside doesn't set its namesakes aside. They have to be ruled out too.
  claim if result is some(place) {
    every listed in found {
      every other in namesakes_of(listed.spot, streets) {
        other.is_same(place.spot) or answers.any(answer => answer.rules_out(other))
      }
    }
  }

  // So does every other door that has the number and the street that were typed.
  claim if result is some(place) { doors_as_typed_are_ruled_out(place.spot, as_typed, answers) }

  // It doesn't hold back once there's no doubt left.
  claim every at, place in found {
    if is_beyond_doubt(at, found, as_typed, answers, streets) { result == some(place) }
  }

  prove every at in 0..found.size {
    if is_only_one_left(at, found, answers) {
      found.filter(place => is_possible(place.spot, answers)) == [found[at]]
    }
  }

  [only] = found.filter(place => is_possible(place.spot, answers)) else return none
  is_alone = found.all(place => {
    namesakes_in_play(place.spot, answers, streets).all(namesake => namesake.is_same(only.spot))
  })

  is_as_typed_left =
    as_typed.any(door => Spot.door(door) != only.spot and is_possible(:door(door), answers))
  if is_alone and not is_as_typed_left { only } else { none }
}

// The spot's own address or corner is ruled out in every other town. This goes through the streets
// for itself, so it doesn't rest on the code that finds namesakes.
pub spec fn own_namesakes_are_ruled_out(spot: Spot, streets: [Street], answers: [Answer]) -> Bool {
  match spot {
    :door(address) => every street in streets {
      is_namesake = street.town != address.street.town
        and street.name == address.street.name
        and street.kind == address.street.kind
      if is_namesake and street.address(address.number) is some(other) {
        answers.any(answer => answer.rules_out(:door(other)))
      }
    }
    :corner(corner) => every other: Corner {
      if streets.has(other.street) and streets.has(other.cross) and other.is_namesake_of(corner) {
        answers.any(answer => answer.rules_out(:corner(other)))
      }
    }
  }
}

// Every door as typed is ruled out, unless it's the spot itself.
pub spec fn doors_as_typed_are_ruled_out(spot: Spot, others: [Address], answers: [Answer]) -> Bool {
  every other in others {
    Spot.door(other) == spot or answers.any(answer => answer.rules_out(:door(other)))
  }
}

// Every namesake of every place that was found is ruled out, unless it's the spot itself.
spec fn listed_namesakes_are_ruled_out(
  spot: Spot,
  found: [Place],
  answers: [Answer],
  streets: [Street],
) -> Bool {
  every place in found {
    every other in namesakes_of(place.spot, streets) {
      other.is_same(spot) or not is_possible(other, answers)
    }
  }
}

spec fn is_only_one_left(at: Int, found: [Place], answers: [Answer]) -> Bool {
  every other_at, other in found { is_possible(other.spot, answers) == (other_at == at) }
}

// The answers leave just the place at `at`, and rule out every namesake and other door as typed.
pub spec fn is_beyond_doubt(
  at: Int,
  found: [Place],
  as_typed: [Address],
  answers: [Answer],
  streets: [Street],
) -> Bool {
  found.get(at) is some(place)
    and is_only_one_left(at, found, answers)
    and listed_namesakes_are_ruled_out(place.spot, found, answers, streets)
    and doors_as_typed_are_ruled_out(place.spot, as_typed, answers)
}
