// Decides whether a call has come down to one place. Nothing else on the page picks a place.
import ./addresses { Address, Street }
import ./answers { Answer, is_possible }
import ./places { Place }

// The same address in other towns, where no answer has ruled it out. A cross street alone never
// rules one out, since it may have been misheard and the wrong town costs the most time.
pub fn rival_doors(address: Address, heard: [Answer], streets: [Street]) -> List<Address> {
  places.namesakes(address, streets).filter(other => is_possible(other, heard))
}

pub fn settle(found: [Place], as_typed: [Address], heard: [Answer], streets: [Street]) -> Place? {
  // It's the one place that the caller's answers leave.
  claim if result is some(place) {
    found.has(place)
      and is_possible(place.address, heard)
      and found.all(other => other == place or heard.any(answer => answer.rules_out(other.address)))
  }

  // The caller has said something that rules out each identical address in another town.
  claim if result is some(place) {
    every street in streets {
      is_twin = street.town != place.address.street.town
        and street.name == place.address.street.name
        and street.kind == place.address.street.kind
      if is_twin and street.address(place.address.number) is some(other) {
        heard.any(answer => answer.rules_out(other))
      }
    }
  }

  // Setting a place aside doesn't set its namesakes aside. They have to be ruled out too.
  claim if result is some(place) {
    every listed in found {
      every other in places.namesakes(listed.address, streets) {
        other == place.address or heard.any(answer => answer.rules_out(other))
      }
    }
  }

  // So does every other door that has the number and the street that were typed.
  claim if result is some(place) { outlasts(place.address, as_typed, heard) }

  // It doesn't hold back once there's no doubt left.
  claim if found.filter(place => is_possible(place.address, heard)) is [only] {
    if has_no_rival(only.address, found, heard, streets)
        and outlasts(only.address, as_typed, heard) {
      result == some(only)
    }
  }

  claim every at, place in found {
    if is_only_one_left(at, found, heard)
        and has_no_rival(place.address, found, heard, streets)
        and outlasts(place.address, as_typed, heard) {
      result == some(place)
    }
  }

  prove every at in 0..found.size {
    if is_only_one_left(at, found, heard) {
      found.filter(place => is_possible(place.address, heard)) == [found[at]]
    }
  }

  [only] = found.filter(place => is_possible(place.address, heard)) else return none
  is_alone = found.all(place => {
    rival_doors(place.address, heard, streets).all(rival => rival == only.address)
  })

  is_as_typed_left = as_typed.any(door => door != only.address and is_possible(door, heard))
  if is_alone and not is_as_typed_left { only } else { none }
}

pub spec fn outlasts(door: Address, others: [Address], heard: [Answer]) -> Bool {
  every other in others {
    other == door or heard.any(answer => answer.rules_out(other))
  }
}

pub spec fn has_no_rival(
  door: Address,
  found: [Place],
  heard: [Answer],
  streets: [Street],
) -> Bool {
  every place in found {
    every other in places.namesakes(place.address, streets) {
      other == door or not is_possible(other, heard)
    }
  }
}

pub spec fn is_only_one_left(at: Int, found: [Place], heard: [Answer]) -> Bool {
  every other_at, other in found { is_possible(other.address, heard) == (other_at == at) }
}
