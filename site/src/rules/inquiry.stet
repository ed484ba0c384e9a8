// Puts the rules together: from what was typed and answered, to all that the page shows.
import ./addresses { Address }
import ./answers { Answer, Topic, is_possible }
import ./candidates { Candidate, candidates_for, is_likeliest_first }
import ./cleaning { single_spaced }
import ./corner_search
import ./district
import ./door_search
import ./doors_as_typed
import ./geometry { Point }
import ./namesakes { namesakes_of }
import ./numbers { NumberReading }
import ./places { Place }
import ./questions
import ./readings { StreetReading }
import ./spellings
import ./spots { Spot }
import ./typing { Typed }
import ./verdict

part in_play

// Only this module can make or change one, so no screen can pick a place or drop a warning from it.
pub type Inquiry {
  pub readonly typed: Typed,
  pub readonly answers: List<Answer>,
  pub readonly house_numbers: List<NumberReading>,
  pub readonly streets: List<StreetReading>,
  pub readonly crosses: List<StreetReading>,
  pub readonly candidates: List<Candidate>,
  pub readonly as_typed: List<Address>,
  pub readonly settled: Place?,
}
  // The places are corners just when the caller knows no number, and a corner is never given one.
  claim every candidate in @candidates {
    (candidate.place.spot is :corner(_)) == (@typed.number is none)
      and (candidate.number_word is none) == (@typed.number is none)
  }
  // No place is near a cross street unless one was given.
  claim every candidate in @candidates { (candidate.place.near is none) == (@typed.cross is none) }
  // Whatever is typed, a crew is only ever sent to streets that are on the map.
  claim every candidate in @candidates {
    district.streets.has(candidate.place.street.street)
      and if candidate.place.near is some(near) { district.streets.has(near.cross.street) }
  }
  // No two cards have the same address in the same town, or the same corner.
  claim @candidates.all_distinct(candidate => candidate.place.spot.identity())
  claim is_likeliest_first(@candidates)
  // A place is set aside only by an answer that was given and rules it out, and otherwise none
  // does.
  claim every candidate in @candidates {
    if candidate.ruled_out_by is some(answer) {
      @answers.has(answer) and answer.rules_out(candidate.place.spot)
    } else {
      @answers.all(answer => not answer.rules_out(candidate.place.spot))
    }
  }
  // Each card carries every identical address or corner in the district.
  claim every candidate in @candidates {
    candidate.namesakes == namesakes_of(candidate.place.spot, district.streets)
  }
  // The doors as typed depend on the number and the street alone, and none is left out.
  claim every door in @as_typed {
    district.streets.has(door.street)
      and @typed.house_number() == some(door.number)
      and spellings.spells(@typed.street, door.street)
  }
  claim if @typed.house_number() is some(number) {
    every street in district.streets {
      if spellings.spells(@typed.street, street) and street.address(number) is some(door) {
        @as_typed.has(door)
      }
    }
  }
  // A settled place is the only one that's still open.
  claim if @settled is some(place) {
    @candidates.any(candidate => candidate.place == place)
      and @candidates.all(
        candidate => (candidate.ruled_out_by is none) == (candidate.place == place)
      )
  }
  // The page never chooses a town: the caller has ruled out the same address or corner in each of
  // the others.
  claim if @settled is some(place) {
    verdict.own_namesakes_are_ruled_out(place.spot, district.streets, @answers)
  }
  // Nor does it choose over any other card's namesake, even if that card has been set aside.
  claim if @settled is some(place) {
    every candidate in @candidates {
      every other in candidate.namesakes {
        other.is_same(place.spot) or @answers.any(answer => answer.rules_out(other))
      }
    }
  }
  // Nor over a door as typed, with a card or without one.
  claim if @settled is some(place) {
    verdict.doors_as_typed_are_ruled_out(place.spot, @as_typed, @answers)
  }

pub fn inquire(typed: Typed, answers: [Answer]) -> Inquiry {
  // It keeps every answer, and reads each field against the whole district.
  claim result.typed == typed and result.answers == answers
  claim if typed.house_number() is some(value) {
    result.house_numbers == numbers.readings(value)
  } else {
    result.house_numbers.is_empty()
  }

  claim result.streets == readings.of_street(typed.street, district.streets)
  claim if typed.cross is some(cross) {
    result.crosses == readings.of_cross_street(cross, district.streets)
  } else {
    result.crosses.is_empty()
  }

  // The cards are for just the places where those readings meet.
  claim every candidate in result.candidates {
    result.streets.has(candidate.place.street)
      and (if candidate.place.number is some(number) { result.house_numbers.has(number) })
      and (if candidate.place.near is some(near) { result.crosses.has(near.cross) })
  }

  claim every street in result.streets {
    every reading in result.house_numbers {
      if street.street.address(reading.number) is some(door) {
        if typed.cross is none or result.crosses.any(cross => places.comes_to(cross, door)) {
          result.candidates.any(candidate => candidate.place.spot == Spot.door(door))
        }
      }
    }
  }

  // With no number, each corner where they meet has a card, by its least doubtful pair.
  claim every street in result.streets {
    every cross in result.crosses {
      every point: Point {
        if typed.number is none and places.meet_at(street, cross, point) {
          any candidate in result.candidates {
            candidate.place.spot.is_corner_at(street.street.town, point)
              and candidate.place.doubt() <= street.doubt + cross.doubt
          }
        }
      }
    }
  }

  // A letter means one card, in the list, on the map and in "listed as B".
  claim result.candidates.all_distinct(candidate => candidate.letter)

  // A card's words set all that was typed beside the very address that the card is for.
  claim every candidate in result.candidates {
    if candidate.place.spot is :door(address) {
      typed.house_number() is some(value)
        and candidate.number_word is some(word)
        and word.typed == "{value}"
        and word.shown == "{address.number}"
    }
  }

  claim every candidate in result.candidates {
    candidate.place.street.pairs_up(single_spaced(typed.street))
      and if candidate.place.near is some(near) {
        typed.cross is some(cross) and near.cross.pairs_up(single_spaced(cross))
      }
  }

  // It doesn't hold back once one place is left, and every namesake and other door as typed is
  // ruled out.
  spec listed = result.candidates.map(candidate => candidate.place)
  claim every at, place in listed {
    if verdict.is_beyond_doubt(at, listed, result.as_typed, answers, district.streets) {
      result.settled == some(place)
    }
  }

  proof district.streets_are_distinct()

  // Each field is expanded to its readings.
  number = typed.house_number()
  house_numbers = if number is some(value) { numbers.readings(value) } else { [] }
  streets = readings.of_street(typed.street, district.streets)
  crosses = if typed.cross is some(cross) {
    readings.of_cross_street(cross, district.streets)
  } else {
    []
  }

  // The places are where those readings meet, and each gets a card.
  found = if typed.number is none {
    corner_search.find(streets, crosses)
  } else {
    door_search.find(house_numbers, streets, if typed.cross is none { none } else { crosses[..] })
  }

  prove found.all_distinct(place => place.spot.identity())
  candidates = candidates_for(found, number, answers)

  // The doors as typed count too, with a card or without, when it comes to settling the call.
  as_typed = if number is some(value) {
    doors_as_typed.find(value, typed.street, district.streets)
  } else {
    []
  }

  settled = verdict.settle(found, as_typed, answers, district.streets)
  Inquiry { typed, answers, house_numbers, streets, crosses, candidates, as_typed, settled }
}

pub fn Inquiry.letter_of(self, spot: Spot) -> Text? {
  claim if result is some(letter) {
    @candidates.any(candidate => candidate.place.spot.is_same(spot) and candidate.letter == letter)
  } else {
    @candidates.all(candidate => not candidate.place.spot.is_same(spot))
  }

  @candidates.first_where(candidate => candidate.place.spot.is_same(spot))?.letter
}

// The doors as typed that the cross street doesn't fit. They're named, but they aren't places.
pub fn Inquiry.named_apart(self) -> List<Address> {
  claim every door in result { @as_typed.has(door) }
  claim every door in @as_typed {
    result.has(door)
      == (@typed.is_complete()
        and @candidates.all(candidate => candidate.place.spot != Spot.door(door)))
  }

  if not @typed.is_complete() { return [] }
  @as_typed.filter(door => @letter_of(:door(door)) is none)
}
