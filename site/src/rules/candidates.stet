// A candidate is a place with all that its card shows.
import ./addresses { HouseNumber }
import ./answers { Answer, is_possible }
import ./district
import ./namesakes { namesakes_of }
import ./places { Place }
import ./spots { Spot }
import ./wording { Word }

// A place as it's listed. It keeps its letter while the caller's answers rule others out.
pub data Candidate {
  key letter: Text,
  place: Place,
  number_word: Word?,
  ruled_out_by: Answer?,
  namesakes: List<Spot>,
}

pub spec fn is_likeliest_first(candidates: [Candidate]) -> Bool {
  every later in 0..candidates.size {
    every earlier in 0..later {
      candidates[earlier].place.doubt() <= candidates[later].place.doubt()
    }
  }
}

pub fn candidates_for(
  found: [Place],
  typed_number: HouseNumber?,
  answers: [Answer],
) -> List<Candidate> {
  // Every place has its own entry, in the same order. The prover needs that in all three forms.
  claim result.map(candidate => candidate.place) == found.list()
  claim result.size == found.size and every at, candidate in result { candidate.place == found[at] }
  claim every place in found { result.any(candidate => candidate.place == place) }

  // Only an answer that rules a place out can set it aside.
  claim every candidate in result {
    if candidate.ruled_out_by is some(answer) {
      answers.has(answer) and answer.rules_out(candidate.place.spot)
    } else {
      is_possible(candidate.place.spot, answers)
    }
  }

  // Each has a letter of its own, all its namesakes, and its number beside the one that was typed.
  claim result.all_distinct(candidate => candidate.letter)
  claim every candidate in result {
    candidate.namesakes == namesakes_of(candidate.place.spot, district.streets)
      and (candidate.number_word is none)
        == (typed_number is none or candidate.place.number is none)
  }

  claim every candidate in result {
    if candidate.number_word is some(word) {
      typed_number is some(value)
        and candidate.place.spot is :door(address)
        and word.typed == "{value}"
        and word.shown == "{address.number}"
    }
  }

  List.filled_by(found.size, at => Candidate {
    letter: letter_for(at),
    place: found[at],
    number_word: number_word(typed_number, found[at]),
    ruled_out_by: answers.first_where(answer => answer.rules_out(found[at].spot)),
    namesakes: namesakes_of(found[at].spot, district.streets),
  })
}

fn number_word(typed_number: HouseNumber?, place: Place) -> Word? {
  wording.number_word(try typed_number, try place.number?.number)
}

// A to Z, and then A2 to Z2.
fn letter_for(position: Size) -> Text {
  letter = Char(u8('A' + position % 26))
  if position < 26 { "{letter}" } else { "{letter}{position / 26 + 1}" }
}
