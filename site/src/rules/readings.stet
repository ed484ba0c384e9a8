// Expands a street's name, as it was heard, into the streets that the caller could have meant.
import ./addresses { Street }
import ./cleaning { single_spaced }
import ./doubts
import ./geometry { Point }
import ./spellings { Spelling, spellings_of }
import ./towns { Landmark }
import ./wording { Word }
import ./written { Written }

// What the caller is taken to have called the street.
pub type Basis = name | nickname(Text) | landmark(Landmark)

// Doubt is 0 for an exact match, and grows with each thing that would have to be miswords.
pub type StreetReading {
  pub readonly street: Street,
  pub readonly basis: Basis,
  pub readonly doubt: Int,
  pub readonly words: List<Word>,
}
  // A local name is never pinned on a street that doesn't have it.
  claim if @basis is :nickname(nickname) { @street.nickname == some(nickname) }

// Its words pair all that was typed with all of the name on the street's sign, in order.
pub spec fn StreetReading.pairs_up(self, typed: Str) -> Bool {
  (name, kind) = (@street.name.label, @street.kind.label)
  match @words {
    [whole] => whole.typed == typed and whole.shown == "{name} {kind}"
    [first, last] => first.shown == name
      and last.shown == kind
      and if last.typed.is_empty() {
        typed == first.typed
      } else {
        typed == "{first.typed} {last.typed}"
      }
    else => false
  }
}

// A landmark stands for just one of its street's corners.
pub fn StreetReading.allows(self, corner: Point) -> Bool {
  if @basis is :landmark(landmark) { landmark.corner() == corner } else { true }
}

// The words that the caller is taken to have said.
pub fn StreetReading.spoken(self) -> Text {
  match @basis {
    :name => @street.label()
    :nickname(nickname) => nickname
    :landmark(landmark) => landmark.label
  }
}

// Each street that fits, once, with the likeliest first.
pub fn of_street(typed: Str, streets: [Street]) -> List<StreetReading> {
  claim every reading in result { streets.has(reading.street) }
  claim every reading in result { reading.pairs_up(single_spaced(typed)) }
  claim if streets.all_distinct(street => street.identity()) {
    result.all_distinct(reading => reading.street.identity())
  }

  // A street is read, whichever town it's in, if its name or nickname is like any spelling of what
  // was typed. `spellings_of` claims that the words as they stand are one of those.
  claim every street in streets {
    if spellings_of(typed, streets).any(spelling => is_like(spelling.meant, street)) {
      result.any(reading => reading.street == street)
    }
  }

  ways = spellings_of(typed, streets)
  var found = List<StreetReading>()
  for at, street in streets {
    invariant every reading in found { streets[..at].has(reading.street) }
    invariant if streets.all_distinct(other => other.identity()) {
      found.all_distinct(reading => reading.street.identity())
    }

    found.push(first_to_fit(ways, street) else continue)
  }

  found.sorted_by(reading => reading.doubt)
}

spec fn is_like(words: Written, street: Street) -> Bool {
  doubts.between(words.name, street.name.label) is not none
    or (street.nickname is some(nickname) and doubts.between(words.whole, nickname) is not none)
}

fn first_to_fit(ways: [Spelling], street: Street) -> StreetReading? {
  claim (result is not none) == ways.any(spelling => is_like(spelling.meant, street))
  claim if result is some(reading) {
    identical(reading.street, street)
      and ways.any(spelling => reading.pairs_up(spelling.typed.whole))
  }

  for spelling in ways {
    if likeliest(spelling, street) is some(reading) { return reading }
  }

  none
}

fn likeliest(spelling: Spelling, street: Street) -> StreetReading? {
  claim (result is not none) == is_like(spelling.meant, street)
  claim if result is some(reading) {
    identical(reading.street, street) and reading.pairs_up(spelling.typed.whole)
  }

  ways = [by_name(spelling, street), by_nickname(spelling, street)].filter_map(way => way)
  ways.min_by(reading => reading.doubt)
}

// A cross street can also be given by the landmark on its corner.
pub fn of_cross_street(typed: Str, streets: [Street]) -> List<StreetReading> {
  claim every reading in result { streets.has(reading.street) }
  claim every reading in result { reading.pairs_up(single_spaced(typed)) }

  // None is left out: neither a street by its name, nor any street at the corner of a landmark
  // that's like any of the spellings.
  claim every reading in of_street(typed, streets) { result.has(reading) }
  claim every landmark in Landmark.all {
    every street in streets {
      if names_landmark(spellings_of(typed, streets), landmark)
          and street.reaches(landmark.corner()) {
        result.any(
          reading => reading.street == street and reading.basis == Basis.landmark(landmark)
        )
      }
    }
  }

  ways = spellings_of(typed, streets)
  var found = of_street(typed, streets)
  for landmark in Landmark.all { found.append(at_landmark(ways, landmark, streets)) }

  found.sorted_by(reading => reading.doubt)
}

spec fn names_landmark(ways: [Spelling], landmark: Landmark) -> Bool {
  ways.any(spelling => doubts.between(spelling.meant.whole, landmark.label) is not none)
}

// The streets at the landmark's corner, by the first of the spellings that's like it.
fn at_landmark(ways: [Spelling], landmark: Landmark, streets: [Street]) -> List<StreetReading> {
  claim every reading in result {
    streets.has(reading.street) and ways.any(spelling => reading.pairs_up(spelling.typed.whole))
  }

  claim every street in streets {
    if names_landmark(ways, landmark) and street.reaches(landmark.corner()) {
      result.any(reading => reading.street == street and reading.basis == Basis.landmark(landmark))
    }
  }

  for spelling in ways {
    doubt = doubt_as(spelling, landmark.label) else continue
    at_corner = streets.filter(street => street.reaches(landmark.corner()))
    return at_corner.map(street => renamed(spelling.typed, street, :landmark(landmark), doubt))
  }

  []
}

fn by_name(spelling: Spelling, street: Street) -> StreetReading? {
  (typed, meant) = (spelling.typed, spelling.meant)
  name_doubt = try doubts.between(meant.name, street.name.label)
  agrees = meant.ending.is_empty() or meant.kind() == street.kind
  doubt = spelling.doubt + name_doubt + (if agrees { 0 } else { doubts.wrong_ending })

  // In "fell-street", the ending isn't a word of its own.
  if typed.ending.is_empty() != meant.ending.is_empty() {
    return renamed(typed, street, :name, doubt)
  }

  words = [wording.word(typed.name, street.name.label), wording.ending(typed.ending, street.kind)]
  StreetReading { street, basis: :name, doubt, words }
}

fn by_nickname(spelling: Spelling, street: Street) -> StreetReading? {
  nickname = try street.nickname
  renamed(spelling.typed, street, :nickname(nickname), try doubt_as(spelling, nickname))
}

// A nickname or a landmark is compared whole, since it has no ending.
fn doubt_as(spelling: Spelling, local_name: Str) -> Int? {
  spelling.doubt + try doubts.between(spelling.meant.whole, local_name)
}

// The street is shown by the name on its sign, which is what a crew will look for.
fn renamed(typed: Written, street: Street, basis: Basis, doubt: Int) -> StreetReading {
  proved require if basis is :nickname(nickname) { street.nickname == some(nickname) }

  StreetReading { street, basis, doubt, words: [wording.word(typed.whole, street.label())] }
}
