// Expands a street's name, as it was heard, into the streets that the caller could have meant.
import unicode
import ./addresses { Street }
import ./geometry { Point }
import ./names { Kind }
import ./sounds
import ./spellings
import ./towns { Landmark }
import ./wording { Word }

// What was typed for a street, with a last word such as "Rd" set apart.
type Heard { whole: Text, name: Text, ending: Text }
  claim if @ending.is_empty() { @whole == @name } else { @whole == "{@name} {@ending}" }

// Callers use these too, though no street here has one.
const other_endings: List<Text> = ["close", "court", "crescent", "drive", "place", "terrace"]

// The spaces between words are all that a reading may drop from what was typed.
pub fn single_spaced(typed: Str) -> Text { unicode.words(typed).map(word => Text(word)).join(" ") }

fn split(typed: Str) -> Heard {
  claim result.whole == single_spaced(typed)

  words = unicode.words(typed).map(word => Text(word))
  whole = words.join(" ")
  last = words.last() else ""
  is_ending = kind_of(last) is not none or other_endings.has(sounds.letters_of(last))
  if words.size < 2 or not is_ending { return Heard { whole, name: whole, ending: "" } }
  Heard { whole, name: words[..words.size - 1].join(" "), ending: last }
}

fn kind_of(ending: Str) -> Kind? {
  letters = sounds.letters_of(ending)
  Kind.all.first_where(kind => letters == kind.name or letters == kind.short.lower_ascii())
}

// What the caller is taken to have called the street.
pub type Basis = name | nickname(Text) | landmark(Landmark)

// Doubt is 0 for an exact match, and grows with each thing that would have to be misheard.
pub type StreetReading {
  pub readonly street: Street,
  pub readonly basis: Basis,
  pub readonly doubt: Int,
  pub readonly words: List<Word>,
}
  // A local name is never pinned on a street that doesn't have it.
  claim if @basis is :nickname(nickname) { @street.nickname == some(nickname) }

// Its words pair all that was typed with all of the name on the street's sign, in order.
pub spec fn StreetReading.pairs_up(self, typed: Str) -> Bool {
  (name, kind) = (@street.name.label, @street.kind.label)
  match @words {
    [whole] => whole.typed == typed and whole.shown == "{name} {kind}"
    [first, last] => first.shown == name
      and last.shown == kind
      and if last.typed.is_empty() {
        typed == first.typed
      } else {
        typed == "{first.typed} {last.typed}"
      }
    else => false
  }
}

// A landmark stands for just one of its street's corners.
pub fn StreetReading.allows(self, corner: Point) -> Bool {
  if @basis is :landmark(landmark) { landmark.corner() == corner } else { true }
}

// The words that the caller is taken to have said.
pub fn StreetReading.spoken(self) -> Text {
  match @basis {
    :name => @street.label()
    :nickname(nickname) => nickname
    :landmark(landmark) => landmark.label
  }
}

// Each street that fits, once, with the likeliest first.
pub fn of_street(typed: Str, streets: [Street]) -> List<StreetReading> {
  claim every reading in result { streets.has(reading.street) }
  claim every reading in result { reading.pairs_up(single_spaced(typed)) }
  claim if streets.all_distinct(street => street.identity()) {
    result.all_distinct(reading => reading.street.identity())
  }

  // A street whose name or nickname is like what was typed is read, whichever town it's in.
  claim every street in streets {
    if is_like(split(typed), street) { result.any(reading => reading.street == street) }
  }

  heard = split(typed)
  usual = respelling(heard, streets)
  var found = List<StreetReading>()
  for at, street in streets {
    invariant every reading in found { streets[..at].has(reading.street) }
    invariant if streets.all_distinct(other => other.identity()) {
      found.all_distinct(reading => reading.street.identity())
    }

    reading = likeliest(heard, street) else respelled(heard, usual, street) else continue
    found.push(reading)
  }

  found.sorted_by(reading => reading.doubt)
}

spec fn is_like(heard: Heard, street: Street) -> Bool {
  doubt_between(heard.name, street.name.label) is not none
    or (street.nickname is some(nickname) and doubt_between(heard.whole, nickname) is not none)
}

fn likeliest(heard: Heard, street: Street) -> StreetReading? {
  claim (result is not none) == is_like(heard, street)
  claim if result is some(reading) {
    identical(reading.street, street) and reading.pairs_up(heard.whole)
  }

  ways = [by_name(heard, street), by_nickname(heard, street)].filter_map(way => way)
  ways.min_by(reading => reading.doubt)
}

// "fell-street" and "Elm Av" spell a street, but can't be sounded as they stand. They find all that
// their usual spelling does.
fn respelling(heard: Heard, streets: [Street]) -> Heard? {
  usual = split(try streets.filter_map(street => spellings.usual(heard.whole, street)).first())
  if bare(usual.name) == bare(heard.name) { none } else { usual }
}

fn respelled(heard: Heard, usual: Heard?, street: Street) -> StreetReading? {
  claim if result is some(reading) {
    identical(reading.street, street) and reading.pairs_up(heard.whole)
  }

  reading = try likeliest(try usual, street)
  renamed(heard, street, reading.basis, reading.doubt)
}

// A cross street can also be given by the landmark on its corner.
pub fn of_cross_street(typed: Str, streets: [Street]) -> List<StreetReading> {
  claim every reading in result { streets.has(reading.street) }
  claim every reading in result { reading.pairs_up(single_spaced(typed)) }

  // None is left out: neither a street by its name, nor any street at a landmark's corner.
  claim every reading in of_street(typed, streets) { result.has(reading) }
  claim every landmark in Landmark.all {
    every street in streets {
      is_named = doubt_between(single_spaced(typed), landmark.label) is not none
      if is_named and street.reaches(landmark.corner()) {
        result.any(
          reading => reading.street == street and reading.basis == Basis.landmark(landmark)
        )
      }
    }
  }

  heard = split(typed)
  var found = of_street(typed, streets)
  for landmark in Landmark.all {
    doubt = doubt_between(heard.whole, landmark.label) else continue
    for street in streets {
      if street.reaches(landmark.corner()) {
        found.push(renamed(heard, street, :landmark(landmark), doubt))
      }
    }
  }

  found.sorted_by(reading => reading.doubt)
}

const wrong_ending_doubt = 2
const typing_slip_doubt = 3

fn by_name(heard: Heard, street: Street) -> StreetReading? {
  name_doubt = try doubt_between(heard.name, street.name.label)
  agrees = heard.ending.is_empty() or kind_of(heard.ending) == street.kind
  words = [wording.word(heard.name, street.name.label), wording.ending(heard.ending, street.kind)]
  doubt = name_doubt + (if agrees { 0 } else { wrong_ending_doubt })
  StreetReading { street, basis: :name, doubt, words }
}

fn by_nickname(heard: Heard, street: Street) -> StreetReading? {
  nickname = try street.nickname
  renamed(heard, street, :nickname(nickname), try doubt_between(heard.whole, nickname))
}

// The street is shown by the name on its sign, which is what a crew will look for.
fn renamed(heard: Heard, street: Street, basis: Basis, doubt: Int) -> StreetReading {
  proved require if basis is :nickname(nickname) { street.nickname == some(nickname) }

  StreetReading { street, basis, doubt, words: [wording.word(heard.whole, street.label())] }
}

fn doubt_between(typed: Str, real: Str) -> Int? {
  (heard, name) = (bare(typed), bare(real))
  if heard.is_empty() { return none }
  if heard == name { return 0 }
  if sounds.confusion(heard, name) is some(apart) { return max(apart, 1) }
  if sounds.is_typing_slip(heard, name) { typing_slip_doubt } else { none }
}

fn bare(name: Str) -> Text {
  letters = sounds.letters_of(name)
  letters.strip_prefix("the ") else letters
}
