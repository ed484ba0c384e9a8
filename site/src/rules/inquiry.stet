// Puts the rules together: from what was typed and answered, to all that the page shows.
import ./addresses { Address, HouseNumber }
import ./answers { Answer, Topic, is_possible }
import ./cleaning { single_spaced }
import ./corner_search
import ./district
import ./door_search
import ./doors_as_typed
import ./geometry { Point }
import ./namesakes { namesakes_of }
import ./numbers { NumberReading }
import ./places { Place }
import ./questions
import ./readings { StreetReading }
import ./spellings
import ./spots { Spot }
import ./verdict
import ./wording { Word }

// The three parts of a call, exactly as they were typed. A part that the caller doesn't know is
// none, where one that's merely blank is still to come.
pub data Typed { number: Text? = "", street: Text = "", cross: Text? = "" }
  where number is not none or cross is not none

pub fn Typed.house_number(self) -> HouseNumber? { numbers.parse(try @number) }

pub fn Typed.is_complete(self) -> Bool {
  (@number is none or @house_number() is not none)
    and not @street.is_blank()
    and @cross?.is_blank() != true
}

// These two flip a "Doesn't know" switch. Turning one on turns the other off.
pub fn Typed.with_number_unknown(self, is_unknown: Bool) -> Typed {
  Typed { ..self, number: if is_unknown { none } else { "" }, cross: @cross else "" }
}

pub fn Typed.with_cross_unknown(self, is_unknown: Bool) -> Typed {
  Typed { ..self, number: @number else "", cross: if is_unknown { none } else { "" } }
}

// There's nothing to swap with a cross street that isn't known.
pub fn Typed.swapped(self) -> Typed {
  cross = @cross else return self
  Typed { ..self, street: cross, cross: @street }
}

pub fn Typed.label(self) -> Text {
  street = if @cross is some(cross) {
    "{@street} near {cross}"
  } else {
    "{@street}, no cross street"
  }

  if @number is some(number) { "{number} {street}" } else { "{street}, no number" }
}

// A place as it's listed. It keeps its letter while the caller's answers rule others out.
pub data Candidate {
  key letter: Text,
  place: Place,
  number_word: Word?,
  ruled_out_by: Answer?,
  namesakes: List<Spot>,
}

// Only this file can make or change one, so no screen can pick a place or drop a warning from it.
pub type Inquiry {
  pub readonly typed: Typed,
  pub readonly answers: List<Answer>,
  pub readonly house_numbers: List<NumberReading>,
  pub readonly streets: List<StreetReading>,
  pub readonly crosses: List<StreetReading>,
  pub readonly candidates: List<Candidate>,
  pub readonly as_typed: List<Address>,
  pub readonly settled: Place?,
}
  // The places are corners just when the caller knows no number, and a corner is never given one.
  claim every candidate in @candidates {
    (candidate.place.spot is :corner(_)) == (@typed.number is none)
      and (candidate.number_word is none) == (@typed.number is none)
  }
  // No place is near a cross street unless one was given.
  claim every candidate in @candidates { (candidate.place.near is none) == (@typed.cross is none) }
  // Whatever is typed, a crew is only ever sent to streets that are on the map.
  claim every candidate in @candidates {
    district.streets.has(candidate.place.street.street)
      and if candidate.place.near is some(near) { district.streets.has(near.cross.street) }
  }
  // No two cards have the same address in the same town, or the same corner.
  claim @candidates.all_distinct(candidate => candidate.place.spot.identity())
  claim is_likeliest_first(@candidates)
  // A place is set aside only by an answer that was given and rules it out, and otherwise none
  // does.
  claim every candidate in @candidates {
    if candidate.ruled_out_by is some(answer) {
      @answers.has(answer) and answer.rules_out(candidate.place.spot)
    } else {
      @answers.all(answer => not answer.rules_out(candidate.place.spot))
    }
  }
  // Each card carries every identical address or corner in the district.
  claim every candidate in @candidates {
    candidate.namesakes == namesakes_of(candidate.place.spot, district.streets)
  }
  // The doors as typed depend on the number and the street alone, and none is left out.
  claim every door in @as_typed {
    district.streets.has(door.street)
      and @typed.house_number() == some(door.number)
      and spellings.spells(@typed.street, door.street)
  }
  claim if @typed.house_number() is some(number) {
    every street in district.streets {
      if spellings.spells(@typed.street, street) and street.address(number) is some(door) {
        @as_typed.has(door)
      }
    }
  }
  // A settled place is the only one that's still open.
  claim if @settled is some(place) {
    @candidates.any(candidate => candidate.place == place)
      and @candidates.all(
        candidate => (candidate.ruled_out_by is none) == (candidate.place == place)
      )
  }
  // The page never chooses a town: the caller has ruled out the same address or corner in each of
  // the others.
  claim if @settled is some(place) {
    verdict.own_namesakes_are_ruled_out(place.spot, district.streets, @answers)
  }
  // Nor does it choose over any other card's namesake, even if that card has been set aside.
  claim if @settled is some(place) {
    every candidate in @candidates {
      every other in candidate.namesakes {
        other.is_same(place.spot) or @answers.any(answer => answer.rules_out(other))
      }
    }
  }
  // Nor over a door as typed, with a card or without one.
  claim if @settled is some(place) {
    verdict.doors_as_typed_are_ruled_out(place.spot, @as_typed, @answers)
  }

spec fn listed_namesakes_are_ruled_out(
  spot: Spot,
  candidates: [Candidate],
  answers: [Answer],
) -> Bool {
  every candidate in candidates {
    every other in candidate.namesakes { other.is_same(spot) or not is_possible(other, answers) }
  }
}

spec fn is_likeliest_first(candidates: [Candidate]) -> Bool {
  every later in 0..candidates.size {
    every earlier in 0..later {
      candidates[earlier].place.doubt() <= candidates[later].place.doubt()
    }
  }
}

pub fn inquire(typed: Typed, answers: [Answer]) -> Inquiry {
  // It keeps every answer, and reads each field against the whole district.
  claim result.typed == typed and result.answers == answers
  claim if typed.house_number() is some(value) {
    result.house_numbers == numbers.readings(value)
  } else {
    result.house_numbers.is_empty()
  }

  claim result.streets == readings.of_street(typed.street, district.streets)
  claim if typed.cross is some(cross) {
    result.crosses == readings.of_cross_street(cross, district.streets)
  } else {
    result.crosses.is_empty()
  }

  // The cards are for just the places where those readings meet.
  claim every candidate in result.candidates {
    result.streets.has(candidate.place.street)
      and (if candidate.place.number is some(number) { result.house_numbers.has(number) })
      and (if candidate.place.near is some(near) { result.crosses.has(near.cross) })
  }

  claim every street in result.streets {
    every reading in result.house_numbers {
      if street.street.address(reading.number) is some(door) {
        if typed.cross is none or result.crosses.any(cross => places.comes_to(cross, door)) {
          result.candidates.any(candidate => candidate.place.spot == Spot.door(door))
        }
      }
    }
  }

  // With no number, each corner where they meet has a card, by its least doubtful pair.
  claim every street in result.streets {
    every cross in result.crosses {
      every point: Point {
        if typed.number is none and places.meet_at(street, cross, point) {
          any candidate in result.candidates {
            candidate.place.spot.is_corner_at(street.street.town, point)
              and candidate.place.doubt() <= street.doubt + cross.doubt
          }
        }
      }
    }
  }

  // A letter means one card, in the list, on the map and in "listed as B".
  claim result.candidates.all_distinct(candidate => candidate.letter)

  // A card's words set all that was typed beside the very address that the card is for.
  claim every candidate in result.candidates {
    if candidate.place.spot is :door(address) {
      typed.house_number() is some(value)
        and candidate.number_word is some(word)
        and word.typed == "{value}"
        and word.shown == "{address.number}"
    }
  }

  claim every candidate in result.candidates {
    candidate.place.street.pairs_up(single_spaced(typed.street))
      and if candidate.place.near is some(near) {
        typed.cross is some(cross) and near.cross.pairs_up(single_spaced(cross))
      }
  }

  // It doesn't hold back once one place is left, and every namesake and other door as typed is
  // ruled out.
  claim every at, candidate in result.candidates {
    is_last = every other_at, other in result.candidates {
      (other.ruled_out_by is none) == (other_at == at)
    }

    if is_last
        and listed_namesakes_are_ruled_out(candidate.place.spot, result.candidates, answers)
        and verdict.doors_as_typed_are_ruled_out(candidate.place.spot, result.as_typed, answers) {
      result.settled == some(candidate.place)
    }
  }

  proof district.streets_are_distinct()
  number = typed.house_number()
  house_numbers = if number is some(value) { numbers.readings(value) } else { [] }
  streets = readings.of_street(typed.street, district.streets)
  crosses = if typed.cross is some(cross) {
    readings.of_cross_street(cross, district.streets)
  } else {
    []
  }

  found = if typed.number is none {
    corner_search.find(streets, crosses)
  } else {
    door_search.find(house_numbers, streets, if typed.cross is none { none } else { crosses[..] })
  }

  prove found.all_distinct(place => place.spot.identity())
  candidates = list(found, number, answers)
  as_typed = if number is some(value) {
    doors_as_typed.find(value, typed.street, district.streets)
  } else {
    []
  }

  settled = verdict.settle(found, as_typed, answers, district.streets)
  prove candidates.size == found.size
  prove every place in found { candidates.any(candidate => candidate.place == place) }
  prove every at in 0..candidates.size {
    if every other_at, other in candidates { (other.ruled_out_by is none) == (other_at == at) } {
      verdict.is_only_one_left(at, found, answers)
    }
  }

  prove every at in 0..candidates.size {
    if listed_namesakes_are_ruled_out(found[at].spot, candidates, answers) {
      verdict.found_namesakes_are_ruled_out(found[at].spot, found, answers, district.streets)
    }
  }

  prove every at in 0..candidates.size {
    if verdict.is_only_one_left(at, found, answers)
        and listed_namesakes_are_ruled_out(found[at].spot, candidates, answers)
        and verdict.doors_as_typed_are_ruled_out(found[at].spot, as_typed, answers) {
      settled == some(found[at])
    }
  }

  Inquiry { typed, answers, house_numbers, streets, crosses, candidates, as_typed, settled }
}

fn list(found: [Place], typed_number: HouseNumber?, answers: [Answer]) -> List<Candidate> {
  // Every place has its own entry, and only an answer can set one aside.
  claim result.size == found.size
  claim every at, candidate in result {
    candidate.place == found[at]
      and (candidate.ruled_out_by is none) == is_possible(found[at].spot, answers)
  }

  claim result.all_distinct(candidate => candidate.letter)

  List.filled_by(found.size, at => Candidate {
    letter: letter_for(at),
    place: found[at],
    number_word: number_word(typed_number, found[at]),
    ruled_out_by: answers.first_where(answer => answer.rules_out(found[at].spot)),
    namesakes: namesakes_of(found[at].spot, district.streets),
  })
}

fn number_word(typed_number: HouseNumber?, place: Place) -> Word? {
  wording.number_word(try typed_number, try place.number?.number)
}

// A to Z, and then A2 to Z2.
fn letter_for(position: Size) -> Text {
  letter = Char(u8('A' + position % 26))
  if position < 26 { "{letter}" } else { "{letter}{position / 26 + 1}" }
}

pub fn Inquiry.still_open(self) -> List<Candidate> {
  claim every candidate in @candidates {
    result.has(candidate) == is_possible(candidate.place.spot, @answers)
  }

  claim every candidate in result { @candidates.has(candidate) }
  claim result.all_distinct(candidate => candidate.place.spot.identity())
  claim is_likeliest_first(result)

  @candidates.filter(candidate => candidate.ruled_out_by is none)
}

pub fn Inquiry.namesakes_in_play(self, spot: Spot) -> List<Spot> {
  claim result == namesakes_of(spot, district.streets).filter(other => is_possible(other, @answers))

  verdict.namesakes_in_play(spot, @answers, district.streets)
}

pub fn Inquiry.letter_of(self, spot: Spot) -> Text? {
  claim if result is some(letter) {
    @candidates.any(candidate => candidate.place.spot.is_same(spot) and candidate.letter == letter)
  } else {
    @candidates.all(candidate => not candidate.place.spot.is_same(spot))
  }

  @candidates.first_where(candidate => candidate.place.spot.is_same(spot))?.letter
}

// The doors as typed that the cross street doesn't fit. They're named, but they aren't places.
pub fn Inquiry.named_apart(self) -> List<Address> {
  claim every door in result { @as_typed.has(door) }
  claim every door in @as_typed {
    result.has(door)
      == (@typed.is_complete()
        and @candidates.all(candidate => candidate.place.spot != Spot.door(door)))
  }

  if not @typed.is_complete() { return [] }
  @as_typed.filter(door => @letter_of(:door(door)) is none)
}

pub fn Inquiry.named_apart_in_play(self) -> List<Address> {
  claim every door in result { @named_apart().has(door) }
  claim every door in @named_apart() { result.has(door) == is_possible(:door(door), @answers) }

  @named_apart().filter(door => is_possible(:door(door), @answers))
}

// The spots that a question has to tell apart: the open places, every card's namesakes, and then
// the doors that are named apart and still in play. A lone place's own namesakes come before any
// other card's.
pub fn Inquiry.in_play(self) -> List<Spot> {
  spec open = @still_open().map(candidate => candidate.place.spot)
  claim open.is_prefix_of(result)
  claim every candidate in @candidates {
    every namesake in @namesakes_in_play(candidate.place.spot) { result.has(namesake) }
  }

  claim if open is [only] and @namesakes_in_play(only) is [namesake, ..] {
    result.get(1) == some(namesake)
  }

  claim every door in @named_apart_in_play() { result.has(:door(door)) }
  claim every spot in result[open.size..] {
    is_namesake = any candidate in @candidates {
      @namesakes_in_play(candidate.place.spot).has(spot)
    }

    not open.has(spot)
      and (is_namesake or (spot is :door(door) and @named_apart_in_play().has(door)))
  }

  var in_play = @still_open().map(candidate => candidate.place.spot)
  namesakes = @candidates.flat_map(candidate => @namesakes_in_play(candidate.place.spot))
  prove every candidate in @candidates {
    every namesake in @namesakes_in_play(candidate.place.spot) { namesakes.has(namesake) }
  }

  prove every namesake in namesakes {
    any candidate in @candidates { @namesakes_in_play(candidate.place.spot).has(namesake) }
  }

  own_namesakes = if in_play is [only] { @namesakes_in_play(only) } else { [] }
  prove every namesake in own_namesakes { namesakes.has(namesake) and not in_play.has(namesake) }
  add_missing(edit in_play, own_namesakes)
  add_missing(edit in_play, namesakes)
  add_missing(edit in_play, @named_apart_in_play().map(door => Spot.door(door)))
  in_play
}

fn add_missing(edit in_play: List<Spot>, others: [Spot]) {
  claim (old in_play).is_prefix_of(in_play)
  claim every other in others { in_play.has(other) }
  claim every added in in_play[old in_play.size..] {
    others.has(added) and not (old in_play).has(added)
  }

  claim if others is [first, ..] and not (old in_play).has(first) {
    in_play.get(old in_play.size) == some(first)
  }

  for other in others {
    if not in_play.has(other) { in_play.push(other) }
  }
}

// The namesakes and doors as typed that the answers allow, though the rest of the call doesn't lead
// to them.
pub fn Inquiry.in_play_without_card(self) -> List<Spot> {
  claim every candidate in @candidates {
    every namesake in @namesakes_in_play(candidate.place.spot) {
      result.has(namesake) == @candidates.all(other => not other.place.spot.is_same(namesake))
    }
  }

  claim every door in @named_apart_in_play() { result.has(:door(door)) }

  @in_play().filter(spot => @letter_of(spot) is none)
}

// Those of them that aren't named apart.
pub fn Inquiry.namesakes_without_card(self) -> List<Spot> {
  @in_play_without_card().filter(spot => not (spot is :door(door) and @as_typed.has(door)))
}

// The questions that would help, with the suggested one first.
pub fn Inquiry.topics(self) -> List<Topic> {
  // It offers just the questions that no answer has closed, and whose answers could matter.
  claim every topic in Topic.all {
    result.has(topic) == any spot in @in_play() {
      @answers.all(answer => not answer.closes(topic, spot))
        and @in_play().any(other => questions.separates(topic, spot, other))
    }
  }

  // If any of them would separate the two leading spots, the one on the screen does.
  claim if @in_play() is [first, second, ..]
      and result.any(topic => questions.separates(topic, first, second)) {
    questions.separates(result[0], first, second)
  }

  in_play = @in_play()
  suggested = questions.suggest(in_play, @answers)
  topics = questions.worth_asking(in_play, @answers).sorted_by(topic => topic != suggested)
  prove if suggested is some(topic) { topics.has(topic) and topics[0] == topic }
  topics
}
