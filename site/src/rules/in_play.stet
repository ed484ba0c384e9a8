// What's still in play, and so what there is to ask about. A spot is in play if the page shows or
// names it, and no answer has ruled it out.
part of inquiry

pub fn Inquiry.still_open(self) -> List<Candidate> {
  claim every candidate in @candidates {
    result.has(candidate) == is_possible(candidate.place.spot, @answers)
  }

  claim every candidate in result { @candidates.has(candidate) }
  claim result.all_distinct(candidate => candidate.place.spot.identity())
  claim is_likeliest_first(result)

  @candidates.filter(candidate => candidate.ruled_out_by is none)
}

pub fn Inquiry.namesakes_in_play(self, spot: Spot) -> List<Spot> {
  claim result == namesakes_of(spot, district.streets).filter(other => is_possible(other, @answers))

  verdict.namesakes_in_play(spot, @answers, district.streets)
}

pub fn Inquiry.named_apart_in_play(self) -> List<Address> {
  claim every door in result { @named_apart().has(door) }
  claim every door in @named_apart() { result.has(door) == is_possible(:door(door), @answers) }

  @named_apart().filter(door => is_possible(:door(door), @answers))
}

// The spots that a question has to tell apart: the open places, every card's namesakes, and then
// the doors that are named apart and still in play. A lone place's own namesakes come before any
// other card's.
pub fn Inquiry.in_play(self) -> List<Spot> {
  spec open = @still_open().map(candidate => candidate.place.spot)
  claim open.is_prefix_of(result)
  claim every candidate in @candidates {
    every namesake in @namesakes_in_play(candidate.place.spot) { result.has(namesake) }
  }

  claim if open is [only] and @namesakes_in_play(only) is [namesake, ..] {
    result.get(1) == some(namesake)
  }

  claim every door in @named_apart_in_play() { result.has(:door(door)) }
  claim every spot in result[open.size..] {
    is_namesake = any candidate in @candidates {
      @namesakes_in_play(candidate.place.spot).has(spot)
    }

    not open.has(spot)
      and (is_namesake or (spot is :door(door) and @named_apart_in_play().has(door)))
  }

  var in_play = @still_open().map(candidate => candidate.place.spot)
  namesakes = @candidates.flat_map(candidate => @namesakes_in_play(candidate.place.spot))
  prove every candidate in @candidates {
    every namesake in @namesakes_in_play(candidate.place.spot) { namesakes.has(namesake) }
  }

  prove every namesake in namesakes {
    any candidate in @candidates { @namesakes_in_play(candidate.place.spot).has(namesake) }
  }

  own_namesakes = if in_play is [only] { @namesakes_in_play(only) } else { [] }
  prove every namesake in own_namesakes { namesakes.has(namesake) and not in_play.has(namesake) }
  add_missing(edit in_play, own_namesakes)
  add_missing(edit in_play, namesakes)
  add_missing(edit in_play, @named_apart_in_play().map(door => Spot.door(door)))
  in_play
}

fn add_missing(edit in_play: List<Spot>, others: [Spot]) {
  claim (old in_play).is_prefix_of(in_play)
  claim every other in others { in_play.has(other) }
  claim every added in in_play[old in_play.size..] {
    others.has(added) and not (old in_play).has(added)
  }

  claim if others is [first, ..] and not (old in_play).has(first) {
    in_play.get(old in_play.size) == some(first)
  }

  for other in others {
    if not in_play.has(other) { in_play.push(other) }
  }
}

// The namesakes and doors as typed that the answers allow, though the rest of the call doesn't lead
// to them.
pub fn Inquiry.in_play_without_card(self) -> List<Spot> {
  claim every candidate in @candidates {
    every namesake in @namesakes_in_play(candidate.place.spot) {
      result.has(namesake) == @candidates.all(other => not other.place.spot.is_same(namesake))
    }
  }

  claim every door in @named_apart_in_play() { result.has(:door(door)) }

  @in_play().filter(spot => @letter_of(spot) is none)
}

// Those of them that aren't named apart.
pub fn Inquiry.namesakes_without_card(self) -> List<Spot> {
  @in_play_without_card().filter(spot => not (spot is :door(door) and @as_typed.has(door)))
}

// The questions that would help, with the suggested one first.
pub fn Inquiry.topics(self) -> List<Topic> {
  // It offers just the questions that no answer has closed, and whose answers could matter.
  claim every topic in Topic.all {
    result.has(topic) == any spot in @in_play() {
      @answers.all(answer => not answer.closes(topic, spot))
        and @in_play().any(other => questions.separates(topic, spot, other))
    }
  }

  // If any of them would separate the two leading spots, the one on the screen does.
  claim if @in_play() is [first, second, ..]
      and result.any(topic => questions.separates(topic, first, second)) {
    questions.separates(result[0], first, second)
  }

  in_play = @in_play()
  suggested = questions.suggest(in_play, @answers)
  topics = questions.worth_asking(in_play, @answers).sorted_by(topic => topic != suggested)
  prove if suggested is some(topic) { topics.has(topic) and topics[0] == topic }
  topics
}
