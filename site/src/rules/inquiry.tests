import ./addresses { Street }
import ./answers { facts_about }
import ./geometry { Point }
import ./helpers { as_suggested, in_town, keep_asking, with_answer }
import ./towns { Landmark }

const forty_birch = Typed { number: "forty", street: "Birch Street", cross: "Mill" }

// One of the things that a caller at the spot could truly say.
fn truly(spot: Spot, topic: Topic, choice: u8) -> Answer {
  truths = facts_about(spot, topic)
  Answer { topic, reply: :said(truths[choice % truths.size]) }
}

fn open_letters(inquiry: Inquiry) -> Text {
  inquiry.still_open().map(candidate => candidate.letter).join("")
}

test "answers narrow the places, which keep their letters" {
  expect open_letters(inquire(forty_birch, [])) == "ABCD"
  expect open_letters(inquire(forty_birch, [Answer { topic: :town, reply: :cant_say }])) == "ABCD"
  expect open_letters(inquire(forty_birch, [in_town(:aldermoor)])) == "AD"
  expect inquire(forty_birch, [in_town(:aldermoor)]).settled is none
  expect inquire(forty_birch, [in_town(:dunmarsh)]).settled?.spot.full_label()
    == "40 Birch Street, Dunmarsh"
}

test "a lone place isn't settled while its address is in another town too" {
  typed = Typed { number: "22", street: "the Parade", cross: "the Clock" }
  inquiry = inquire(typed, [])
  expect open_letters(inquiry) == "A" and inquiry.settled is none
  expect inquiry.in_play().map(door => door.town()) == [:aldermoor, :corrowick]
  expect inquiry.topics() == [:town, :landmark]

  expect inquire(typed, [in_town(:aldermoor)]).settled is not none
  expect inquire(typed, [in_town(:corrowick)]).settled is none
}

test "a lone place with no namesake is settled at once" {
  inquiry = inquire(Typed { number: "7", street: "Tanner Road", cross: "Ridge" }, [])
  expect inquiry.settled?.spot.full_label() == "7 Tanner Road, Corrowick"
  expect inquiry.topics().is_empty()
}

test "true answers lead to the caller's own door, whichever candidate that is" (
  street_pick: u8,
  cross_pick: u8,
  number: u8,
  choice: u8,
) {
  street = district.streets[street_pick % district.streets.size]
  crossing = district.streets.filter(
    other => street.blocks.any(
      block => other.crosses(street, block.start) or other.crosses(street, block.end)
    )
  )
  cross = crossing[cross_pick % crossing.size]
  typed = Typed { number: "{number % 70 + 1}", street: street.name.label, cross: cross.name.label }

  start = inquire(typed, [])
  for candidate in start.candidates {
    door = candidate.place.spot
    expect start.candidates.count(other => other.place.spot == door) == 1

    end = keep_asking(start, as_suggested, (inquiry, topic, _) => {
      with_answer(inquiry, truly(door, topic, choice))
    })

    expect end.settled?.spot == door and end.topics().is_empty()
  }
}

test "true answers never settle a caller elsewhere, once a card has named their door" (
  number: u8,
  picks: [u8; 4],
) {
  (street, cross) =
    each(("Church", "Fell"), ("Birch", "Berry"), ("Bell", "Vine"), ("Ferry", "Park"))
  typed = Typed { number: "{number % 70 + 1}", street, cross }
  start = inquire(typed, [])
  for door in start.in_play_without_card() {
    end = keep_asking(start, picks, (inquiry, topic, pick) => {
      next = with_answer(inquiry, truly(door, topic, pick / 4))
      expect next.settled is none
      next
    })

    expect end.in_play() == [door]
  }
}

test "no typing breaks an inquiry" (typed: Typed, answers: List<Answer>) {
  _ = inquire(typed, answers).topics()
}

// The ways to write a street that leave no doubt which one is meant.
fn ways_to_write(street: Street) -> List<Text> {
  (name, kind) = (street.name.label, street.kind)
  nickname = street.nickname else name
  [
    street.label(),
    name,
    "THE {name}  {kind.short}.",
    "{name}-{kind.label}".lower_ascii(),
    "{name}{kind.short}",
    "{name[..2]} {name[2..]}, {kind.label[..2]}",
    nickname,
    nickname.replace("the ", ""),
    nickname.replace(" ", ""),
  ]
}

test "a caller whose own address was typed stays in play, whatever corner they name" (
  street_pick: u8,
  door_pick: u8,
  way_pick: u8,
  picks: [u8; 4],
) {
  street = district.streets[street_pick % district.streets.size]
  block = street.blocks[door_pick % street.blocks.size]
  door = street.address(block.low + door_pick % (block.high - block.low + 1))
    else panic("it's on the block")
  spot = Spot.door(door)
  ways = ways_to_write(street)
  for cross in district.streets.filter(other => other.town == street.town) {
    typed = Typed {
      number: "{door.number}",
      street: ways[way_pick % ways.size],
      cross: cross.label(),
    }

    end = keep_asking(inquire(typed, []), picks, (inquiry, topic, pick) => {
      with_answer(inquiry, truly(spot, topic, pick / 4))
    })

    expect end.in_play().has(spot)
    expect end.settled?.spot == end.letter_of(spot).map(_ => spot)
  }
}

fn apart(number: Str, street: Str, cross: Str) -> List<Text> {
  inquire(Typed { number, street, cross }, []).named_apart().map(door => door.full_label())
}

expect apart("110", "the Ropewalk", "Helm Avenue") == ["110 Quay Street, Dunmarsh"]
expect apart("a hundred and ten", "quay st.", "zzz") == ["110 Quay Street, Dunmarsh"]
expect apart("60", "Birch", "zzz") == ["60 Birch Street, Aldermoor", "60 Birch Street, Dunmarsh"]
expect apart("60", "Birch", " ").is_empty()
expect apart("60", "Burch", "zzz") == apart("60", "Birch", "zzz")
expect apart("60", each("Search", "Brich", "Birch Road"), "zzz").is_empty()

test "a street of the typed name that hasn't the number holds nothing up" {
  inquiry = inquire(Typed { number: "42", street: "Church Street", cross: "Tanner" }, [])
  expect inquiry.settled?.spot.full_label() == "42 Church Street, Corrowick"
  expect inquiry.named_apart().is_empty()
}

test "each cross street that's offered for a door gives it a card, however its street is written" {
  way = each(0..ways_to_write(district.streets[0]).size)
  for street in district.streets {
    for block in street.blocks {
      door = street.address(block.low) else panic("it's on the block")
      offered = district.cross_streets(door)
      expect not offered.is_empty() and Set.of(offered.map(it => it.label())).size == offered.size
      for cross in offered {
        typed = Typed {
          number: "{block.low}",
          street: ways_to_write(street)[way],
          cross: cross.label(),
        }

        expect inquire(typed, []).letter_of(:door(door)) is not none
      }
    }
  }
}

// The whole call, and then the same call with no cross street, and with no number.
fn less_known(typed: Typed) -> [Typed; 3] {
  [typed, typed.with_cross_unknown(true), typed.with_number_unknown(true)]
}

type Move = answer_truly(u8) | refuse(u8) | take_back(u8)
type Moves = List<Move> where it.size <= 8

test "whatever is refused and taken back, there's a question until one place is left" (
  number: u8,
  spot_pick: u8,
  moves: Moves,
) {
  (street, cross) =
    each(("Church", "Fell"), ("Birch", "Mill"), ("Beach", "Bell"), ("Clark", "Ferry"))
  typed = less_known(Typed { number: "{number % 70 + 1}", street, cross })[each(0..3)]
  var answers = List<Answer>()
  for move in moves {
    inquiry = inquire(typed, answers)
    (in_play, topics) = (inquiry.in_play(), inquiry.topics())
    expect topics.is_empty() == (in_play.size < 2)
    expect (inquiry.settled is not none) == (in_play.size == 1 and inquiry.still_open().size == 1)
    match move {
      :answer_truly(pick) if not topics.is_empty() => {
        topic = topics[pick % topics.size]
        answers.push(truly(in_play[spot_pick % in_play.size], topic, pick / 4))
      }
      :refuse(pick) if not topics.is_empty() => {
        answers.push(questions.none_of_these(topics[pick % topics.size], in_play))
        expect inquire(typed, answers).in_play().is_empty()
      }
      :take_back(pick) if not answers.is_empty() => answers.remove(pick % answers.size)
      else => {}
    }
  }
}

const streets_to_type: List<Text> = district.streets.map(street => street.label())
  + district.streets.map(street => street.nickname else street.name.label)
  + ["Hell", "Merry", "Bark Lane", "Pill"]

const crosses_to_type: List<Text> = streets_to_type + Landmark.all.map(it => Text(it.label))

test "knowing less never loses a place" (number: u8, street_pick: u8) {
  street = streets_to_type[street_pick % streets_to_type.size]
  for cross in crosses_to_type {
    [whole, no_cross, no_number] = less_known(Typed { number: "{number % 70 + 1}", street, cross })
    for card in inquire(whole, []).candidates {
      expect inquire(no_cross, []).letter_of(card.place.spot) is not none
      expect inquire(no_number, []).candidates
        .any(other => other.place.spot.point() == card.place.near?.corner)
    }
  }
}

test "with no cross street, every door as typed has a card, so none is named apart" {
  for street in district.streets {
    for way in ways_to_write(street) {
      inquiry = inquire(Typed { number: "{street.blocks[0].high}", street: way, cross: none }, [])
      expect not inquiry.as_typed.is_empty() and inquiry.named_apart().is_empty()
    }
  }
}

// The least doubt with which each corner can be reached, found by trying every point of the map.
fn corners_slowly(inquiry: Inquiry) -> Map<Point, Int> {
  var doubts = Map<Point, Int>()
  for point in Set.of(district.streets.flat_map(street => street.corners())) {
    for street in inquiry.streets.filter(it => it.street.corners().has(point)) {
      for cross in inquiry.crosses.filter(it => it.street.corners().has(point)) {
        if cross.street == street.street { continue }
        if cross.basis is :landmark(landmark) and landmark.corner() != point { continue }
        doubt = street.doubt + cross.doubt
        doubts[point] = min(doubt, doubts.get(point) else doubt)
      }
    }
  }

  doubts
}

test "each corner has one card by its least doubtful pair, and any true answers settle it" (
  street_pick: u8,
  picks: [u8; 8],
) {
  street = streets_to_type[street_pick % streets_to_type.size]
  for cross in crosses_to_type {
    typed = Typed { number: none, street, cross }
    start = inquire(typed, [])
    expected = corners_slowly(start)
    expect start.candidates.size == expected.size
    for card in start.candidates {
      expect expected.get(card.place.spot.point()) == card.place.doubt()
    }

    // The caller may be at a namesake, and may name a street that's at their corner but not on
    // offer.
    for caller in start.in_play() {
      end = keep_asking(start, picks.list() + picks.list(), (inquiry, topic, pick) => {
        if inquiry.answers.size < 4 { return with_answer(inquiry, truly(caller, topic, pick / 4)) }
        offered = questions.choices(topic, inquiry.in_play())
        useful = facts_about(caller, topic).filter(fact => offered.has(fact))
        with_answer(inquiry, Answer { topic, reply: :said(useful[0]) })
      })

      expect end.in_play() == [caller]
      expect end.settled?.spot == end.letter_of(caller).map(_ => caller)
    }
  }
}
