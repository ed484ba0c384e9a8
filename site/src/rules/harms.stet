// What must never happen to a caller, stated without looking at how the finder works.
import ./addresses { Address }
import ./answers { Answer, Topic, facts_about, street_fact }
import ./candidates { Candidate }
import ./district
import ./folding { Extent, fold }
import ./inquiry { Inquiry, inquire }
import ./namesakes { namesakes_of }
import ./places
import ./questions
import ./spellings
import ./spots { Spot }
import ./typing { Typed }

spec fn is_truthful(answers: [Answer], caller: Spot) -> Bool {
  every answer in answers {
    truths = facts_about(caller, answer.topic)
    match answer.reply {
      :said(fact) => truths.has(fact)
      :none_of(refused) => truths.all(truth => not refused.has(truth))
      :cant_say => true
    }
  }
}

// These hold for a caller who tells the truth, or says that they don't know.
pub proof fn never_settled_at_the_wrong_place(inquiry: Inquiry, caller: Spot) {
  require is_truthful(inquiry.answers, caller)

  // If their door or corner is on a card, it stays open, and the call is never settled anywhere
  // else.
  claim every candidate in inquiry.candidates {
    if candidate.place.spot.is_same(caller) {
      candidate.ruled_out_by is none
        and (inquiry.settled is none or inquiry.settled == some(candidate.place))
    }
  }

  // Even if it isn't on a card, the call is never settled at its namesake in the wrong town.
  claim every candidate in inquiry.candidates {
    if candidate.namesakes.any(other => other.is_same(caller)) {
      inquiry.settled != some(candidate.place)
    }
  }

  // Once a card has named their door or corner as a namesake, the call isn't settled at any
  // other, even after that card has been set aside.
  claim every candidate in inquiry.candidates {
    if candidate.namesakes.any(other => other.is_same(caller)) and inquiry.settled is some(place) {
      place.spot.is_same(caller)
    }
  }
}

// If their own number and street were typed, it doesn't matter what cross street they gave.
// `spells` claims that a street's name, its full name and its nickname all count.
pub proof fn never_loses_the_address_that_was_given(inquiry: Inquiry, caller: Address) {
  require is_truthful(inquiry.answers, :door(caller))
  require district.streets.has(caller.street)
  require caller.street.address(caller.number) == some(caller)
  require inquiry.typed.house_number() == some(caller.number)
  require spellings.spells(inquiry.typed.street, caller.street)

  claim if inquiry.settled is some(place) { place.spot == Spot.door(caller) }

  prove inquiry.as_typed.has(caller)
  prove inquiry.answers.all(answer => not answer.rules_out(:door(caller)))
}

// Knowing less never loses a place. Each card of a whole call has one for its door with no cross
// street, and one for its corner with no number.
pub proof fn no_cross_street_loses_no_door(typed: Typed, answers: [Answer]) {
  require typed.number is not none

  claim if inquire(typed, answers) returns whole
      and inquire(Typed { ..typed, cross: none }, answers) returns less {
    every card in whole.candidates {
      less.candidates.any(other => other.place.spot == card.place.spot)
    }
  }

  // Near has no say in how the other two fields are read.
  if inquire(typed, answers) returns whole
      and inquire(Typed { ..typed, cross: none }, answers) returns less {
    prove less.streets == whole.streets and less.house_numbers == whole.house_numbers
    prove every card in whole.candidates {
      less.streets.has(card.place.street)
        and card.place.number is some(number)
        and less.house_numbers.has(number)
        and card.place.street.street.address(number.number) is some(door)
        and card.place.spot == Spot.door(door)
    }

    prove every card in whole.candidates {
      less.candidates.any(other => other.place.spot == card.place.spot)
    }
  }
}

pub proof fn no_number_loses_no_corner(typed: Typed, answers: [Answer], card: Candidate) {
  require typed.cross is not none

  claim if inquire(typed, answers) returns whole
      and inquire(Typed { ..typed, number: none }, answers) returns less {
    if whole.candidates.has(card) {
      card.place.near is some(near)
        and less.candidates.any(
          other => other.place.spot.is_corner_at(card.place.spot.town(), near.corner)
        )
    }
  }

  if inquire(typed, answers) returns whole
      and inquire(Typed { ..typed, number: none }, answers) returns less {
    if whole.candidates.has(card) and card.place.near is some(near) {
      prove less.streets.has(card.place.street) and less.crosses.has(near.cross)
      prove places.meet_at(card.place.street, near.cross, near.corner)
      prove less.candidates.any(
        other => other.place.spot.is_corner_at(card.place.street.street.town, near.corner)
      )
    }
  }
}

// So long as the caller has been able to answer, there's a question on the screen that tells the
// two leading places apart.
pub proof fn never_left_without_a_question(inquiry: Inquiry) {
  require inquiry.answers.all(answer => answer.reply != :cant_say)

  claim if inquiry.still_open() is [first, second, ..] {
    inquiry.topics().first() is some(topic)
      and questions.separates(topic, first.place.spot, second.place.spot)
  }

  open = inquiry.still_open()
  if open.size < 2 { return }
  (a, b) = (open[0].place.spot, open[1].place.spot)
  prove inquiry.in_play()[0] == a and inquiry.in_play()[1] == b
  prove inquiry.candidates.has(open[0]) and inquiry.candidates.has(open[1])
  can_be_told_apart(a, b, inquiry.answers)
  prove any topic in Topic.all {
    inquiry.topics().has(topic) and questions.separates(topic, a, b)
  }
}

// Two different doors, or two different corners, differ on something that no answer has closed.
proof fn can_be_told_apart(a: Spot, b: Spot, answers: [Answer]) {
  require answers.all(answer => answer.reply != :cant_say)
  require answers.all(answer => not answer.rules_out(a))
  require answers.all(answer => not answer.rules_out(b))
  require a.identity() != b.identity() and (a is :door(_)) == (b is :door(_))
  require if a is :corner(corner) {
    district.streets.has(corner.street) and district.streets.has(corner.cross)
  }

  claim any topic in [Topic.town, Topic.street, Topic.number] {
    questions.separates(topic, a, b) and answers.all(answer => not answer.closes(topic, a))
  }

  if a.town() != b.town() {
    prove questions.separates(:town, a, b)
    prove answers.all(answer => not answer.closes(:town, a))
  } else if (a, b) is (:corner(corner), :corner(other)) {
    district.streets_are_distinct()
    district.streets_meet_once(corner, other.point)
    truths = facts_about(b, :street)
    prove if truths.has(street_fact(corner.street)) { corner.street.reaches(other.point) }
    prove if truths.has(street_fact(corner.cross)) { corner.cross.reaches(other.point) }
    prove questions.separates(:street, a, b)
  } else if (a, b) is (:door(door), :door(other)) and door.number != other.number {
    prove questions.separates(:number, a, b)
    prove answers.all(answer => not answer.closes(:number, a))
  } else {
    prove questions.separates(:street, a, b)
    prove answers.all(answer => not answer.closes(:street, a))
  }
}

// If one place is left, the question tells it from its namesake in another town.
pub proof fn never_left_between_two_towns(inquiry: Inquiry, spot: Spot) {
  require inquiry.answers.all(answer => answer.reply != :cant_say)
  require inquiry.still_open() is [only] and identical(only.place.spot, spot)
  require not inquiry.namesakes_in_play(spot).is_empty()

  claim inquiry.topics().first() is some(topic)
    and inquiry.namesakes_in_play(spot).any(namesake => questions.separates(topic, spot, namesake))

  in_play = inquiry.in_play()

  // An answer that named a town would have ruled out the place or its namesake.
  namesake = inquiry.namesakes_in_play(spot)[0]
  prove namesake.town() != spot.town()
  prove inquiry.answers.all(answer => not answer.rules_out(spot))
  prove inquiry.answers.all(answer => not answer.rules_out(namesake))
  prove inquiry.answers.all(answer => not answer.closes(:town, spot))
  prove in_play[1] == namesake
  prove in_play[0] == spot and questions.separates(:town, spot, namesake)
  prove inquiry.topics().has(:town)
}

// Folding never puts a place that the answers allow out of reach.
pub proof fn never_more_than_a_click_away(inquiry: Inquiry, extent: Extent) {
  spec now = fold(inquiry, extent)

  claim every card in inquiry.candidates {
    if inquiry.answers.all(answer => not answer.rules_out(card.place.spot)) {
      now.in_view.has(card)
        or (now.toggle is some(:show_more(_)) and fold(inquiry, extent.toggled()).in_view.has(card))
    }
  }

  // Nor does it hide a place behind a more doubtful one, or the place that's being read back.
  claim every shown in now.in_view {
    every hidden in now.folded { shown.place.doubt() <= hidden.place.doubt() }
  }

  claim if inquiry.settled is some(place) { now.in_view.any(card => card.place == place) }
}

// The map only loses the pins of open cards that are out of view.
pub proof fn never_hides_another_pin(inquiry: Inquiry, extent: Extent) {
  spec now = fold(inquiry, extent)

  claim every card in inquiry.candidates {
    now.hides(card.place.spot) == (card.ruled_out_by is none and not now.in_view.has(card))
  }

  claim every door in inquiry.named_apart() { not now.hides(:door(door)) }
  claim every spot in inquiry.namesakes_without_card() { not now.hides(spot) }
}

// Folding never picks a town. If an open card is in view, so is each open card for the same address
// or corner in another town, with its pin.
pub proof fn never_folds_away_the_other_town(
  inquiry: Inquiry,
  extent: Extent,
  shown: Candidate,
  other: Candidate,
) {
  require inquiry.still_open().has(other) and reads_the_same(shown.place.spot, other.place.spot)

  // The prover can't rule out that a list of corners outgrows memory, so this supposes that looking
  // up the namesakes comes to an end. No real call is left out, since `inquire` has looked them up.
  require namesakes_of(shown.place.spot, district.streets) returns _

  spec now = fold(inquiry, extent)

  claim if now.in_view.has(shown) { now.in_view.has(other) and not now.hides(other.place.spot) }

  if not now.in_view.has(shown) { return }
  namesakes = namesakes_of(shown.place.spot, district.streets)
  if (shown.place.spot, other.place.spot) is (:door(door), :door(namesake)) {
    prove district.streets.has(namesake.street)
    prove namesake.street.address(door.number) == some(namesake)
    prove namesakes.has(other.place.spot)
  } else if (shown.place.spot, other.place.spot) is (:corner(corner), :corner(namesake)) {
    prove district.streets.has(namesake.street) and district.streets.has(namesake.cross)
    prove namesakes.has(other.place.spot)
  }
}

spec fn reads_the_same(a: Spot, b: Spot) -> Bool {
  a.town() != b.town() and match (a, b) {
    (:door(door), :door(namesake)) =>
      door.number == namesake.number and door.street.is_named_like(namesake.street)
    (:corner(corner), :corner(namesake)) => namesake.is_namesake_of(corner)
    else => false
  }
}
