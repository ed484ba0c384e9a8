// Where a call stands, which decides what the trainee is told to do next.
import ./inquiry { Inquiry }
import ./places { Place }

pub type Stage =
  | listening
  | cross_street_again
  | no_such_place
  | settled(Place)
  | no_place_left
  | undecided
  | asking

// Several of these can be true at once, so each comment says why that one comes first.
pub fn stage_of(inquiry: Inquiry) -> Stage {
  // Only the settled place is read back, and a call that's being asked about has a question.
  claim if result is :settled(place) { inquiry.settled == some(place) }
  claim if result is :asking { not inquiry.topics().is_empty() }

  // A call that's half typed has no cards either, but nothing is wrong with it yet.
  if not inquiry.typed.is_complete() { return :listening }

  // The caller may be at a door as typed, so it's too soon to say that there's no place.
  has_open_card = not inquiry.still_open().is_empty()
  if not has_open_card and not inquiry.named_apart_in_play().is_empty() {
    return :cross_street_again
  }

  // If there never was a card, the answers aren't to blame.
  if inquiry.candidates.is_empty() { return :no_such_place }

  // A settled call has no question left either, but it isn't undecided.
  if inquiry.settled is some(place) { return :settled(place) }

  // Namesakes with no card may still differ, but no question about them could settle the call.
  if not has_open_card { return :no_place_left }

  if inquiry.topics().is_empty() { :undecided } else { :asking }
}
