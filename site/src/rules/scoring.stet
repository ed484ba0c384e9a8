// Judges a dispatch, and keeps the trainee's record.
import json { Json }
import ./inquiry { Inquiry, inquire }
import ./practice_calls { Call }
import ./spots { Spot }

pub type Outcome = confirmed | lucky | wrong_place | wrong_town

pub fn Outcome.title(self, sent: Spot) -> Text {
  match self {
    :confirmed => "Right {sent.noun()}"
    :lucky => "Right {sent.noun()}, by luck"
    :wrong_place => "Wrong {sent.noun()}"
    :wrong_town => "Wrong town"
  }
}

fn is_settled_at(inquiry: Inquiry, spot: Spot) -> Bool {
  inquiry.settled is some(place) and place.spot.is_same(spot)
}

// `inquiry` is what the trainee had on her screen.
pub fn judge(sent: Spot, call: Call, inquiry: Inquiry) -> Outcome {
  // A guess never earns full credit, and the wrong place never earns any.
  claim (result == :confirmed)
    == (sent.is_same(call.spot)
      and inquiry.settled?.spot.is_same(sent) == true
      and inquire(call.line, inquiry.answers).settled?.spot.is_same(sent) == true)
  claim (result is :wrong_place | :wrong_town) == not sent.is_same(call.spot)
  claim (result == :wrong_town) == (sent.town() != call.spot.town())

  // A door is wrong for a caller at a corner, and the other way round.
  claim if (sent is :door(_)) != (call.spot is :door(_)) { result is :wrong_place | :wrong_town }

  // Whatever was typed, credit means that the caller ruled out every other place that the line
  // fits.
  claim if result == :confirmed {
    every candidate in inquire(call.line, inquiry.answers).candidates {
      spot = candidate.place.spot
      spot.is_same(sent) or inquiry.answers.any(answer => answer.rules_out(spot))
    }
  }

  if sent.town() != call.spot.town() { return :wrong_town }
  if not sent.is_same(call.spot) { return :wrong_place }
  if not is_settled_at(inquiry, sent) { return :lucky }

  // Typing something else can make a place go away too, so the answers have to settle the line
  // itself.
  if is_settled_at(inquire(call.line, inquiry.answers), sent) { :confirmed } else { :lucky }
}

// The streak counts the confirmed calls since the last one that wasn't.
pub data Record { calls: Int = 0, confirmed: Int = 0, streak: Int = 0 }
  where 0 <= streak <= confirmed <= calls <= most_calls

pub Record is Json

// This only stops a record that was edited by hand from overflowing.
const most_calls = 1_000_000_000

// Calls are counted in order, so the record says which ones have been.
pub fn Record.next_call(self) -> Int { @calls + 1 }

// Returns whether this send was counted.
pub fn Record.count(edit self, call_number: Int, outcome: Outcome) -> Bool {
  // Just the first call that hasn't been counted can be, and any other leaves the record alone.
  claim result == (call_number == old @calls + 1 and call_number <= most_calls)
  claim if not result { identical(self, old self) }

  // Only a confirmed call earns credit, and any other ends the streak.
  claim if result {
    @calls == call_number
      and if outcome == :confirmed {
        @confirmed == old @confirmed + 1 and @streak == old @streak + 1
      } else {
        @confirmed == old @confirmed and @streak == 0
      }
  }

  if call_number != @next_call() or @calls == most_calls { return false }
  self = if outcome == :confirmed {
    Record { calls: call_number, confirmed: @confirmed + 1, streak: @streak + 1 }
  } else {
    Record { ..self, calls: call_number, streak: 0 }
  }

  true
}
