// Judges a dispatch, and keeps the trainee's record.
import json { Json }
import ./addresses { Address }
import ./inquiry { Inquiry, inquire }
import ./practice_calls { Call }

pub table Outcome | title: Str {
  confirmed       | "Right door"
  lucky           | "Right door, by luck"
  wrong_door      | "Wrong door"
  wrong_town      | "Wrong town"
}

// `findings` are what the trainee had on her screen.
pub fn judge(sent: Address, call: Call, findings: Inquiry) -> Outcome {
  // A guess never earns full credit, and the wrong door never earns any.
  claim (result == :confirmed)
    == (sent == call.door
      and findings.settled?.address == sent
      and inquire(call.line, findings.heard).settled?.address == sent)
  claim (result is :wrong_door | :wrong_town) == (sent != call.door)
  claim (result == :wrong_town) == (sent.street.town != call.door.street.town)

  // Whatever was typed, credit means that the caller ruled out every other door that the line fits.
  claim if result == :confirmed {
    every candidate in inquire(call.line, findings.heard).candidates {
      door = candidate.place.address
      door == sent or findings.heard.any(answer => answer.rules_out(door))
    }
  }

  if sent.town() != call.door.town() { return :wrong_town }
  if sent != call.door { return :wrong_door }
  if findings.settled?.address != sent { return :lucky }

  // Typing something else can make a door go away too, so the answers have to settle the line
  // itself.
  if inquire(call.line, findings.heard).settled?.address == sent { :confirmed } else { :lucky }
}

// The streak counts the confirmed calls since the last one that wasn't.
pub data Record { calls: Int = 0, confirmed: Int = 0, streak: Int = 0 }
  where 0 <= streak <= confirmed <= calls <= most_calls

pub Record is Json

// This only stops a record that was edited by hand from overflowing.
const most_calls = 1_000_000_000

// Calls are counted in order, so the record says which ones have been.
pub fn Record.next_call(self) -> Int { @calls + 1 }

// Returns whether this send was counted.
pub fn Record.count(edit self, call_number: Int, outcome: Outcome) -> Bool {
  // Just the first call that hasn't been counted can be, and any other leaves the record alone.
  claim result == (call_number == old @calls + 1 and call_number <= most_calls)
  claim if not result { identical(self, old self) }

  // Only a confirmed call earns credit, and any other ends the streak.
  claim if result {
    @calls == call_number
      and if outcome == :confirmed {
        @confirmed == old @confirmed + 1 and @streak == old @streak + 1
      } else {
        @confirmed == old @confirmed and @streak == 0
      }
  }

  if call_number != @next_call() or @calls == most_calls { return false }
  self = if outcome == :confirmed {
    Record { calls: call_number, confirmed: @confirmed + 1, streak: @streak + 1 }
  } else {
    Record { ..self, calls: call_number, streak: 0 }
  }

  true
}
