// Judges a dispatch, and keeps the trainee's record.
import json { Json }
import ./addresses { Address }
import ./inquiry { Inquiry, inquire }
import ./practice_calls { Call }

pub table Outcome | title: Str {
  confirmed       | "Right door"
  lucky           | "Right door, by luck"
  wrong_door      | "Wrong door"
  wrong_town      | "Wrong town"
}

// `findings` are what the trainee had on her screen.
pub fn judge(sent: Address, call: Call, findings: Inquiry) -> Outcome {
  // A guess never earns full credit, and the wrong door never earns any.
  claim (result == :confirmed)
    == (sent == call.door
      and findings.settled?.address == sent
      and inquire(call.line, findings.heard).settled?.address == sent)
  claim (result is :wrong_door | :wrong_town) == (sent != call.door)
  claim (result == :wrong_town) == (sent.street.town != call.door.street.town)

  // Whatever was typed, credit means that the caller ruled out every other door that the line fits.
  claim if result == :confirmed {
    every candidate in inquire(call.line, findings.heard).candidates {
      door = candidate.place.address
      door == sent or findings.heard.any(answer => answer.rules_out(door))
    }
  }

  if sent.town() != call.door.town() { return :wrong_town }
  if sent != call.door { return :wrong_door }
  if findings.settled?.address != sent { return :lucky }

  // Typing something else can make a door go away too, so the answers have to settle the line
  // itself.
  if inquire(call.line, findings.heard).settled?.address == sent { :confirmed } else { :lucky }
}

// The streak counts the confirmed calls since the last one that wasn't.
pub data Record { calls: Int = 0, confirmed: Int = 0, streak: Int = 0 }
  where 0 <= streak <= confirmed <= calls <= most_calls

pub Record is Json

// This only stops a record that was edited by hand from overflowing.
const most_calls = 1_000_000_000

pub fn Record.after(self, outcome: Outcome) -> Record {
  // Every call is counted. Only a confirmed one earns credit, and any other ends the streak.
  claim if @calls < most_calls {
    result.calls == @calls + 1
      and if outcome == :confirmed {
        result.confirmed == @confirmed + 1 and result.streak == @streak + 1
      } else {
        result.confirmed == @confirmed and result.streak == 0
      }
  }

  if @calls == most_calls { return self }
  if outcome != :confirmed { return Record { ..self, calls: @calls + 1, streak: 0 } }
  Record { calls: @calls + 1, confirmed: @confirmed + 1, streak: @streak + 1 }
}

expect Record {}.after(:confirmed).after(:lucky).after(:confirmed).after(:confirmed)
  == Record { calls: 4, confirmed: 3, streak: 2 }
