// Judges a dispatch, and keeps the trainee's record.
import json { Json }
import ./addresses { Address }
import ./places { Place }

pub table Outcome | title: Str {
  confirmed       | "Right door"
  lucky           | "Right door, by luck"
  wrong_door      | "Wrong door"
  wrong_town      | "Wrong town"
}

// `settled` is the place that the trainee's questions had come down to, if they had.
pub fn judge(sent: Address, caller: Address, settled: Place?) -> Outcome {
  // A guess never earns full credit, and the wrong door never earns any.
  claim (result == :confirmed)
    == (sent == caller and settled is some(place) and place.address == sent)
  claim (result is :wrong_door | :wrong_town) == (sent != caller)
  claim (result == :wrong_town) == (sent.street.town != caller.street.town)

  if sent.town() != caller.town() { return :wrong_town }
  if sent != caller { return :wrong_door }
  if settled?.address == sent { :confirmed } else { :lucky }
}

// The streak counts the confirmed calls since the last one that wasn't.
pub data Record { calls: Int = 0, confirmed: Int = 0, streak: Int = 0 }
  where 0 <= streak <= confirmed <= calls <= most_calls

pub Record is Json

// This only stops a record that was edited by hand from overflowing.
const most_calls = 1_000_000_000

pub fn Record.after(self, outcome: Outcome) -> Record {
  // Every call is counted. Only a confirmed one earns credit, and any other ends the streak.
  claim if @calls < most_calls {
    result.calls == @calls + 1
      and if outcome == :confirmed {
        result.confirmed == @confirmed + 1 and result.streak == @streak + 1
      } else {
        result.confirmed == @confirmed and result.streak == 0
      }
  }

  if @calls == most_calls { return self }
  if outcome != :confirmed { return Record { ..self, calls: @calls + 1, streak: 0 } }
  Record { calls: @calls + 1, confirmed: @confirmed + 1, streak: @streak + 1 }
}

expect Record {}.after(:confirmed).after(:lucky).after(:confirmed).after(:confirmed)
  == Record { calls: 4, confirmed: 3, streak: 2 }
