import ./answers { Answer, street_fact }
import ./helpers { corner_in, door_in }
import ./helpers { spelled_otherwise }
import ./inquiry { Typed }
import ./names { Name }

test "asking until one place is left earns credit, even if the answers are typed in as corrections" (
  number: Int,
  picks: [u8; 4],
  makes_corrections: Bool,
) {
  call = practice_calls.numbered(number)
  var typed = copy call.line, heard = List<Answer>()
  for choice in picks {
    expect judge(call.spot, call, inquire(typed, heard))
      == if inquire(typed, heard).settled is none { :lucky } else { :confirmed }

    topics = inquire(typed, heard).topics()
    if topics.is_empty() { break }
    answer = call.answer(topics[choice % topics.size], inquire(typed, heard))
    if makes_corrections and answer.reply is :said(fact) {
      if fact is :number(_) { typed.number = fact.label() }

      // A corner's caller may name either street, so the one to correct is the one that it sounds
      // like.
      is_heard_as_street = inquire(typed, []).streets.any(it => street_fact(it.street) == fact)
      if fact is :street(_, _) {
        if is_heard_as_street { typed.street = fact.label() } else { typed.cross = fact.label() }
      }
    }

    heard.push(answer)
  }

  expect judge(call.spot, call, inquire(typed, heard)) == :confirmed
}

// The words with a street's name spelled another way, if they begin with one.
fn as_it_sounds(words: Str, pick: Int) -> Text {
  name = Name.all.first_where(it => words.cut(' ').0 == it.label) else return words
  others = spelled_otherwise(name)
  if others.is_empty() { words } else { words.replace(name.label, others[pick % others.size]) }
}

test "a call that's typed as it sounds is settled by its questions, and then earns credit" {
  set_time_limit(120s)
  pick = each(0, 1)
  for number in 1..=600 {
    call = practice_calls.numbered(number)
    var search = inquire(
      Typed {
        ..call.line,
        street: as_it_sounds(call.line.street, pick),
        cross: call.line.cross.map(cross => as_it_sounds(cross, pick)),
      },
      [],
    )
    while search.topics().first() is some(topic) {
      search = inquire(search.typed, search.heard + [call.answer(topic, search)])
    }

    expect (number, judge(call.spot, call, search)) == (number, Outcome.confirmed)
  }
}

test "a corner is right by any two of its streets, and a door isn't a corner" {
  (corner, door) = (corner_in(:corrowick, :church, :cable), door_in(:corrowick, 48, :church))
  line = Typed { number: none, street: "Church Street", cross: "the Depot" }
  call = Call { ..practice_calls.numbered(5), spot: corner, line }
  findings = inquire(line, [])
  expect judge(corner_in(:corrowick, :tanner, :church), call, findings) == :confirmed
  expect judge(door, call, findings) == :wrong_place
  expect judge(corner, Call { ..call, spot: door }, findings) == :wrong_place
}

test "only a call's first send goes on the record" {
  var record = Record {}
  sends: List<(Int, Outcome)> = [
    (1, :confirmed), (2, :lucky), (2, :confirmed), (4, :confirmed), (3, :confirmed),
    (4, :confirmed), (1, :wrong_town),
  ]
  var counted = List<Bool>()
  for (number, outcome) in sends { counted.push(record.count(number, outcome)) }

  expect counted == [true, true, false, false, true, true, false]
  expect record == Record { calls: 4, confirmed: 3, streak: 2 }
}
