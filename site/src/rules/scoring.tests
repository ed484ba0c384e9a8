import ./answers { Answer, street_fact }
import ./helpers {
  as_suggested, corner_in, door_in, keep_asking, question_caller, spelled_otherwise,
}
import ./names { Name }
import ./typing { Typed }

// What was typed, with the caller's answer put in the field that it's about.
fn corrected(inquiry: Inquiry, answer: Answer) -> Typed {
  typed = inquiry.typed
  :said(fact) = answer.reply else return typed
  match fact {
    :number(_) => Typed { ..typed, number: fact.label() }

    // A corner's caller may name either street, so the one to correct is the one that it sounds
    // like.
    :street(_, _) if inquiry.streets.any(it => street_fact(it.street) == fact) => Typed {
      ..typed,
      street: fact.label(),
    }
    :street(_, _) => Typed { ..typed, cross: fact.label() }
    else => typed
  }
}

test "asking until one place is left earns credit, even if the answers are typed in as corrections" (
  number: Int,
  picks: [u8; 4],
  makes_corrections: Bool,
) {
  call = practice_calls.numbered(number)
  end = keep_asking(inquire(call.line, []), picks, (inquiry, topic, _) => {
    expect judge(call.spot, call, inquiry)
      == if inquiry.settled is none { :lucky } else { :confirmed }

    answer = call.answer(topic, inquiry)
    typed = if makes_corrections { corrected(inquiry, answer) } else { inquiry.typed }
    inquire(typed, inquiry.answers + [answer])
  })

  expect end.settled is not none and judge(call.spot, call, end) == :confirmed
}

// The words with a street's name spelled another way, if they begin with one.
fn as_it_sounds(words: Str, pick: Int) -> Text {
  name = Name.all.first_where(it => words.cut(' ').0 == it.label) else return words
  others = spelled_otherwise(name)
  if others.is_empty() { words } else { words.replace(name.label, others[pick % others.size]) }
}

test "a call that's typed as it sounds is settled by its questions, and then earns credit" {
  set_time_limit(120s)
  pick = each(0, 1)
  for number in 1..=600 {
    call = practice_calls.numbered(number)
    typed = Typed {
      ..call.line,
      street: as_it_sounds(call.line.street, pick),
      cross: call.line.cross.map(cross => as_it_sounds(cross, pick)),
    }

    end = question_caller(call, inquire(typed, []), as_suggested)
    expect end.topics().is_empty()
    expect (number, judge(call.spot, call, end)) == (number, Outcome.confirmed)
  }
}

test "a corner is right by any two of its streets, and a door isn't a corner" {
  (corner, door) = (corner_in(:corrowick, :church, :cable), door_in(:corrowick, 48, :church))
  line = Typed { number: none, street: "Church Street", cross: "the Depot" }
  call = Call { ..practice_calls.numbered(5), spot: corner, line }
  inquiry = inquire(line, [])
  expect judge(corner_in(:corrowick, :tanner, :church), call, inquiry) == :confirmed
  expect judge(door, call, inquiry) == :wrong_place
  expect judge(corner, Call { ..call, spot: door }, inquiry) == :wrong_place
}

test "only a call's first send goes on the record" {
  var record = Record {}
  sends: List<(Int, Outcome)> = [
    (1, :confirmed), (2, :lucky), (2, :confirmed), (4, :confirmed), (3, :confirmed),
    (4, :confirmed), (1, :wrong_town),
  ]
  var counted = List<Bool>()
  for (number, outcome) in sends { counted.push(record.count(number, outcome)) }

  expect counted == [true, true, false, false, true, true, false]
  expect record == Record { calls: 4, confirmed: 3, streak: 2 }
}
