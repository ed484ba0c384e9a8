import ./answers { Answer }

test "asking until one place is left earns credit, even if the answers are typed in as corrections" (
  number: Int,
  picks: [u8; 4],
  makes_corrections: Bool,
) {
  call = practice_calls.numbered(number)
  var typed = copy call.line, heard = List<Answer>()
  for choice in picks {
    expect judge(call.spot, call, inquire(typed, heard))
      == if inquire(typed, heard).settled is none { :lucky } else { :confirmed }

    topics = inquire(typed, heard).topics()
    if topics.is_empty() { break }
    answer = call.answer(topics[choice % topics.size])
    if makes_corrections and answer.reply is :said(fact) {
      if fact is :number(_) { typed.number = fact.label() }
      if fact is :street(_, _) { typed.street = fact.label() }
    }

    heard.push(answer)
  }

  expect judge(call.spot, call, inquire(typed, heard)) == :confirmed
}

test "only a call's first send goes on the record" {
  var record = Record {}
  sends: List<(Int, Outcome)> = [
    (1, :confirmed), (2, :lucky), (2, :confirmed), (4, :confirmed), (3, :confirmed),
    (4, :confirmed), (1, :wrong_town),
  ]
  var counted = List<Bool>()
  for (number, outcome) in sends { counted.push(record.count(number, outcome)) }

  expect counted == [true, true, false, false, true, true, false]
  expect record == Record { calls: 4, confirmed: 3, streak: 2 }
}
