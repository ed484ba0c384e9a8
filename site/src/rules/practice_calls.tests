import ./helpers { as_suggested, corner_in, question_caller }

test "asking the suggested questions settles every call at the caller's place, in three at most" {
  for number in 1..=150 {
    call = numbered(number)
    start = inquire(call.line, [])
    expect start.settled is none

    end = question_caller(call, start, as_suggested)
    expect end.settled?.spot == call.spot and end.topics().is_empty()
    expect end.answers.count(answer => answer.reply != :cant_say) <= 3
  }
}

test "the likeliest place is often the wrong one, so guessing doesn't pay" {
  right = List
    .filled_by(100, number => numbered(number))
    .count(call => { inquire(call.line, []).candidates[0].place.spot == call.spot })

  expect 15 <= right <= 60
}

test "any number gives a call, and always the same one" (number: Int) {
  expect numbered(number) == numbered(number)
}

expect numbered(1).opening()
  == "The baby’s coming early. We’re at forty-six Birch Street, near Hill."

expect numbered(2).opening()
  == "Someone’s fainted on the doorstep. We’re at thirty-seven Fine Lane. I don’t know the cross street."

expect numbered(5).opening()
  == "There’s been a crash. We’re on Park Road, near Tanner. I don’t know the house number."

test "a call's true cross street is at its place, and is among the readings of its line" (
  number: Int,
) {
  call = numbered(number)
  cross = call.cross else return
  expect inquire(call.line, []).crosses.any(reading => reading.street == cross)
  expect match call.spot {
    :door(door) => [door.block.start, door.block.end].any(end => cross.crosses(door.street, end))
    :corner(corner) => corner.cross == cross
  }
}

test "a third of the calls have a part missing, and each kind comes from all over the district" {
  calls = List.filled_by(300, at => numbered(at + 1))
  for kind in [
    calls.filter(call => call.line.number is none),
    calls.filter(call => call.line.cross is none),
  ] {
    expect kind.size == 50 and kind[0].number <= 12
    expect Set.of(kind.map(call => call.spot.town())).size == 4
    expect Set.of(kind.map(call => call.spot.point())).size >= 20
  }
}

test "a corner's caller names an offered street if they can, and otherwise each of theirs in turn" {
  call = Call { ..numbered(5), spot: corner_in(:dunmarsh, :bridge, :helm) }
  helm = Typed { number: none, street: "Helm", cross: "Birch" }
  expect call.answer(:street, inquire(helm, [])).reply == :said(:street(:helm, :avenue))

  var answers = List<Answer>()
  for _ in 0..3 {
    answers.push(call.answer(:street, inquire(Typed {}, answers)))
  }

  expect Set.of(answers).size == 3
}

test "the offered questions settle a call at the caller's place, in whatever order they're asked" (
  number: Int,
  picks: [u8; 4],
) {
  call = numbered(number)
  expect question_caller(call, inquire(call.line, []), picks).settled?.spot == call.spot
}
