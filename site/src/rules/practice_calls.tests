test "asking the suggested questions settles every call at the caller's door, in three at most" {
  for number in 1..=150 {
    call = numbered(number)
    var heard = List<Answer>()
    expect inquire(call.line, heard).settled is none
    while inquire(call.line, heard).topics().first() is some(topic) {
      heard.push(call.answer(topic))
    }

    expect inquire(call.line, heard).settled?.address == call.door
    expect heard.count(answer => answer.fact is not none) <= 3
  }
}

test "the likeliest place is often the wrong one, so guessing doesn't pay" {
  right = List.filled_by(100, number => numbered(number)).count(call => {
    inquire(call.line, []).candidates[0].place.address == call.door
  })

  expect 15 <= right <= 60
}

test "any number gives a call, and always the same one" (number: Int) {
  expect numbered(number) == numbered(number)
}

expect numbered(1).opening()
  == "The baby’s coming early. We’re at forty-six Birch Street, near Hill."
