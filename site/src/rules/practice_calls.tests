test "asking the suggested questions settles every call at the caller's door, in three at most" {
  for number in 1..=150 {
    call = numbered(number)
    var heard = List<Answer>()
    expect inquire(call.line, heard).settled is none
    while inquire(call.line, heard).topics().first() is some(topic) {
      heard.push(call.answer(topic))
    }

    expect inquire(call.line, heard).settled?.spot == call.spot
    expect heard.count(answer => answer.reply != :cant_say) <= 3
  }
}

test "the likeliest place is often the wrong one, so guessing doesn't pay" {
  right = List
    .filled_by(100, number => numbered(number))
    .count(call => { inquire(call.line, []).candidates[0].place.spot == call.spot })

  expect 15 <= right <= 60
}

test "any number gives a call, and always the same one" (number: Int) {
  expect numbered(number) == numbered(number)
}

expect numbered(1).opening()
  == "The baby’s coming early. We’re at forty-six Birch Street, near Hill."

test "a call's true cross street is at its door, and is among the readings of its line" (
  number: Int,
) {
  call = numbered(number)
  :door(door) = call.spot else panic("every call is from a door")
  block = door.block
  expect [block.start, block.end].any(corner => call.cross.crosses(door.street, corner))
  expect inquire(call.line, []).crosses.any(reading => reading.street == call.cross)
}

test "the offered questions settle a call at the caller's door, in whatever order they're asked" (
  number: Int,
  picks: [u8; 4],
) {
  call = numbered(number)
  var heard = List<Answer>()
  for choice in picks {
    topics = inquire(call.line, heard).topics()
    if topics.is_empty() { break }
    heard.push(call.answer(topics[choice % topics.size]))
  }

  expect inquire(call.line, heard).settled?.spot == call.spot
}
