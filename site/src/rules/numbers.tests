fn alikes(heard: HouseNumber) -> List<Int> { readings(heard).map(reading => Int(reading.number)) }

test "a number is read however it's said" {
  typed = each(
    "114",
    " 114 ",
    "One hundred and fourteen",
    "a hundred fourteen",
    "one fourteen",
    "one one four",
  )
  expect parse(typed) == 114
}

expect parse("forty-two") == 42 and parse("forty two") == 42 and parse("fourty") == 40
expect parse("four oh") == 40 and parse("one zero four") == 104 and parse("one forty two") == 142

test "what isn't a house number is refused, and not guessed at" {
  typed = each(
    "",
    "0",
    "1000",
    "-4",
    "-four",
    "40b",
    "4.5",
    "1 4",
    "forty birch",
    "oh",
    "ten hundred",
    "forty forty",
    "four and five",
    "five and twenty",
    "one hundred one fourteen",
    "hundred hundred",
    "99999999999999999999999",
    "४०",
  )
  expect parse(typed) is none
}

test "every number reads back from its words, and from its digits said singly" {
  for number in 1..=999 {
    expect parse(in_words(number)) == number
    expect parse(digit_by_digit(number)) == number
  }
}

test "“and” joins hundreds to the rest, and never runs two numbers together" {
  for first in 1..=999 {
    for second in 1..=99 {
      joined: HouseNumber? = if first % 100 == 0 { first + second } else { none }
      expect parse("{in_words(first)} and {in_words(second)}") == joined
    }
  }
}

test "no typing breaks the reader" (typed: Text) { _ = parse(typed) }

expect in_words(142) == "one hundred and forty-two" and digit_by_digit(40) == "four-oh"

expect alikes(40) == [40, 14, 140]
expect alikes(14) == [14, 40, 41, 114]
expect alikes(15) == [15, 50, 19, 16, 51, 115]
expect alikes(52) == [52, 92, 25, 62, 152]
expect alikes(113) == [113, 130, 131]
expect alikes(7) == [7, 107]
