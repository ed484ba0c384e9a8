// Reading a house number, and finding the numbers that it could have been.
import ./addresses { HouseNumber }

const small_words: List<Text> = [
  "oh", "one", "two", "three", "four", "five", "six", "seven", "eight", "nine", "ten", "eleven",
  "twelve", "thirteen", "fourteen", "fifteen", "sixteen", "seventeen", "eighteen", "nineteen",
]

const tens_words: List<Text> = [
  "twenty", "thirty", "forty", "fifty", "sixty", "seventy", "eighty", "ninety",
]

// Reads "114", "a hundred and fourteen", "one fourteen" or "one one four".
pub fn parse(typed: Str) -> HouseNumber? {
  text = typed.trim().lower_ascii()
  if text.parse_digits(10) is some(number) { return HouseNumber.of(number) }
  if text.starts_with("-") { return none }

  spaced = text.replace("-", " ").replace("fourty", "forty").replace("zero", "oh")
  words = spaced.words().list()
  at = words.find("hundred") else return HouseNumber.of(try read_groups(words))
  hundreds = if at == 0 or words[..at] == ["a"] { 1 } else { try read_groups(words[..at]) }

  // Anywhere else, "and" stands between two numbers, which mustn't be run together.
  after = words[at + 1..].strip_prefix(["and"]) else words[at + 1..]
  rest = if after.is_empty() { 0 } else { try read_groups(after) }
  if rest > 99 { return none }
  HouseNumber.of(hundreds * 100 + rest)
}

// A number that's typed in digits is read as that number, or refused if no house could have it.
pub proof fn digits_read_back(number: Size) { claim parse("{number}") == HouseNumber.of(number) }

// People say a number as groups of one or two digits, as in "one forty-two".
fn read_groups(words: [Str]) -> Int? {
  if words.is_empty() { return none }

  var number = 0, is_after_tens = false
  for word in words {
    value = try word_value(word)
    shift = if is_after_tens and 1 <= value <= 9 { 1 } else if value < 10 { 10 } else { 100 }
    number = number * shift + value
    if number > 999 { return none }
    is_after_tens = value >= 20
  }

  number
}

fn word_value(word: Str) -> Int? {
  if small_words.find_where(small => small == word) is some(value) { return value }
  20 + 10 * (try tens_words.find_where(tens => tens == word))
}

pub fn in_words(number: HouseNumber) -> Text {
  (hundreds, rest) = (number / 100, number % 100)
  if hundreds == 0 { return below_hundred(rest) }
  start = "{small_words[hundreds]} hundred"
  if rest == 0 { start } else { "{start} and {below_hundred(rest)}" }
}

fn below_hundred(number: Int) -> Text {
  if number < 20 { return small_words[number] }
  tens = tens_words[number / 10 - 2]
  if number % 10 == 0 { tens } else { "{tens}-{small_words[number % 10]}" }
}

// As in "one-four", which can't be taken for forty.
pub fn digit_by_digit(number: HouseNumber) -> Text {
  "{number}".bytes.map(digit => small_words[Int(digit) - '0']).join("-")
}

// The ways that a number goes wrong on a bad line. The more doubt, the less likely the slip.
pub table Slip | doubt: Int | reason: Str {
  exact        | 0          | "As typed"
  teen_or_ty   | 2          | "“-teen” and “-ty” sound alike"
  five_or_nine | 3          | "“Five” and “nine” sound alike"
  fif_or_six   | 4          | "“Fif-” and “six-” sound alike"
  swapped      | 4          | "The digits may be swapped"
  lost_hundred | 5          | "“One hundred” may have been cut off"
}

pub data NumberReading { key number: HouseNumber, slip: Slip }

// The number itself and its sound-alikes, with the likeliest first.
pub fn readings(heard: HouseNumber) -> List<NumberReading> {
  // What was typed comes first, and nothing else is said to be as typed.
  claim result.first() == some(NumberReading { number: heard, slip: :exact })
  claim every reading in result { slip(heard, reading.number) == some(reading.slip) }

  // Every sound-alike is there, once.
  claim every number: HouseNumber {
    if slip(heard, number) is some(how) { result.has(NumberReading { number, slip: how }) }
  }

  claim result.all_distinct(reading => reading.number)

  var found = List<NumberReading>()
  for number in 1..=999 {
    invariant every reading in found { reading.number < number }

    if slip(heard, number) is some(slip) { found.push(NumberReading { number, slip }) }
  }

  prove slip(heard, heard) == some(Slip.exact)
  found.sorted_by(reading => reading.slip.doubt)
}

// How `real` could have been taken for `heard`, if it could.
pub fn slip(heard: HouseNumber, real: HouseNumber) -> Slip? {
  claim (result == some(Slip.exact)) == (heard == real)

  if heard == real { return :exact }
  if real == heard + 100 and heard < 100 { return :lost_hundred }
  if heard / 100 != real / 100 { return none }

  (low, high) = (min(heard % 100, real % 100), max(heard % 100, real % 100))
  tens = (low / 10, high / 10)
  units = (low % 10, high % 10)
  if 13 <= low <= 19 and high == units.0 * 10 { return :teen_or_ty }
  if tens.0 == tens.1 and units == (5, 9) { return :five_or_nine }
  if units.0 == units.1 and tens == (5, 9) { return :five_or_nine }
  if (low, high) == (15, 16) or (units.0 == units.1 and tens == (5, 6)) { return :fif_or_six }

  // "Forty" doesn't sound like "four" backward, so a swap needs two spoken digits.
  if tens.0 > 0 and tens.0 == units.1 and tens.1 == units.0 { return :swapped }
  none
}
