// Helpers that the tests of several files share. Those that work the page are in
// views/page_helpers.tests.
import ./addresses { Address, HouseNumber, Street }
import ./answers { Answer, Topic }
import ./district
import ./inquiry { Inquiry, inquire }
import ./names { Name }
import ./practice_calls { Call }
import ./spots { Spot }
import ./towns { Town }

pub fn street_in(town: Town, name: Name) -> Street {
  district.streets.first_where(street => street.town == town and street.name == name)
    else panic("no such street")
}

pub fn address_in(town: Town, number: HouseNumber, name: Name) -> Address {
  street_in(town, name).address(number) else panic("no such address")
}

pub fn door_in(town: Town, number: HouseNumber, name: Name) -> Spot {
  :door(address_in(town, number, name))
}

pub fn corner_in(town: Town, name: Name, cross: Name) -> Spot {
  [corner] =
    spots.corners_of(street_in(town, name), street_in(town, cross)) else panic("no such corner")
  :corner(corner)
}

pub fn in_town(town: Town) -> Answer { Answer { topic: :town, reply: :said(:town(town)) } }

// Picks that always take the suggested question. There are more than any call needs.
pub const as_suggested: List<u8> = List.filled(16, u8(0))

// Asks until there's no question left, or no pick. Each pick chooses among the questions on offer,
// and `take_turn` gives the inquiry as it stands once that one has been answered.
pub fn keep_asking(
  start: Inquiry,
  picks: [u8],
  take_turn: fn(Inquiry, Topic, u8) -> Inquiry,
) -> Inquiry {
  var inquiry = copy start
  for pick in picks {
    topics = inquiry.topics()
    if topics.is_empty() { break }
    inquiry = take_turn(inquiry, topics[pick % topics.size], pick)
  }

  inquiry
}

pub fn with_answer(inquiry: Inquiry, answer: Answer) -> Inquiry {
  inquire(inquiry.typed, inquiry.answers + [answer])
}

// The same, where the answers are a practice caller's.
pub fn question_caller(call: Call, start: Inquiry, picks: [u8]) -> Inquiry {
  keep_asking(
    start,
    picks,
    (inquiry, topic, _) => with_answer(inquiry, call.answer(topic, inquiry)),
  )
}

// Each pair is two ways to spell one sound. "$" is the end of the name.
pub const same_sounds: List<(Text, Text)> = [
  ("ll", "l"), ("nn", "n"), ("rr", "r"), ("y$", "ie$"), ("y$", "ey$"), ("y$", "ee$"), ("y$", "i$"),
  ("ea", "ee"), ("ee", "ie"), ("ir", "ur"), ("ur", "er"), ("erc", "irc"), ("ch$", "tch$"),
  ("k$", "c$"), ("ca", "ka"), ("cl", "kl"), ("dge", "j"), ("ine", "yne"), ("ime", "yme"),
  ("or$", "er$"), ("er$", "a$"), ("ble", "bel"), ("fe", "phe"), ("we", "whe"),
  ("ee", "ea"), ("k$", "ke$"),
]

// Other ways to spell one of the district's street names, which no ear could tell from it.
pub fn spelled_otherwise(name: Name) -> List<Text> {
  if name == :quay { return ["key", "kee"] }
  marked = "{name.label.lower_ascii()}$"
  fitting = same_sounds.filter(pair => marked.contains(pair.0))
  fitting.map(pair => marked.replace(pair.0, pair.1).replace("$", ""))
}
