import ./answers { Answer }
import ./helpers { in_town }
import ./inquiry { inquire }
import ./names { Name }
import ./towns { Town }

// The letters in view, the letters folded, and the button.
fn outline(typed: Typed, answers: [Answer], extent: Extent) -> (Text, Text, Toggle?) {
  folding = fold(inquire(typed, answers), extent)
  (letters(folding.in_view), letters(folding.folded), folding.toggle)
}

fn letters(cards: [Candidate]) -> Text { cards.map(card => card.letter).join("") }

test "a short list has the first five cards, and a whole one has them all" {
  park = Typed { number: "15", street: "Park Road", cross: none }
  expect outline(park, [], :short) == ("ABCDE", "FGHIJKLMNO", some(:show_more(10)))
  expect outline(park, [], :whole) == ("ABCDEFGHIJKLMNO", "", some(:show_fewer))
  expect outline(Typed { number: "thirty", street: "Bark Road", cross: none }, [], :short)
    == ("ABCDE", "F", some(:show_more(1)))
}

test "five open cards or fewer have no button, and those set aside take up no room" {
  extent = each(Extent.short, Extent.whole)
  expect outline(Typed {}, [], extent) == ("", "", none)
  expect outline(Typed { number: "13", street: "Cable Way", cross: none }, [], extent)
    == ("ABCDE", "", none)

  corrowick = in_town(:corrowick)
  expect outline(Typed { number: "15", street: "Park Road", cross: none }, [corrowick], extent)
    == ("HLMNO", "", none)
}

// The fewest cards from five up that leave no address or corner both in view and folded.
fn short_size_slowly(cards: [Candidate]) -> Int {
  labels = cards.map(card => card.place.spot.label())
  for size in 5..cards.size {
    if labels[size..].all(label => not labels[..size].has(label)) { return size }
  }

  cards.size
}

test "a short list ends at the first point from five on that parts no two towns' cards" (
  number: u8,
  town: Town?,
) {
  set_time_limit(120s)
  answers: List<Answer> = if town is some(it) {
    [Answer { topic: :town, reply: :none_of([:town(it)]) }]
  } else {
    []
  }

  for name in Name.all {
    doors = Typed { number: "{number % 70 + 1}", street: name.label, cross: none }
    corners = Typed {
      number: none,
      street: name.label,
      cross: Text(Name.all[number % Name.all.size].label),
    }

    for typed in [doors, corners] {
      inquiry = inquire(typed, answers)
      (open, short) = (inquiry.still_open(), fold(inquiry, :short))
      expect letters(short.in_view) == letters(open[..short_size_slowly(open)])
      expect (fold(inquiry, :whole).toggle is none) == short.folded.is_empty()
    }
  }
}
