import ./answers { Answer }
import ./inquiry { Typed, inquire }
import ./towns { Town }

fn door(number: Str, street: Str) -> Typed { Typed { number: Text(number), street, cross: none } }

// The letters in view, the letters folded, and the button.
fn outline(typed: Typed, heard: [Answer], extent: Extent) -> (Text, Text, Toggle?) {
  folding = fold(inquire(typed, heard), extent)
  (letters(folding.in_view), letters(folding.folded), folding.toggle)
}

fn letters(cards: [Candidate]) -> Text { cards.map(card => card.letter).join("") }

test "a short list has the first five cards, and a whole one has them all" {
  park = door("15", "Park Road")
  expect outline(park, [], :short) == ("ABCDE", "FGHIJKLMNO", some(:show_more(10)))
  expect outline(park, [], :whole) == ("ABCDEFGHIJKLMNO", "", some(:show_fewer))
  expect outline(door("thirty", "Bark Road"), [], :short) == ("ABCDE", "F", some(:show_more(1)))
}

test "five open cards or fewer have no button, and those set aside take up no room" {
  extent = each(Extent.short, Extent.whole)
  expect outline(Typed {}, [], extent) == ("", "", none)
  expect outline(door("13", "Cable Way"), [], extent) == ("ABCDE", "", none)

  corrowick = Answer { topic: :town, reply: :said(:town(Town.corrowick)) }
  expect outline(door("15", "Park Road"), [corrowick], extent) == ("HLMNO", "", none)
}
