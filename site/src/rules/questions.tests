import ./district { address_in }

fn asked(doors: [Address], heard: [Answer]) -> Text? {
  suggest(doors, heard).map(topic => prompt(topic, doors))
}

test "identical addresses are told apart by their town, or failing that by a landmark" {
  doors = [address_in(:aldermoor, 40, :birch), address_in(:dunmarsh, 40, :birch)]
  expect asked(doors, []) == "Which town are you in: Aldermoor or Dunmarsh?"

  no_town = Answer { topic: :town, reply: :cant_say }
  expect asked(doors, [no_town]) == "Which are you nearest to: the Maltings or the Pump?"
  expect asked(doors, [no_town, Answer { topic: :landmark, reply: :cant_say }]) is none
}

test "streets are told apart by hints, and numbers by their digits" {
  birch = address_in(:aldermoor, 40, :birch)
  expect asked([birch, address_in(:aldermoor, 14, :church)], [])
    == "Is that Birch Street, as in the silver tree, or Church Street, as in Sunday service?"
  expect asked([birch, address_in(:aldermoor, 14, :birch)], [])
    == "Say the number a digit at a time. Is it four-oh or one-four?"
}

test "the leading two come first, even if another question would split more" {
  doors = [
    address_in(:aldermoor, 40, :birch),
    address_in(:aldermoor, 14, :birch),
    address_in(:brackwell, 40, :perch),
    address_in(:corrowick, 40, :church),
    address_in(:dunmarsh, 40, :birch),
  ]
  expect suggest(doors, []) == :number
  expect suggest(doors[1..], []) == :town
}

test "of the questions that split the leading two, the one that splits the rest best wins" {
  doors = [
    address_in(:aldermoor, 40, :birch),
    address_in(:brackwell, 40, :perch),
    address_in(:aldermoor, 14, :church),
  ]
  expect suggest(doors, []) == :street
}

expect suggest([], []) is none and suggest([address_in(:aldermoor, 40, :birch)], []) is none
expect either(["a", "b", "c"]) == "a, b or c" and either(["a"]) == "a"

test "a midway door is refused with either of its landmarks" {
  midway = address_in(:corrowick, 40, :clark)
  other = each(address_in(:corrowick, 20, :ridge), address_in(:corrowick, 1, :cable))
  expect choices(:landmark, [other]).size == 1 and separates(:landmark, midway, other)
  expect none_of_these(:landmark, [other]).rules_out(midway)
}
