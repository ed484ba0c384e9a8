import ./answers { Reply }
import ./helpers { corner_in, door_in }

fn asked(in_play: [Spot], answers: [Answer]) -> Text? {
  suggest(in_play, answers).map(topic => prompt(topic, in_play))
}

test "identical addresses are told apart by their town, or failing that by a landmark" {
  doors = [door_in(:aldermoor, 40, :birch), door_in(:dunmarsh, 40, :birch)]
  expect asked(doors, []) == "Which town are you in: Aldermoor or Dunmarsh?"

  no_town = Answer { topic: :town, reply: :cant_say }
  expect asked(doors, [no_town]) == "Which are you nearest to: the Maltings or the Pump?"
  expect asked(doors, [no_town, Answer { topic: :landmark, reply: :cant_say }]) is none
}

test "streets are told apart by hints, and numbers by their digits" {
  birch = door_in(:aldermoor, 40, :birch)
  expect asked([birch, door_in(:aldermoor, 14, :church)], [])
    == "Is that Birch Street, as in the silver tree, or Church Street, as in Sunday service?"
  expect asked([birch, door_in(:aldermoor, 14, :birch)], [])
    == "Say the number a digit at a time. Is it four-oh or one-four?"
}

test "the leading two come first, even if another question would split more" {
  doors = [
    door_in(:aldermoor, 40, :birch),
    door_in(:aldermoor, 14, :birch),
    door_in(:brackwell, 40, :perch),
    door_in(:corrowick, 40, :church),
    door_in(:dunmarsh, 40, :birch),
  ]
  expect suggest(doors, []) == :number
  expect suggest(doors[1..], []) == :town
}

test "of the questions that split the leading two, the one that splits the rest best wins" {
  doors = [
    door_in(:aldermoor, 40, :birch),
    door_in(:brackwell, 40, :perch),
    door_in(:aldermoor, 14, :church),
  ]
  expect suggest(doors, []) == :street
}

expect suggest([], []) is none and suggest([door_in(:aldermoor, 40, :birch)], []) is none
expect either(["a", "b", "c"]) == "a, b or c" and either(["a"]) == "a"

test "a midway door is refused with either of its landmarks" {
  midway = door_in(:corrowick, 40, :clark)
  other = each(door_in(:corrowick, 20, :ridge), door_in(:corrowick, 1, :cable))
  expect choices(:landmark, [other]).size == 1 and separates(:landmark, midway, other)
  expect none_of_these(:landmark, [other]).rules_out(midway)
}

fn naming(fact: Fact) -> Answer { Answer { topic: :street, reply: :said(fact) } }

test "corners are asked for a street that doesn't reach them all, however often one's been named" {
  corners = [corner_in(:dunmarsh, :bridge, :bell), corner_in(:dunmarsh, :bridge, :helm)]
  expect asked(corners, [naming(:street(:bridge, :road))])
    == "Which street is at your corner: Bell Street, as in ringing, or Helm Avenue, as in steering a ship?"
  expect not is_worth_asking(:street, corners, [Answer { topic: :street, reply: :cant_say }])
}

test "any street that reaches a corner keeps it, and refusing one rules it out" {
  corner = corner_in(:dunmarsh, :bridge, :helm)
  expect not naming(:street(:quay, :street)).rules_out(corner)
  expect naming(each(Fact.street(:bell, :street), Fact.street(:helm, :road))).rules_out(corner)
  quay = [corner_in(:dunmarsh, :quay, :vine), corner_in(:dunmarsh, :berry, :birch)]
  expect none_of_these(:street, quay).rules_out(corner)
}

test "a number answer rules out no corner" (reply: Reply) {
  expect not Answer { topic: :number, reply }.rules_out(corner_in(:dunmarsh, :bridge, :helm))
}
