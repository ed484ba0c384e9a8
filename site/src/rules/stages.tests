import ./answers { Answer, Topic }
import ./helpers { in_town }
import ./inquiry { inquire }
import ./typing { Typed }

fn stage(number: Str, street: Str, cross: Str, answers: [Answer]) -> Stage {
  stage_of(inquire(Typed { number, street, cross }, answers))
}

test "a call with no card is still being typed, has a door as typed, or has no such place" {
  expect stage("64", "Fell Street", "", []) is :listening
  expect stage("64", "Fell Street", "zzz", []) is :cross_street_again
  expect stage("64", "Fell Street", "zzz", [in_town(:dunmarsh)]) is :no_such_place
}

test "a door as typed is asked about again once every card is set aside, unless it is too" {
  expect stage("64", "Fell Street", "Ridge Road", []) is :asking
  expect stage("64", "Fell Street", "Ridge Road", [in_town(:corrowick)]) is :cross_street_again
  expect stage("64", "Fell Street", "Ridge Road", [in_town(:brackwell)]) is :no_place_left
}

test "a call with no question left is settled, or else undecided" {
  expect stage("40", "Birch Street", "Mill", [in_town(:dunmarsh)]) is :settled(_)
  cant_say = Topic.all.map(topic => Answer { topic, reply: :cant_say })
  expect stage("40", "Birch Street", "Mill", cant_say) is :undecided
}
