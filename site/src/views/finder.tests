import test_tabs { css, open_tab }
import ../rules/answers { facts_about }
import ../rules/helpers { door_in }
import ./page_helpers { cards, enter, named_apart, next_step, towns_listed }

with test_tabs

test "two questions take forty Birch Street to fourteen Church Street" {
  tab = open_tab("/")
  expect next_step(tab) == "“Which town are you in: Aldermoor, Dunmarsh, Brackwell or Corrowick?”"
  tab.click("Aldermoor")
  expect tab.texts(css(".place .letter")) == ["A", "D"]
  expect tab.texts(css(".ruled-out s"))
    == ["40 Birch Street, Dunmarsh", "40 Perch Street, Brackwell"]
  expect tab.texts(css(".ruled-out small"))
    == ["The caller said Aldermoor.", "The caller said Aldermoor."]
  expect tab.texts(css(".pin.ruled-out text")) == ["C", "B"]
  expect tab.texts(css(".namesake"))[0] == "Same address in Dunmarsh, ruled out by the caller."

  tab.click("Church Street")
  expect next_step(tab)
    == "“That’s one-four Church Street, in Aldermoor, near Hill Road. Is that right?”"
  expect tab.is_visible("1 possible place")
}

test "another question can be asked, and the suggestion comes back after it" {
  tab = open_tab("/")
  tab.click("Ask about the number")
  expect next_step(tab) == "“Say the number a digit at a time. Is it four-oh or one-four?”"
  tab.click("40")
  expect next_step(tab) == "“Which town are you in: Aldermoor, Dunmarsh or Brackwell?”"
}

test "the question picked for one caller doesn't replace the suggestion for the next" {
  tab = open_tab("/")
  tab.type("House number", "46")
  tab.click("Ask about the number")
  tab.click("forty Birch Street near Mill")

  // The two leading places are both 40 Birch Street, so the number wouldn't separate them.
  expect towns_listed(tab)[..2] == ["Aldermoor", "Dunmarsh"]
  expect next_step(tab) == "“Which town are you in: Aldermoor, Dunmarsh, Brackwell or Corrowick?”"
}

test "a new call starts on its own suggestion, whatever was picked before" {
  set_time_limit(120s)
  tab = open_tab("/")
  (before, after) = (examples[each(0..examples.size)], examples[each(0..examples.size)])
  enter(tab, before.number, "{before.street}.", before.cross)
  offered = inquire(before, []).topics()
  tab.click("Ask about the {offered[each(1..offered.size)].name}")
  tab.click(after.label())

  search = inquire(after, [])
  expect next_step(tab) == "“{questions.prompt(search.topics()[0], search.in_play())}”"
}

test "a caller who can't name the town is asked for a landmark, and nothing is guessed" {
  tab = open_tab("/")
  tab.click("Ask about the street")
  tab.click("Birch Street")
  tab.click("Can’t say")
  expect next_step(tab) == "“Which are you nearest to: the Maltings or the Pump?”"
  tab.click("Can’t say")
  expect tab.is_visible("Still undecided") and towns_listed(tab) == ["Aldermoor", "Dunmarsh"]

  tab.click("Take back the landmark")
  tab.click("the Pump")
  expect towns_listed(tab) == ["Dunmarsh"] and tab.count(css(".settled")) == 1
}

test "a lone place still needs its town if the address is in two" {
  tab = open_tab("/")
  tab.click("22 the Parade near the Clock")
  expect towns_listed(tab) == ["Aldermoor"] and tab.count(css(".settled")) == 0
  expect tab.is_visible("One place fits, but 22 Church Street is in another town too.")
  tab.click("Corrowick")
  expect tab.is_visible("No place is left") and towns_listed(tab).is_empty()
  expect tab.is_visible(
    "22 Church Street, Corrowick fits the answers. Ask for the street and cross street again."
  )
}

test "naming the town of an address that has no card doesn't settle the call at another door" {
  tab = open_tab("/")
  enter(tab, "30", "Church Street", "Fell")
  twin = "Same address in Corrowick, though the rest of the call doesn’t fit it."
  expect tab.is_visible(twin)

  // Only 13 Church Street has a card in Corrowick, but nobody has said that the 30 was misheard.
  tab.click("Corrowick")
  expect next_step(tab) == "“Say the number a digit at a time. Is it one-three or three-oh?”"
  expect tab.is_visible("One place fits, but 30 Church Street, Corrowick isn’t ruled out.")
  expect tab.is_visible(twin) and tab.texts(css(".pin:not(.ruled-out) text")) == ["?", "A"]

  tab.click("30")
  expect next_step(tab)
    == "30 Church Street, Corrowick: “Is that near Ferry Road, Tanner Road or Cable Way?”"
}

test "one caller's town is never used for the next" {
  tab = open_tab("/")
  tab.click("Dunmarsh")
  expect tab.texts(css(".noted span")) == ["Town: Dunmarsh"]
  tab.type("House number", "41")
  expect tab.count(css(".noted")) == 0 and towns_listed(tab)[..2] == ["Aldermoor", "Dunmarsh"]
}

test "nor is it kept when a street changes, or an example is tried" {
  tab = open_tab("/")
  tab.click("Dunmarsh")
  match each("Street", "Near", "example") {
    "Street" => tab.type("Street", "Birch")
    "Near" => tab.type("Near", "Mill Lane")
    else => tab.click("forty Birch Street near Mill")
  }

  expect tab.is_visible("4 possible places") and tab.count(css(".settled")) == 0
}

test "taking back one answer keeps the other, and reopens just the places that it had ruled out" {
  tab = open_tab("/")
  tab.click("Aldermoor")
  tab.click("Birch Street")
  expect tab.count(css(".settled")) == 1 and tab.count(css(".namesake.resolved")) == 1
  expect tab.texts(css(".ruled-out small"))
    == ["The caller said Aldermoor.", "The caller said Aldermoor.", "The caller said Birch Street."]

  tab.click("Take back the town")
  expect towns_listed(tab) == ["Aldermoor", "Dunmarsh"]
  expect tab.count(css(".settled")) == 0 and tab.count(css(".namesake.resolved")) == 0
  expect tab.texts(css(".replies button"))
    == ["Aldermoor", "Dunmarsh", "None of these", "Can’t say"]
}

test "a double click answers one question, and not the next one too" {
  tab = open_tab("/")
  tab.double_click("Aldermoor")
  expect tab.texts(css(".noted span")) == ["Town: Aldermoor"]
}

test "streets given the wrong way round can be swapped" {
  tab = open_tab("/")
  (street, heading) = each(("Fridge", "No such place"), ("Ridge", "Ask for the cross street again"))
  enter(tab, "7", street, "Tanner")
  expect tab.is_visible(heading)
  expect tab.is_visible("With the streets the other way round, it could be 1 place.")
  tab.click("Swap the streets")
  expect tab.value("Street") == "Tanner" and towns_listed(tab) == ["Corrowick"]

  enter(tab, "7", "Search", "Park")
  expect tab.is_visible("No such place") and not tab.is_visible("Swap the streets")
}

test "Clear empties the desk, ready for the number" {
  tab = open_tab("/")
  tab.click("Clear")
  expect tab.is_visible("Listening")
    and tab.is_focused("House number")
    and tab.count(css(".pin")) == 0
}

test "Enter moves on to the next field" {
  tab = open_tab("/")
  tab.press_in("House number", "enter")
  expect tab.is_focused("Street")
  tab.press("enter")
  tab.press("enter")
  expect tab.is_focused("Near")
}

test "every example has a question to ask" {
  tab = open_tab("/")
  for example in examples {
    tab.click(example.label())
    expect tab.is_visible("Ask the caller")
  }
}

test "a real address isn't lost because its cross street is a few corners away" {
  tab = open_tab("/")
  enter(tab, "64", "Fell Street", "Ridge Road")
  expect towns_listed(tab) == ["Dunmarsh"] and tab.count(css(".settled")) == 0
  expect next_step(tab) == "“Which town are you in: Dunmarsh or Corrowick?”"
  expect tab.is_visible("One place fits, but 64 Fell Street, Corrowick isn’t ruled out.")
  expect tab.is_visible("1 possible place") and named_apart(tab) == ["64 Fell Street, Corrowick"]
  expect tab.texts(css(".apart p")) == [
    "A real door, as typed, between Church Street and Peach Road. The cross street doesn’t fit it.",
  ]

  tab.click("Dunmarsh")
  expect tab.texts(css(".apart .resolved small")) == ["The caller said Dunmarsh."]
  expect next_step(tab)
    == "“That’s four-six Helm Avenue, in Dunmarsh, near Bridge Road. Is that right?”"
}

test "a caller at the door as typed is asked for the cross street again, which gives it a card" {
  tab = open_tab("/")
  enter(tab, "64", "Fell Street", "Ridge Road")
  tab.click("Corrowick")
  expect tab.count(css(".settled")) == 0 and tab.is_visible("Ask for the cross street again")
  expect next_step(tab) == "64 Fell Street, Corrowick: “Is that near Church Street or Peach Road?”"

  tab.type("Near", "Peach Road")
  expect tab.texts(css(".place .word"))[..3] == ["64", "Fell", "Street"]
  expect towns_listed(tab)[0] == "Corrowick" and named_apart(tab).is_empty()
}

test "a door as typed is named even when there's no card, and only real streets are offered" {
  (street, cross) = each(("the Ropewalk", "Helm Avenue"), ("quay st.", "zzz"))
  tab = open_tab("/")
  enter(tab, "110", street, cross)
  expect towns_listed(tab).is_empty() and named_apart(tab) == ["110 Quay Street, Dunmarsh"]
  expect tab.has_text(css(".apart p"), "between Beach Road and the street’s end.")
  expect next_step(tab) == "110 Quay Street, Dunmarsh: “Is that near Beach Road?”"
}

test "each town's door as typed is named separately, once all three fields are filled" {
  tab = open_tab("/")
  enter(tab, "60", "Birch", "zzz")
  expect named_apart(tab) == ["60 Birch Street, Aldermoor", "60 Birch Street, Dunmarsh"]
  expect tab.texts(css(".say")) == [
    "60 Birch Street, Aldermoor: “Is that near Mill Lane?”",
    "60 Birch Street, Dunmarsh: “Is that near Berry Lane or Helm Avenue?”",
  ]

  tab.type("Near", "")
  expect named_apart(tab).is_empty() and tab.count(css(".pin")) == 0
}

test "a caller on Park Road isn't lost when it's heard as Clark Road" {
  tab = open_tab("/")
  enter(tab, "10", "Clark Road", "Hill Road")
  expect towns_listed(tab) == ["Aldermoor", "Brackwell"] and tab.count(css(".settled")) == 0
  expect tab.texts(css(".change mark")) == ["Park", "Lark", "Gill"]
  expect named_apart(tab) == ["10 Clark Road, Corrowick"]
}

test "None of these sets every card aside, and can be taken back" {
  tab = open_tab("/")
  tab.click("Ask about the number")
  tab.click("None of these")
  expect tab.is_visible("No place is left") and tab.count(css(".settled")) == 0
  expect tab.texts(css(".noted span")) == ["Number: not 40 or 14"]
  expect tab.texts(css(".ruled-out small"))
    == List.filled(4, Text("The caller said it isn’t 40 or 14."))

  tab.click("Take back the number")
  expect tab.is_visible("4 possible places") and tab.count(css(".noted")) == 0
}

test "None of these refuses just what was on offer when it was clicked" {
  tab = open_tab("/")
  tab.click("Aldermoor")
  expect tab.texts(css(".replies button"))
    == ["Birch Street", "Church Street", "None of these", "Can’t say"]
  tab.click("None of these")
  tab.click("Take back the town")
  expect tab.texts(css(".noted span")) == ["Street: not Birch Street or Church Street"]
  expect tab.texts(css(".ruled-out s")).has("40 Birch Street, Dunmarsh")
  expect next_step(tab)
    == "“That’s four-oh Perch Street, in Brackwell, near Gill Road. Is that right?”"
}

test "wherever a caller is, their answer can be entered, and leaves just the places that agree" {
  set_time_limit(120s)
  topic = Topic.all[each(0..Topic.all.size)]
  caller = each(door_in(:aldermoor, 22, :church), door_in(:brackwell, 130, :manor))
  said = facts_about(caller, topic)[0]
  tab = open_tab("/")
  enter(tab, "30", "Church Street", "Ferry")
  tab.click("Ask about the {topic.name}")
  is_on_offer = tab.texts(css(".replies button")).has(said.label())
  tab.click(if is_on_offer { said.label() } else { "None of these" })

  cards = inquire(Typed { number: "30", street: "Church Street", cross: "Ferry" }, []).candidates
  expect tab.texts(css(".place .letter"))
    == cards.filter(card => facts_about(card.place.spot, topic).has(said)).map(card => card.letter)
}

test "None of these rules out the doors without a card too" {
  tab = open_tab("/")
  enter(tab, "64", "Fell Street", "Ridge Road")
  tab.click("None of these")
  expect tab.is_visible("No place is left")
  expect tab.texts(css(".apart small")) == ["The caller said it isn’t Dunmarsh or Corrowick."]

  tab.click("22 the Parade near the Clock")
  tab.click("None of these")
  expect tab.is_visible("No place is left") and tab.count(css(".pin.twin")) == 0
}

test "a refused question comes back if the doors that it spared differ, and the refusal stands" {
  tab = open_tab("/")
  tab.click("Ask about the number")
  tab.click("14")
  tab.click("None of these")
  tab.click("Take back the number")
  expect next_step(tab) == "“Which town are you in: Dunmarsh or Brackwell?”"

  tab.click("None of these")
  expect tab.texts(css(".noted span"))
    == ["Town: not Aldermoor or Corrowick", "Town: not Dunmarsh or Brackwell"]
  tab.click("Take back the town: not Dunmarsh or Brackwell")
  tab.click("Can’t say")
  expect towns_listed(tab) == ["Dunmarsh", "Brackwell"]
  tab.click("Take back the town: not Aldermoor or Corrowick")
  expect tab.texts(css(".noted span")) == ["Town: can’t say"]
    and tab.is_visible("4 possible places")
}

test "either landmark settles a door that's midway, and None of these rules it out" {
  tab = open_tab("/")
  enter(tab, "40", "Clark Road", "Ferry Road")
  expect towns_listed(tab) == ["Corrowick", "Brackwell"]
  tab.click("Ask about the landmark")
  expect next_step(tab) == "“Which are you nearest to: the Depot, the Keep or the Gasworks?”"

  reply = each("the Depot", "the Keep", "None of these")
  tab.click(reply)
  if reply == "None of these" {
    expect tab.texts(css(".ruled-out s")) == ["40 Clark Road, Corrowick", "40 Lark Road, Brackwell"]
  } else {
    expect next_step(tab)
      == "“That’s four-oh Clark Road, in Corrowick, near Ferry Road. Is that right?”"
  }
}

test "clicking an offered cross street puts it in Near, and keeps the answers" {
  tab = open_tab("/")
  enter(tab, "64", "Fell Street", "Ridge Road")
  tab.click("Corrowick")
  expect tab.texts(css(".replies button")) == ["Church Street", "Peach Road"]
  tab.click("Peach Road")
  expect tab.value("Near") == "Peach Road" and tab.texts(css(".noted span")) == ["Town: Corrowick"]
  expect cards(tab) == ["64 Fell Street Peach Road", "54 Fell Street Peach Road"]
  expect towns_listed(tab) == ["Corrowick", "Corrowick"]
}

test "a cross street that's offered for two towns' doors chooses neither" {
  tab = open_tab("/")
  enter(tab, "46", "Church Street", "zzz")
  tab.click(css(`[aria-label$="Corrowick"] button`, text: "Ferry Road"))
  expect towns_listed(tab)[..2] == ["Aldermoor", "Corrowick"] and tab.count(css(".noted")) == 0
}

test "a slip of the fingers doesn't settle a call in the wrong town" {
  tab = open_tab("/")
  enter(tab, "57", "Rige Road", "Berry Lane")
  expect cards(tab) == ["57 Bridge Road Berry Lane", "57 Ridge Road Ferry Road"]
  expect towns_listed(tab) == ["Dunmarsh", "Corrowick"] and tab.count(css(".settled")) == 0
  expect tab.texts(css(".change mark")) == ["Bridge", "Ridge", "Ferry", "Road"]

  tab.click("Dunmarsh")
  expect next_step(tab)
    == "“That’s five-seven Bridge Road, in Dunmarsh, near Berry Lane. Is that right?”"
}

test "nor does a slip of the fingers in a short name that still sounds like it" {
  tab = open_tab("/")
  enter(tab, "20", "Fekl Street", "Bridge Road")
  expect cards(tab).has("20 Bell Street Bridge Road") and tab.count(css(".settled")) == 0
}

test "a slip of the fingers in Near loses no card" {
  tab = open_tab("/")
  enter(tab, "20", "Bell Street", "Rige Road")
  expect cards(tab) == ["20 Bell Street Bridge Road", "20 Fell Street Ridge Road"]
  expect towns_listed(tab) == ["Dunmarsh", "Corrowick"]

  // "Tanner" could be the Anchor, and "Quay" the Keep.
  enter(tab, "80", "Beach Road", "Tannr")
  expect tab.has_text(css(".leads"), "Locals call that corner “the Anchor”.")
  enter(tab, "20", "Ridge Road", "TheQuay")
  expect tab.has_text(css(".leads"), "Locals call that corner “the Keep”.")
}

test "two spellings of one sound name the same doors, which are still different addresses" {
  tab = open_tab("/")
  enter(tab, "47", "Beach Road", "Well Street")
  expect cards(tab) == ["47 Beach Road Bell Street"] and towns_listed(tab) == ["Dunmarsh"]
  expect named_apart(tab) == ["47 Beech Road, Brackwell"]
  expect tab.count(css(".namesake")) == 0 and tab.count(css(".settled")) == 0
  tab.click("Dunmarsh")
  expect tab.count(css(".settled")) == 1

  enter(tab, "47", "Beech Road", "Well Street")
  expect named_apart(tab) == ["47 Beech Road, Brackwell"]
  expect tab.texts(css(".change mark")) == ["Beach", "Bell"]

  enter(tab, "70", "Clarke Road", "Fell Street")
  expect named_apart(tab) == ["70 Clark Road, Corrowick"]
}

test "an ending that's spelled as it sounds, or has a slip, finds the same cards" {
  set_time_limit(120s)
  (number, street, cross, right_street, right_cross, count) = each(
    ("15", "Park Rode", "", "Park Road", "", 15),
    ("13", "Cable Weigh", "", "Cable Way", "", 5),
    ("forty", "Birch Stret", "Mill Lain", "Birch Street", "Mill Lane", 4),
  )
  tab = open_tab("/")
  var listed = List<List<Text>>()
  for (on, near) in [(right_street, right_cross), (street, cross)] {
    enter(tab, number, on, if near == "" { none } else { Text(near) })
    if tab.count(css(".fold")) > 0 { tab.click(css(".fold")) }
    listed.push(cards(tab) + towns_listed(tab))
  }

  expect cards(tab).size == count and listed[0] == listed[1]
}

test "a misspelled ending gets the full highlight, and has the same doors as typed" {
  tab = open_tab("/")
  enter(tab, "15", "Park Rode", none)
  expect tab.texts(css(".place:first-child .change del")) == ["Rode"]
  expect tab.texts(css(".place:first-child mark:not(.filled-in)")) == ["Road"]

  enter(tab, "64", "Fell Stret", "Ridge Rode")
  expect named_apart(tab) == ["64 Fell Street, Corrowick"] and tab.count(css(".settled")) == 0
}

test "a nickname's last word isn't lost for being like an ending" {
  tab = open_tab("/")
  enter(tab, "30", "Nobs Row", none)
  expect cards(tab) == ["30 Manor Road", "13 Manor Road", "130 Manor Road"]
}
