// Asking questions in the finder, and noting the answers.
import test_tabs { css, open_tab }
import ../rules/answers { facts_about }
import ../rules/helpers { door_in }
import ./page_helpers { enter, next_step, towns_listed }

with test_tabs

test "two questions take forty Birch Street to fourteen Church Street" {
  tab = open_tab("/")
  expect next_step(tab) == "“Which town are you in: Aldermoor, Dunmarsh, Brackwell or Corrowick?”"
  tab.click("Aldermoor")
  expect tab.texts(css(".place .letter")) == ["A", "D"]
  expect tab.texts(css(".ruled-out s"))
    == ["40 Birch Street, Dunmarsh", "40 Perch Street, Brackwell"]
  expect tab.texts(css(".ruled-out small"))
    == ["The caller said Aldermoor.", "The caller said Aldermoor."]
  expect tab.texts(css(".pin.ruled-out text")) == ["C", "B"]
  expect tab.texts(css(".namesake"))[0] == "Same address in Dunmarsh, ruled out by the caller."

  tab.click("Church Street")
  expect next_step(tab)
    == "“That’s one-four Church Street, in Aldermoor, near Hill Road. Is that right?”"
  expect tab.is_visible("1 possible place")
}

test "another question can be asked, and the suggestion comes back after it" {
  tab = open_tab("/")
  tab.click("Ask about the number")
  expect next_step(tab) == "“Say the number a digit at a time. Is it four-oh or one-four?”"
  tab.click("40")
  expect next_step(tab) == "“Which town are you in: Aldermoor, Dunmarsh or Brackwell?”"
}

test "the question picked for one caller doesn't replace the suggestion for the next" {
  tab = open_tab("/")
  tab.type("House number", "46")
  tab.click("Ask about the number")
  tab.click("forty Birch Street near Mill")

  // The two leading places are both 40 Birch Street, so the number wouldn't separate them.
  expect towns_listed(tab)[..2] == ["Aldermoor", "Dunmarsh"]
  expect next_step(tab) == "“Which town are you in: Aldermoor, Dunmarsh, Brackwell or Corrowick?”"
}

test "a new call starts on its own suggestion, whatever was picked before" {
  set_time_limit(120s)
  tab = open_tab("/")
  (before, after) = (examples[each(0..examples.size)], examples[each(0..examples.size)])
  enter(tab, before.number, "{before.street}.", before.cross)
  offered = inquire(before, []).topics()
  tab.click("Ask about the {offered[each(1..offered.size)].name}")
  tab.click(after.label())

  fresh = inquire(after, [])
  expect next_step(tab) == "“{questions.prompt(fresh.topics()[0], fresh.in_play())}”"
}

test "a caller who can't name the town is asked for a landmark, and nothing is guessed" {
  tab = open_tab("/")
  tab.click("Ask about the street")
  tab.click("Birch Street")
  tab.click("Can’t say")
  expect next_step(tab) == "“Which are you nearest to: the Maltings or the Pump?”"
  tab.click("Can’t say")
  expect tab.is_visible("Still undecided") and towns_listed(tab) == ["Aldermoor", "Dunmarsh"]

  tab.click("Take back the landmark")
  tab.click("the Pump")
  expect towns_listed(tab) == ["Dunmarsh"] and tab.count(css(".settled")) == 1
}

test "a lone place still needs its town if the address is in two" {
  tab = open_tab("/")
  tab.click("22 the Parade near the Clock")
  expect towns_listed(tab) == ["Aldermoor"] and tab.count(css(".settled")) == 0
  expect tab.is_visible("One place fits, but 22 Church Street is in another town too.")
  tab.click("Corrowick")
  expect tab.is_visible("No place is left") and towns_listed(tab).is_empty()
  expect tab.is_visible(
    "22 Church Street, Corrowick fits the answers. Ask for the street and cross street again."
  )
}

test "naming the town of an address that has no card doesn't settle the call at another door" {
  tab = open_tab("/")
  enter(tab, "30", "Church Street", "Fell")
  namesake = "Same address in Corrowick, though the rest of the call doesn’t fit it."
  expect tab.is_visible(namesake)

  // Only 13 Church Street has a card in Corrowick, but nobody has said that the 30 was misheard.
  tab.click("Corrowick")
  expect next_step(tab) == "“Say the number a digit at a time. Is it one-three or three-oh?”"
  expect tab.is_visible("One place fits, but 30 Church Street, Corrowick isn’t ruled out.")
  expect tab.is_visible(namesake) and tab.texts(css(".pin:not(.ruled-out) text")) == ["?", "A"]

  tab.click("30")
  expect next_step(tab)
    == "30 Church Street, Corrowick: “Is that near Ferry Road, Tanner Road or Cable Way?”"
}

test "one caller's town is never used for the next" {
  tab = open_tab("/")
  tab.click("Dunmarsh")
  expect tab.texts(css(".noted span")) == ["Town: Dunmarsh"]
  tab.type("House number", "41")
  expect tab.count(css(".noted")) == 0 and towns_listed(tab)[..2] == ["Aldermoor", "Dunmarsh"]
}

test "one caller's town isn't kept when a street changes, or an example is tried" {
  tab = open_tab("/")
  tab.click("Dunmarsh")
  match each("Street", "Near", "example") {
    "Street" => tab.type("Street", "Birch")
    "Near" => tab.type("Near", "Mill Lane")
    else => tab.click("forty Birch Street near Mill")
  }

  expect tab.is_visible("4 possible places") and tab.count(css(".settled")) == 0
}

test "taking back one answer keeps the other, and reopens just the places that it had ruled out" {
  tab = open_tab("/")
  tab.click("Aldermoor")
  tab.click("Birch Street")
  expect tab.count(css(".settled")) == 1 and tab.count(css(".namesake.resolved")) == 1
  expect tab.texts(css(".ruled-out small"))
    == ["The caller said Aldermoor.", "The caller said Aldermoor.", "The caller said Birch Street."]

  tab.click("Take back the town")
  expect towns_listed(tab) == ["Aldermoor", "Dunmarsh"]
  expect tab.count(css(".settled")) == 0 and tab.count(css(".namesake.resolved")) == 0
  expect tab.texts(css(".replies button"))
    == ["Aldermoor", "Dunmarsh", "None of these", "Can’t say"]
}

test "a double click answers one question, and not the next one too" {
  tab = open_tab("/")
  tab.double_click("Aldermoor")
  expect tab.texts(css(".noted span")) == ["Town: Aldermoor"]
}

test "streets given the wrong way round can be swapped" {
  tab = open_tab("/")
  (street, heading) = each(("Fridge", "No such place"), ("Ridge", "Ask for the cross street again"))
  enter(tab, "7", street, "Tanner")
  expect tab.is_visible(heading)
  expect tab.is_visible("With the streets the other way round, it could be 1 place.")
  tab.click("Swap the streets")
  expect tab.value("Street") == "Tanner" and towns_listed(tab) == ["Corrowick"]

  enter(tab, "7", "Search", "Park")
  expect tab.is_visible("No such place") and not tab.is_visible("Swap the streets")
}

test "Clear empties the desk, ready for the number" {
  tab = open_tab("/")
  tab.click("Clear")
  expect tab.is_visible("Listening")
    and tab.is_focused("House number")
    and tab.count(css(".pin")) == 0
}

test "every example has a question to ask" {
  tab = open_tab("/")
  for example in examples {
    tab.click(example.label())
    expect tab.is_visible("Ask the caller")
  }
}

test "None of these sets every card aside, and can be taken back" {
  tab = open_tab("/")
  tab.click("Ask about the number")
  tab.click("None of these")
  expect tab.is_visible("No place is left") and tab.count(css(".settled")) == 0
  expect tab.texts(css(".noted span")) == ["Number: not 40 or 14"]
  expect tab.texts(css(".ruled-out small"))
    == List.filled(4, Text("The caller said it isn’t 40 or 14."))

  tab.click("Take back the number")
  expect tab.is_visible("4 possible places") and tab.count(css(".noted")) == 0
}

test "None of these refuses just what was on offer when it was clicked" {
  tab = open_tab("/")
  tab.click("Aldermoor")
  expect tab.texts(css(".replies button"))
    == ["Birch Street", "Church Street", "None of these", "Can’t say"]
  tab.click("None of these")
  tab.click("Take back the town")
  expect tab.texts(css(".noted span")) == ["Street: not Birch Street or Church Street"]
  expect tab.texts(css(".ruled-out s")).has("40 Birch Street, Dunmarsh")
  expect next_step(tab)
    == "“That’s four-oh Perch Street, in Brackwell, near Gill Road. Is that right?”"
}

test "wherever a caller is, their answer can be entered, and leaves just the places that agree" {
  set_time_limit(120s)
  topic = Topic.all[each(0..Topic.all.size)]
  caller = each(door_in(:aldermoor, 22, :church), door_in(:brackwell, 130, :manor))
  said = facts_about(caller, topic)[0]
  tab = open_tab("/")
  enter(tab, "30", "Church Street", "Ferry")
  tab.click("Ask about the {topic.name}")
  is_on_offer = tab.texts(css(".replies button")).has(said.label())
  tab.click(if is_on_offer { said.label() } else { "None of these" })

  cards = inquire(Typed { number: "30", street: "Church Street", cross: "Ferry" }, []).candidates
  expect tab.texts(css(".place .letter"))
    == cards.filter(card => facts_about(card.place.spot, topic).has(said)).map(card => card.letter)
}

test "None of these rules out the doors without a card too" {
  tab = open_tab("/")
  enter(tab, "64", "Fell Street", "Ridge Road")
  tab.click("None of these")
  expect tab.is_visible("No place is left")
  expect tab.texts(css(".apart small")) == ["The caller said it isn’t Dunmarsh or Corrowick."]

  tab.click("22 the Parade near the Clock")
  tab.click("None of these")
  expect tab.is_visible("No place is left") and tab.count(css(".pin.namesake-mark")) == 0
}

test "a refused question comes back if the doors that it spared differ, and the refusal stands" {
  tab = open_tab("/")
  tab.click("Ask about the number")
  tab.click("14")
  tab.click("None of these")
  tab.click("Take back the number")
  expect next_step(tab) == "“Which town are you in: Dunmarsh or Brackwell?”"

  tab.click("None of these")
  expect tab.texts(css(".noted span"))
    == ["Town: not Aldermoor or Corrowick", "Town: not Dunmarsh or Brackwell"]
  tab.click("Take back the town: not Dunmarsh or Brackwell")
  tab.click("Can’t say")
  expect towns_listed(tab) == ["Dunmarsh", "Brackwell"]
  tab.click("Take back the town: not Aldermoor or Corrowick")
  expect tab.texts(css(".noted span")) == ["Town: can’t say"]
    and tab.is_visible("4 possible places")
}

test "either landmark settles a door that's midway, and None of these rules it out" {
  tab = open_tab("/")
  enter(tab, "40", "Clark Road", "Ferry Road")
  expect towns_listed(tab) == ["Corrowick", "Brackwell"]
  tab.click("Ask about the landmark")
  expect next_step(tab) == "“Which are you nearest to: the Depot, the Keep or the Gasworks?”"

  reply = each("the Depot", "the Keep", "None of these")
  tab.click(reply)
  if reply == "None of these" {
    expect tab.texts(css(".ruled-out s")) == ["40 Clark Road, Corrowick", "40 Lark Road, Brackwell"]
  } else {
    expect next_step(tab)
      == "“That’s four-oh Clark Road, in Corrowick, near Ferry Road. Is that right?”"
  }
}
