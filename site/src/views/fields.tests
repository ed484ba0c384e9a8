// Calls with a part that the caller doesn't know.
import test_tabs { css, open_tab }
import ./reading_back { cards, enter_call, named_apart, next_step, no_cross, towns_listed }

with test_tabs

test "with no cross street, every door where the readings meet has a card" {
  tab = open_tab("/")
  tab.click(no_cross)
  expect tab.value("Near") == "" and tab.is_disabled("Near")
  expect cards(tab) == [
    "40 Birch Street", "40 Birch Street", "14 Birch Street", "40 Perch Street", "40 Church Street",
    "14 Church Street", "14 Church Street",
  ]
  expect towns_listed(tab)
    == ["Aldermoor", "Dunmarsh", "Aldermoor", "Brackwell", "Corrowick", "Aldermoor", "Corrowick"]
  expect tab.has_text(css("main"), "from 9 readings") and named_apart(tab).is_empty()

  tab.click("Dunmarsh")
  expect next_step(tab)
    == "“That’s four-oh Birch Street, in Dunmarsh, between Mill Road and Berry Lane. No cross street was given. Is that right?”"
  expect tab.texts(css(".place .cross")) == ["between Mill Road and Berry Lane"]
  expect tab.texts(css(".reasons")) == ["No cross street was given."]
  expect not tab.has_text(css(".leads"), "near") and tab.count(css(".matched")) == 0
}

test "switching clears the answers, and a Near that's merely blank still waits" {
  tab = open_tab("/")
  tab.click("Dunmarsh")
  tab.click(no_cross)
  expect tab.is_visible("7 possible places") and tab.count(css(".noted")) == 0

  tab.click("Dunmarsh")
  tab.click(no_cross)
  expect tab.value("Near") == "" and not tab.is_disabled("Near")
  expect tab.is_visible("Listening") and cards(tab).is_empty() and tab.count(css(".noted")) == 0
}

test "with no cross street, the next step never asks for one" {
  tab = open_tab("/")
  enter_call(tab, Typed { number: "40", street: "", cross: none })
  expect next_step(tab) == "Type a number and a street, just as they sounded."

  enter_call(tab, Typed { number: "400", street: "Birch", cross: none })
  expect next_step(tab)
    == "No reading puts that number on that street. Ask the caller to say it again."

  enter_call(tab, Typed { number: "22", street: "the Parade", cross: none })
  tab.click("Corrowick")
  expect tab.is_visible("22 Church Street, Corrowick fits the answers. Ask for the street again.")
}
