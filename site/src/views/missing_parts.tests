// Calls with a part that the caller doesn't know.
import test_tabs { css, open_tab }
import ./page_helpers { cards, enter, named_apart, next_step, no_cross, no_number, towns_listed }

with test_tabs

test "with no cross street, every door where the readings meet has a card" {
  tab = open_tab("/")
  tab.click(no_cross)
  expect tab.value("Near") == "" and tab.is_disabled("Near")
  tab.click("Show 2 more")
  expect cards(tab) == [
    "40 Birch Street", "40 Birch Street", "14 Birch Street", "40 Perch Street", "40 Church Street",
    "14 Church Street", "14 Church Street",
  ]
  expect towns_listed(tab)
    == ["Aldermoor", "Dunmarsh", "Aldermoor", "Brackwell", "Corrowick", "Aldermoor", "Corrowick"]
  expect tab.has_text(css("main"), "from 9 readings") and named_apart(tab).is_empty()

  tab.click("Dunmarsh")
  expect next_step(tab)
    == "“That’s four-oh Birch Street, in Dunmarsh, between Mill Road and Berry Lane. No cross street was given. Is that right?”"
  expect tab.texts(css(".place .cross")) == ["between Mill Road and Berry Lane"]
  expect tab.texts(css(".reasons")) == ["No cross street was given."]
  expect not tab.has_text(css(".leads"), "near") and tab.count(css(".matched")) == 0
}

test "with no cross street, the next step never asks for one" {
  tab = open_tab("/")
  enter(tab, "40", "", none)
  expect next_step(tab) == "Type a number and a street, just as they sounded."

  enter(tab, "400", "Birch", none)
  expect next_step(tab)
    == "No reading puts that number on that street. Ask the caller to say it again."

  enter(tab, "22", "the Parade", none)
  tab.click("Corrowick")
  expect tab.is_visible("22 Church Street, Corrowick fits the answers. Ask for the street again.")
}

test "with no number, the places are corners" {
  tab = open_tab("/")
  tab.click("Dunmarsh")
  tab.click(no_number)
  expect cards(tab) == [
    "Birch Street Mill Lane",
    "Birch Street Mill Road",
    "Perch Street Gill Road",
    "Church Street Hill Road",
  ]
  expect towns_listed(tab) == ["Aldermoor", "Dunmarsh", "Brackwell", "Aldermoor"]
  expect tab.texts(css(".address"))[0] == "Corner of Birch Street and Mill Lane"
  expect tab.texts(css(".change mark")) == ["Perch", "Gill", "Church", "Hill"]
  expect not tab.texts(css(".place")).join("").bytes.any(byte => byte.is_digit())
  expect tab.texts(css(".segmented button")) == ["Street", "Town", "Landmark"]
  expect tab.has_text(css("main"), "from 12 readings")

  tab.click("Mill Road")
  expect next_step(tab)
    == "“That’s the corner of Birch Street and Mill Road, in Dunmarsh. Is that right?”"
}

test "a corner isn't settled while the same two streets meet in another town" {
  tab = open_tab("/")
  enter(tab, none, "the Parade", "Ferry")
  expect cards(tab) == ["Church Street Ferry Road"] and towns_listed(tab) == ["Aldermoor"]
  expect tab.texts(css(".namesake"))
    == ["Same corner in Corrowick, though the rest of the call doesn’t fit it."]
  expect tab.is_visible(
    "One place fits, but the corner of Church Street and Ferry Road is in another town too."
  )
  expect tab.texts(css(".pin text")) == ["=", "A"] and tab.count(css(".settled")) == 0

  tab.click("Corrowick")
  expect tab.count(css(".settled")) == 0
  expect tab.is_visible(
    "Corner of Church Street and Ferry Road, Corrowick fits the answers. Ask for the street and cross street again."
  )

  tab.click("Take back the town")
  tab.click("Aldermoor")
  expect tab.count(css(".settled")) == 1
}

test "a corner where several readings meet has one card, and none of them is struck out" {
  tab = open_tab("/")
  enter(tab, none, "Church Street", "the Depot")
  expect next_step(tab)
    == "“That’s the corner of Church Street and Tanner Road, in Corrowick. Is that right?”"
  expect cards(tab).size == 1

  // "Beach" could be Quay Street too, which is the other street at the Anchor. "Anchor" could be
  // Manor.
  enter(tab, none, "Beach", "the Anchor")
  expect cards(tab) == ["Beach Road Quay Street", "Beech Road Manor Road"]
  expect tab.texts(css(".meets"))
    == ["Beach Road", "Beech Road", "Quay Street", "the Anchor", "Manor Road"]
}

test "the street question comes back until one corner is left" {
  tab = open_tab("/")
  tab.click("Bridge Road near Fell, no number")
  expect cards(tab).sorted()
    == ["Bridge Road Bell Street", "Bridge Road Helm Avenue", "Ridge Road Fell Street"]
  tab.click("Bridge Road")
  expect towns_listed(tab) == ["Dunmarsh", "Dunmarsh"]
  expect tab.texts(css(".replies button"))
    == ["Bell Street", "Helm Avenue", "None of these", "Can’t say"]

  tab.click("Helm Avenue")
  expect next_step(tab)
    == "“That’s the corner of Bridge Road and Helm Avenue, in Dunmarsh. Is that right?”"
  tab.click("Take back the street: Helm Avenue")
  tab.click("Can’t say")
  expect tab.is_visible("Still undecided") and cards(tab).size == 2
}

test "with no number, the next step never asks for one" {
  tab = open_tab("/")
  enter(tab, none, "Birch", "")
  expect next_step(tab) == "Type a street and a cross street, just as they sounded."

  enter(tab, none, "the Depot", "Church")
  expect next_step(tab)
    == "No reading has a corner where those two streets meet. Ask the caller to say it again."
  tab.click("Swap the streets")
  expect towns_listed(tab) == ["Corrowick"] and tab.is_checked(no_number)
}
