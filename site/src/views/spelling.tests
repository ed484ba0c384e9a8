// Calls whose streets are misheard, misspelled or mistyped.
import test_tabs { css, open_tab }
import ./page_helpers { cards, enter, letters, named_apart, next_step, towns_listed }

with test_tabs

test "a caller on Park Road isn't lost when it's heard as Clark Road" {
  tab = open_tab("/")
  enter(tab, "10", "Clark Road", "Hill Road")
  expect towns_listed(tab) == ["Aldermoor", "Brackwell"] and tab.count(css(".settled")) == 0
  expect tab.texts(css(".change mark")) == ["Park", "Lark", "Gill"]
  expect named_apart(tab) == ["10 Clark Road, Corrowick"]
}

test "a slip of the fingers doesn't settle a call in the wrong town" {
  tab = open_tab("/")
  enter(tab, "57", "Rige Road", "Berry Lane")
  expect cards(tab) == ["57 Bridge Road Berry Lane", "57 Ridge Road Ferry Road"]
  expect towns_listed(tab) == ["Dunmarsh", "Corrowick"] and tab.count(css(".settled")) == 0
  expect tab.texts(css(".change mark")) == ["Bridge", "Ridge", "Ferry", "Road"]

  tab.click("Dunmarsh")
  expect next_step(tab)
    == "“That’s five-seven Bridge Road, in Dunmarsh, near Berry Lane. Is that right?”"
}

test "a slip in a short name that still sounds like it doesn't settle a call in the wrong town" {
  tab = open_tab("/")
  enter(tab, "20", "Fekl Street", "Bridge Road")
  expect cards(tab).has("20 Bell Street Bridge Road") and tab.count(css(".settled")) == 0
}

test "a slip of the fingers in Near loses no card" {
  tab = open_tab("/")
  enter(tab, "20", "Bell Street", "Rige Road")
  expect cards(tab) == ["20 Bell Street Bridge Road", "20 Fell Street Ridge Road"]
  expect towns_listed(tab) == ["Dunmarsh", "Corrowick"]

  // "Tanner" could be the Anchor, and "Quay" the Keep.
  enter(tab, "80", "Beach Road", "Tannr")
  expect tab.has_text(css(".leads"), "Locals call that corner “the Anchor”.")
  enter(tab, "20", "Ridge Road", "TheQuay")
  expect tab.has_text(css(".leads"), "Locals call that corner “the Keep”.")
}

test "two spellings of one sound name the same doors, which are still different addresses" {
  tab = open_tab("/")
  enter(tab, "47", "Beach Road", "Well Street")
  expect cards(tab) == ["47 Beach Road Bell Street"] and towns_listed(tab) == ["Dunmarsh"]
  expect named_apart(tab) == ["47 Beech Road, Brackwell"]
  expect tab.count(css(".namesake")) == 0 and tab.count(css(".settled")) == 0
  tab.click("Dunmarsh")
  expect tab.count(css(".settled")) == 1

  enter(tab, "47", "Beech Road", "Well Street")
  expect named_apart(tab) == ["47 Beech Road, Brackwell"]
  expect tab.texts(css(".change mark")) == ["Beach", "Bell"]

  enter(tab, "70", "Clarke Road", "Fell Street")
  expect named_apart(tab) == ["70 Clark Road, Corrowick"]
}

test "an ending that's spelled as it sounds, or has a slip, finds the same cards" {
  set_time_limit(120s)
  (number, street, cross, right_street, right_cross, count) = each(
    ("15", "Park Rode", "", "Park Road", "", 15),
    ("13", "Cable Weigh", "", "Cable Way", "", 5),
    ("forty", "Birch Stret", "Mill Lain", "Birch Street", "Mill Lane", 4),
  )
  tab = open_tab("/")
  var listed = List<List<Text>>()
  for (on, near) in [(right_street, right_cross), (street, cross)] {
    enter(tab, number, on, if near == "" { none } else { Text(near) })
    if tab.count(css(".fold")) > 0 { tab.click(css(".fold")) }
    listed.push(cards(tab) + towns_listed(tab))
  }

  expect cards(tab).size == count and listed[0] == listed[1]
}

test "a misspelled ending gets the full highlight, and has the same doors as typed" {
  tab = open_tab("/")
  enter(tab, "15", "Park Rode", none)
  expect tab.texts(css(".place:first-child .change del")) == ["Rode"]
  expect tab.texts(css(".place:first-child mark:not(.filled-in)")) == ["Road"]

  enter(tab, "64", "Fell Stret", "Ridge Rode")
  expect named_apart(tab) == ["64 Fell Street, Corrowick"] and tab.count(css(".settled")) == 0
}

test "a nickname's last word isn't lost for being like an ending" {
  tab = open_tab("/")
  enter(tab, "30", "Nobs Row", none)
  expect cards(tab) == ["30 Manor Road", "13 Manor Road", "130 Manor Road"]
}

test "of two spellings of one sound, the one that was typed comes first and has no highlight" {
  (typed, other, towns) =
    each(("Beech", "Beach", "Brackwell Dunmarsh"), ("Beach", "Beech", "Dunmarsh Brackwell"))
  tab = open_tab("/")
  enter(tab, "70", "{typed} Road", none)
  expect tab.is_visible("7 possible places") and letters(tab).starts_with("AB")
  expect cards(tab)[..2] == ["70 {typed} Road", "70 {other} Road"]
  expect towns_listed(tab)[..2].join(" ") == towns
  expect tab.count(css(".place:nth-child(1) mark")) == 0
  expect tab.texts(css(".place:nth-child(2) .change mark")) == [other]
}

test "a swap in a short name, a hyphen before an ending and a slip in an ending are forgiven" {
  tab = open_tab("/")
  enter(tab, "20", "Flel Street", none)
  expect tab.is_visible("6 possible places") and letters(tab).starts_with("A")
  expect (cards(tab)[0], towns_listed(tab)[0]) == ("20 Fell Street", "Corrowick")

  enter(tab, "57", "Ridge-Road", none)
  expect tab.is_visible("6 possible places")
  enter(tab, "15", "Park Roaf", none)
  expect tab.is_visible("15 possible places")
}

test "a slip isn't forgiven in a short name that it changes, before a hyphen or in a short form" {
  (number, street) = each(("20", "Fxll Street"), ("57", "Rige-Road"), ("15", "Park Rs"))
  tab = open_tab("/")
  enter(tab, Text(number), street, none)
  expect cards(tab).is_empty()
  expect tab.texts(css("#alikes-street .stuck")) == ["No street or nickname here sounds like that."]
}

test "a door is named apart for an exact sound-alike of its street, but not for a slip" {
  tab = open_tab("/")
  enter(tab, "70", "the Paraid", "Hill Road")
  expect cards(tab) == ["17 Church Street Hill Road"] and towns_listed(tab) == ["Aldermoor"]
  expect named_apart(tab) == ["70 Church Street, Aldermoor"]
  tab.type("Street", "the Parrade")
  expect cards(tab) == ["17 Church Street Hill Road"] and towns_listed(tab) == ["Aldermoor"]
  expect named_apart(tab).is_empty()

  enter(tab, "10", "Mil Lane", "Ferry Road")
  expect named_apart(tab) == ["10 Mill Lane, Aldermoor"]
  tab.type("Street", "Milk Lane")
  expect named_apart(tab).is_empty() and tab.is_visible("No such place")
}

// README.md gives this as a limit. "Quay St" sounds like the Keep, and "Quay Street" doesn't.
test "a shortened ending can find more than the full one" {
  tab = open_tab("/")
  enter(tab, "20", "Ridge Road", "Quay St")
  expect next_step(tab)
    == "“That’s two-oh Ridge Road, in Corrowick, near Fell Street. Is that right?”"

  tab.type("Near", "Quay Street")
  expect cards(tab).is_empty() and named_apart(tab) == ["20 Ridge Road, Corrowick"]
  expect next_step(tab) == "20 Ridge Road, Corrowick: “Is that near Fell Street or Ferry Road?”"
}
