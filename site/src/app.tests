import test_tabs { css, open_tab }
import ./views/page_helpers { enter, towns_listed }

with test_tabs

test "the page opens on the forty Birch Street call, with a card for each town's door" {
  tab = open_tab("/")
  expect tab.is_visible("4 possible places")
  expect tab.texts(css(".place .word")).chunks(5).list().map(words => words.join(" ")) == [
    "40 Birch Street Mill Lane",
    "40 Birch Street Mill Road",
    "40 Perch Street Gill Road",
    "14 Church Street Hill Road",
  ]
  expect towns_listed(tab) == ["Aldermoor", "Dunmarsh", "Brackwell", "Aldermoor"]
  expect tab.texts(css(".namesake")) == [
    "Same address in Dunmarsh, listed as B.",
    "Same address in Aldermoor, listed as A.",
    "Same address in Corrowick, though the rest of the call doesn’t fit it.",
  ]
}

test "each departure is highlighted, with what was typed beside it" {
  tab = open_tab("/")
  expect tab.texts(css(".change mark")) == ["Perch", "Gill", "14", "Church", "Hill"]
  expect tab.texts(css(".change del")) == ["Birch", "Mill", "40", "Birch", "Mill"]
  expect tab.texts(css(".reasons")) == ["“-teen” and “-ty” sound alike."]
  expect tab.texts(css("mark.filled-in")) == ["Lane", "Road", "Road", "Road"]

  enter(tab, "7", "tanner road", "ridge road")
  expect tab.count(css(".place")) == 1 and tab.count(css(".place mark")) == 0
}

test "an ending that only looks like a short form gets the full highlight" {
  tab = open_tab("/")
  enter(tab, "7", "Tanner 3rd", "Ridge Rd.")
  expect tab.texts(css(".change del")) == ["3rd"] and tab.count(css("mark.filled-in")) == 1
}

test "a card shows the door's block, and the corner that matched" {
  tab = open_tab("/")
  enter(tab, "7", "Tanner", "Ridge")
  expect tab.texts(css(".corner")) == ["the street’s end", "Ridge Road"]
  expect tab.texts(css(".corner.matched")) == ["Ridge Road"]
  expect tab.texts(css(".range > span")) == ["1", "to", "20"]
  expect tab.attribute(css(".track i"), "style")?.contains("33%") == true
}

test "a long list can be shown whole, with a pin for each card" {
  tab = open_tab("/")
  enter(tab, "fifteen", "Bark Road", "Merry")
  tab.click("Show 5 more")
  expect tab.is_visible("10 possible places")
  expect tab.texts(css(".place .letter")).join("") == "ABCDEFGHIJ"
  expect tab.texts(css(".pin text")).join("") == "JIHGFEDCBA"
}

test "a landmark's corner is the one in bold, at either end of the block" {
  tab = open_tab("/")
  enter(tab, "22", "the Parade", "the Clock")
  expect tab.texts(css(".corner")) == ["Hill Road", "Bell Street"]
  expect tab.texts(css(".corner.matched")) == ["Hill Road"]

  tab.type("House number", "2")
  expect tab.texts(css(".corner")) == ["the street’s end", "Hill Road"]
  expect tab.texts(css(".corner.matched")) == ["Hill Road"]
}

test "a street or a cross street that leads to no place is struck out too" {
  tab = open_tab("/")

  // Only Aldermoor's Church Street has a 2 by a Gill, a Hill or a Mill.
  enter(tab, "2", "Birch", "Mill")
  expect tab.texts(css(".alikes .meets")) == ["2", "Church Street", "Hill Road"]
  expect tab.count(css(".dead-end")) == 6
}

test "each field lists its readings, and strikes out those that meet nothing" {
  tab = open_tab("/")
  expect tab.texts(css(".alikes .meets")) == [
    "40", "14", "Birch Street", "Perch Street", "Church Street", "Mill Lane", "Mill Road",
    "Hill Road", "Gill Road",
  ]
  expect tab.texts(css(".dead-end")) == ["140 (meets nothing)"]
  expect tab.has_text(css("main"), "from 36 readings")

  tab.type("Near", "")
  expect tab.count(css(".dead-end")) == 0 and tab.count(css(".place")) == 0
}

test "nicknames are shown by the names on the signs, and explained" {
  tab = open_tab("/")
  enter(tab, "22", "the Parade", "clock")
  expect tab.texts(css(".change mark")) == ["Church Street", "Hill Road"]
  expect tab.texts(css(".reasons"))
    == ["Locals call Church Street “the Parade”. Locals call that corner “the Clock”."]
}

test "a part that can't be read says so" {
  tab = open_tab("/")
  enter(tab, "40b", "Wellington", "Mill")
  expect tab.texts(css(".stuck")) == [
    "Try a number from 1 to 999, such as 40 or forty.",
    "No street or nickname here sounds like that.",
  ]
}

test "every screen fits a phone, even with long words typed" {
  tab = open_tab("/")
  tab.resize(360, 740)
  enter(tab, "forty", "Birch{"!".repeat(50)}", "Mill")
  expect tab.count(css(".place")) == 4
  for name in ["Finder", "Practice calls", "Directory"] {
    tab.click(name)
    expect not tab.overflows_horizontally(css("html"))
  }
}

test "clicking and typing at random breaks nothing" {
  set_time_limit(120s)
  tab = open_tab("/")
  tab.click(each("Finder", "Practice calls"))
  enter(tab, "forty-six", "Birch Street", "Hill")
  tab.run_random_steps(60)
}
