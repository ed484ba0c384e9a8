// What a card shows. Folding is in long_lists.tests.
import test_tabs { css, open_tab }
import ./page_helpers { enter }

with test_tabs

test "each departure is highlighted, with what was typed beside it" {
  tab = open_tab("/")
  expect tab.texts(css(".change mark")) == ["Perch", "Gill", "14", "Church", "Hill"]
  expect tab.texts(css(".change del")) == ["Birch", "Mill", "40", "Birch", "Mill"]
  expect tab.texts(css(".reasons")) == ["“-teen” and “-ty” sound alike."]
  expect tab.texts(css("mark.filled-in")) == ["Lane", "Road", "Road", "Road"]

  enter(tab, "7", "tanner road", "ridge road")
  expect tab.count(css(".place")) == 1 and tab.count(css(".place mark")) == 0
}

test "an ending that only looks like a short form gets the full highlight" {
  tab = open_tab("/")
  enter(tab, "7", "Tanner 3rd", "Ridge Rd.")
  expect tab.texts(css(".change del")) == ["3rd"] and tab.count(css("mark.filled-in")) == 1
}

test "a card shows the door's block, and the corner that matched" {
  tab = open_tab("/")
  enter(tab, "7", "Tanner", "Ridge")
  expect tab.texts(css(".corner")) == ["the street’s end", "Ridge Road"]
  expect tab.texts(css(".corner.matched")) == ["Ridge Road"]
  expect tab.texts(css(".range > span")) == ["1", "to", "20"]
  expect tab.attribute(css(".track i"), "style")?.contains("33%") == true
}

test "a landmark's corner is the one in bold, at either end of the block" {
  tab = open_tab("/")
  enter(tab, "22", "the Parade", "the Clock")
  expect tab.texts(css(".corner")) == ["Hill Road", "Bell Street"]
  expect tab.texts(css(".corner.matched")) == ["Hill Road"]

  tab.type("House number", "2")
  expect tab.texts(css(".corner")) == ["the street’s end", "Hill Road"]
  expect tab.texts(css(".corner.matched")) == ["Hill Road"]
}

test "nicknames are shown by the names on the signs, and explained" {
  tab = open_tab("/")
  enter(tab, "22", "the Parade", "clock")
  expect tab.texts(css(".change mark")) == ["Church Street", "Hill Road"]
  expect tab.texts(css(".reasons"))
    == ["Locals call Church Street “the Parade”. Locals call that corner “the Clock”."]
}
