// The three fields, with their readings and their switches.
import test_tabs { css, open_tab }
import ./page_helpers { cards, enter, no_cross, no_number }

with test_tabs

test "each field lists its readings, and strikes out those that meet nothing" {
  tab = open_tab("/")
  expect tab.texts(css(".alikes .meets")) == [
    "40", "14", "Birch Street", "Perch Street", "Church Street", "Mill Lane", "Mill Road",
    "Hill Road", "Gill Road",
  ]
  expect tab.texts(css(".dead-end")) == ["140 (meets nothing)"]
  expect tab.has_text(css("main"), "from 36 readings")

  tab.type("Near", "")
  expect tab.count(css(".dead-end")) == 0 and tab.count(css(".place")) == 0
}

test "a street or a cross street that leads to no place is struck out too" {
  tab = open_tab("/")

  // Only Aldermoor's Church Street has a 2 by a Gill, a Hill or a Mill.
  enter(tab, "2", "Birch", "Mill")
  expect tab.texts(css(".alikes .meets")) == ["2", "Church Street", "Hill Road"]
  expect tab.count(css(".dead-end")) == 6
}

test "a part that can't be read says so" {
  tab = open_tab("/")
  enter(tab, "40b", "Wellington", "Mill")
  expect tab.texts(css(".stuck")) == [
    "Try a number from 1 to 999, such as 40 or forty.",
    "No street or nickname here sounds like that.",
  ]
}

test "switching clears the answers, and a Near that's merely blank still waits" {
  tab = open_tab("/")
  tab.click("Dunmarsh")
  tab.click(no_cross)
  expect tab.is_visible("7 possible places") and tab.count(css(".noted")) == 0

  tab.click("Dunmarsh")
  tab.click(no_cross)
  expect tab.value("Near") == "" and not tab.is_disabled("Near")
  expect tab.is_visible("Listening") and cards(tab).is_empty() and tab.count(css(".noted")) == 0
}

test "turning one switch on turns the other off, and Clear turns both off" {
  tab = open_tab("/")
  (first, second) = each((no_number, no_cross), (no_cross, no_number))
  tab.click(first)
  tab.click(second)
  expect tab.is_checked(second) and not tab.is_checked(first) and tab.is_visible("Listening")
  expect ["House number", "Street", "Near"].map(field => tab.value(field))
    == ["", "Birch Street", ""]
  expect tab.is_disabled("House number") == (second == no_number)
  expect tab.is_disabled("Near") == (second == no_cross)

  tab.click("Clear")
  expect not tab.is_checked(second)
    and not tab.is_disabled("Near")
    and tab.is_focused("House number")
}

test "Tab goes from field to field, so a space that's typed next can't flip a switch" {
  tab = open_tab("/")
  tab.press_in("House number", "tab")
  expect tab.is_focused("Street")
  tab.press("tab")
  expect tab.is_focused("Near")
}

test "Enter moves on to the next field" {
  tab = open_tab("/")
  tab.press_in("House number", "enter")
  expect tab.is_focused("Street")
  tab.press("enter")
  tab.press("enter")
  expect tab.is_focused("Near")
}
