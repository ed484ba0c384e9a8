// Doors as typed that the cross street doesn't fit, in the finder.
import test_tabs { css, open_tab }
import ./page_helpers { cards, enter, named_apart, next_step, towns_listed }

with test_tabs

test "a real address isn't lost because its cross street is a few corners away" {
  tab = open_tab("/")
  enter(tab, "64", "Fell Street", "Ridge Road")
  expect towns_listed(tab) == ["Dunmarsh"] and tab.count(css(".settled")) == 0
  expect next_step(tab) == "“Which town are you in: Dunmarsh or Corrowick?”"
  expect tab.is_visible("One place fits, but 64 Fell Street, Corrowick isn’t ruled out.")
  expect tab.is_visible("1 possible place") and named_apart(tab) == ["64 Fell Street, Corrowick"]
  expect tab.texts(css(".apart p")) == [
    "A real door, as typed, between Church Street and Peach Road. The cross street doesn’t fit it.",
  ]

  tab.click("Dunmarsh")
  expect tab.texts(css(".apart .resolved small")) == ["The caller said Dunmarsh."]
  expect next_step(tab)
    == "“That’s four-six Helm Avenue, in Dunmarsh, near Bridge Road. Is that right?”"
}

test "a caller at the door as typed is asked for the cross street again, which gives it a card" {
  tab = open_tab("/")
  enter(tab, "64", "Fell Street", "Ridge Road")
  tab.click("Corrowick")
  expect tab.count(css(".settled")) == 0 and tab.is_visible("Ask for the cross street again")
  expect next_step(tab) == "64 Fell Street, Corrowick: “Is that near Church Street or Peach Road?”"

  tab.type("Near", "Peach Road")
  expect tab.texts(css(".place .word"))[..3] == ["64", "Fell", "Street"]
  expect towns_listed(tab)[0] == "Corrowick" and named_apart(tab).is_empty()
}

test "a door as typed is named even when there's no card, and only real streets are offered" {
  (street, cross) = each(("the Ropewalk", "Helm Avenue"), ("quay st.", "zzz"))
  tab = open_tab("/")
  enter(tab, "110", street, cross)
  expect towns_listed(tab).is_empty() and named_apart(tab) == ["110 Quay Street, Dunmarsh"]
  expect tab.has_text(css(".apart p"), "between Beach Road and the street’s end.")
  expect next_step(tab) == "110 Quay Street, Dunmarsh: “Is that near Beach Road?”"
}

test "each town's door as typed is named separately, once all three fields are filled" {
  tab = open_tab("/")
  enter(tab, "60", "Birch", "zzz")
  expect named_apart(tab) == ["60 Birch Street, Aldermoor", "60 Birch Street, Dunmarsh"]
  expect tab.texts(css(".say")) == [
    "60 Birch Street, Aldermoor: “Is that near Mill Lane?”",
    "60 Birch Street, Dunmarsh: “Is that near Berry Lane or Helm Avenue?”",
  ]

  tab.type("Near", "")
  expect named_apart(tab).is_empty() and tab.count(css(".pin")) == 0
}

test "clicking an offered cross street puts it in Near, and keeps the answers" {
  tab = open_tab("/")
  enter(tab, "64", "Fell Street", "Ridge Road")
  tab.click("Corrowick")
  expect tab.texts(css(".replies button")) == ["Church Street", "Peach Road"]
  tab.click("Peach Road")
  expect tab.value("Near") == "Peach Road" and tab.texts(css(".noted span")) == ["Town: Corrowick"]
  expect cards(tab) == ["64 Fell Street Peach Road", "54 Fell Street Peach Road"]
  expect towns_listed(tab) == ["Corrowick", "Corrowick"]
}

test "a cross street that's offered for two towns' doors chooses neither" {
  tab = open_tab("/")
  enter(tab, "46", "Church Street", "zzz")
  tab.click(css(`[aria-label$="Corrowick"] button`, text: "Ferry Road"))
  expect towns_listed(tab)[..2] == ["Aldermoor", "Corrowick"] and tab.count(css(".noted")) == 0
}

// README.md gives this as a limit.
test "only the number that was typed names a door apart, so a misheard one can settle elsewhere" {
  tab = open_tab("/")
  enter(tab, "14", "Gill Road", "Well Street")
  expect cards(tab) == ["40 Mill Road Bell Street"] and towns_listed(tab) == ["Dunmarsh"]
  expect named_apart(tab) == ["14 Gill Road, Brackwell"]
  expect next_step(tab) == "“Which town are you in: Dunmarsh or Brackwell?”"

  tab.type("House number", "forty")
  expect cards(tab) == ["40 Mill Road Bell Street"] and towns_listed(tab) == ["Dunmarsh"]
  expect named_apart(tab).is_empty() and tab.count(css(".settled")) == 1
}
