// The page as a whole. Each subject has its own tests, in views/.
import test_tabs { css, open_tab }
import ./views/page_helpers { cards, enter, letters, next_step, pinned, towns_listed }

with test_tabs

test "the page opens on the forty Birch Street call, with a card for each town's door" {
  tab = open_tab("/")
  expect tab.is_visible("4 possible places")
  expect tab.texts(css(".place .word")).chunks(5).list().map(words => words.join(" ")) == [
    "40 Birch Street Mill Lane",
    "40 Birch Street Mill Road",
    "40 Perch Street Gill Road",
    "14 Church Street Hill Road",
  ]
  expect towns_listed(tab) == ["Aldermoor", "Dunmarsh", "Brackwell", "Aldermoor"]
  expect tab.texts(css(".namesake")) == [
    "Same address in Dunmarsh, listed as B.",
    "Same address in Aldermoor, listed as A.",
    "Same address in Corrowick, though the rest of the call doesn’t fit it.",
  ]
}

test "the call that README.md works through goes as it's shown there" {
  tab = open_tab("/")
  tab.click("Clear")
  enter(tab, "forty", "Birch Street", "Mill")
  expect letters(tab) == "ABCD" and pinned(tab) == "ABCD="
  expect cards(tab) == [
    "40 Birch Street Mill Lane",
    "40 Birch Street Mill Road",
    "40 Perch Street Gill Road",
    "14 Church Street Hill Road",
  ]
  expect towns_listed(tab) == ["Aldermoor", "Dunmarsh", "Brackwell", "Aldermoor"]
  expect next_step(tab) == "“Which town are you in: Aldermoor, Dunmarsh, Brackwell or Corrowick?”"

  tab.click("Aldermoor")
  expect letters(tab) == "AD"
  expect next_step(tab)
    == "“Is that Birch Street, as in the silver tree, or Church Street, as in Sunday service?”"

  tab.click("Church Street")
  expect next_step(tab)
    == "“That’s one-four Church Street, in Aldermoor, near Hill Road. Is that right?”"
}

test "every screen fits a phone, even with long words typed" {
  tab = open_tab("/")
  tab.resize(360, 740)
  enter(tab, "forty", "Birch{"!".repeat(50)}", "Mill")
  expect tab.count(css(".place")) == 4
  for name in ["Finder", "Practice calls", "Directory"] {
    tab.click(name)
    expect not tab.overflows_horizontally(css("html"))
  }
}

test "clicking and typing at random breaks nothing" {
  set_time_limit(120s)
  tab = open_tab("/")
  tab.click(each("Finder", "Practice calls"))
  enter(tab, "forty-six", "Birch Street", "Hill")
  tab.run_random_steps(60)
}
