// The page as a whole. Each subject has its own tests, in views/.
import test_tabs { css, open_tab }
import ./views/page_helpers { enter, towns_listed }

with test_tabs

test "the page opens on the forty Birch Street call, with a card for each town's door" {
  tab = open_tab("/")
  expect tab.is_visible("4 possible places")
  expect tab.texts(css(".place .word")).chunks(5).list().map(words => words.join(" ")) == [
    "40 Birch Street Mill Lane",
    "40 Birch Street Mill Road",
    "40 Perch Street Gill Road",
    "14 Church Street Hill Road",
  ]
  expect towns_listed(tab) == ["Aldermoor", "Dunmarsh", "Brackwell", "Aldermoor"]
  expect tab.texts(css(".namesake")) == [
    "Same address in Dunmarsh, listed as B.",
    "Same address in Aldermoor, listed as A.",
    "Same address in Corrowick, though the rest of the call doesn’t fit it.",
  ]
}

test "every screen fits a phone, even with long words typed" {
  tab = open_tab("/")
  tab.resize(360, 740)
  enter(tab, "forty", "Birch{"!".repeat(50)}", "Mill")
  expect tab.count(css(".place")) == 4
  for name in ["Finder", "Practice calls", "Directory"] {
    tab.click(name)
    expect not tab.overflows_horizontally(css("html"))
  }
}

test "clicking and typing at random breaks nothing" {
  set_time_limit(120s)
  tab = open_tab("/")
  tab.click(each("Finder", "Practice calls"))
  enter(tab, "forty-six", "Birch Street", "Hill")
  tab.run_random_steps(60)
}
