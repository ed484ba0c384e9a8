// Folding a long list, in the finder.
import test_tabs { BrowserTab, css, open_tab, wait }
import ./page_helpers { cards, enter, fold_button, letters, no_cross, pinned }

with test_tabs

fn expect_park_road_short(tab: BrowserTab) {
  expect tab.is_visible("15 possible places")
  expect letters(tab) == "ABCDE" and fold_button(tab) == "Show 10 more"
  expect cards(tab)
    == ["15 Park Road", "50 Park Road", "19 Park Road", "15 Lark Road", "16 Park Road"]
}

test "a long list starts with five cards, and one click shows the rest or folds them again" {
  tab = open_tab("/")
  enter(tab, "15", "Park Road", none)
  expect_park_road_short(tab)

  tab.click("Show 10 more")
  expect letters(tab) == "ABCDEFGHIJKLMNO" and cards(tab).last() == "51 Clark Road"
  expect tab.is_visible("15 possible places")

  tab.click("Show fewer")
  expect_park_road_short(tab)
}

test "a long list can be shown whole, with a pin for each card" {
  tab = open_tab("/")
  enter(tab, "fifteen", "Bark Road", "Merry")
  tab.click("Show 5 more")
  expect tab.is_visible("10 possible places")
  expect tab.texts(css(".place .letter")).join("") == "ABCDEFGHIJ"
  expect tab.texts(css(".pin text")).join("") == "JIHGFEDCBA"
}

test "folded cards are asked about, move up into view, and fold again on a take-back" {
  tab = open_tab("/")
  enter(tab, "15", "Park Road", none)
  tab.click("Ask about the town")
  expect tab.texts(css(".replies button"))
    == ["Aldermoor", "Brackwell", "Corrowick", "None of these", "Can’t say"]
  expect not tab.texts(css(".place .town")).has("Corrowick")

  tab.click("Corrowick")
  expect letters(tab) == "HLMNO" and fold_button(tab) == ""
  expect tab.texts(css(".ruled-out .letter")).join("") == "ABCDEFGIJK"

  tab.click("Take back the town")
  expect_park_road_short(tab)
}

test "an opened list stays open through an answer, and a new number starts it short" {
  tab = open_tab("/")
  enter(tab, "15", "Park Road", none)
  tab.click("Show 10 more")
  tab.click("Ask about the town")
  tab.click("Can’t say")
  expect letters(tab) == "ABCDEFGHIJKLMNO" and fold_button(tab) == "Show fewer"

  tab.type("House number", "50")
  expect tab.is_visible("9 possible places")
  expect letters(tab) == "ABCDE" and fold_button(tab) == "Show 4 more"
}

test "it stays open through a spell with nothing to fold, and a look at another screen" {
  tab = open_tab("/")
  enter(tab, "15", "Park Road", none)
  tab.click("Show 10 more")
  tab.click("Ask about the town")
  tab.click("Corrowick")
  expect letters(tab) == "HLMNO" and fold_button(tab) == ""

  tab.click("Directory")
  tab.click("Finder")
  tab.click("Take back the town")
  expect letters(tab) == "ABCDEFGHIJKLMNO" and fold_button(tab) == "Show fewer"
}

test "a sixth card is folded, and five have no button" {
  tab = open_tab("/")
  enter(tab, "thirty", "Bark Road", none)
  expect letters(tab) == "ABCDE"
  tab.click("Show 1 more")
  expect letters(tab) == "ABCDEF" and cards(tab).last() == "13 Clark Road"

  enter(tab, "13", "Cable Way", none)
  expect letters(tab) == "ABCDE" and fold_button(tab) == ""
}

test "a short list runs on until no address in view has a folded card in another town" {
  (number, street, in_view, button) = each(
    ("15", "Fell", "ABCDEF", "Show 18 more"),
    ("15", "Perch Street", "ABCDEF", "Show 22 more"),
    ("60", "Church", "ABCDEFG", "Show 7 more"),
    ("56", "Bell Street", "ABCDEFGH", "Show 4 more"),
    ("40", "Pine Lane", "ABCDEF", ""),
  )
  tab = open_tab("/")
  enter(tab, number, street, none)
  expect letters(tab) == in_view and fold_button(tab) == button
  expect pinned(tab).replace("=", "") == in_view
}

test "a pair that's wholly beyond the fold stays there, and a set-aside card brings none up" {
  tab = open_tab("/")
  enter(tab, "forty", "Birch Street", none)
  expect letters(tab) == "ABCDE"
  tab.click("Show 2 more")
  expect cards(tab)[5..] == ["14 Church Street", "14 Church Street"]

  // The folded card is 50 Birch Street, which is set aside in Dunmarsh.
  enter(tab, "60", "Church", none)
  tab.click("Ask about the town")
  tab.click("Aldermoor")
  expect letters(tab) == "ACEHJ" and fold_button(tab) == "Show 1 more"
}

test "the button works from the keyboard, and keeps the focus" {
  key = each("enter", "space")
  tab = open_tab("/")
  enter(tab, "15", "Park Road", none)
  expect tab.attribute("Show 10 more", "aria-expanded") == "false"
  tab.press_in("Show 10 more", key)
  expect tab.is_focused("Show fewer") and tab.count(css(".place")) == 15
  expect tab.attribute("Show fewer", "aria-expanded") == "true"

  tab.press(key)
  expect tab.is_focused("Show 10 more") and tab.count(css(".place")) == 5
}

test "on a phone, opening the list stays at the new cards, and folding it follows the button" {
  set_time_limit(120s)
  tab = open_tab("/")
  enter(tab, "15", "Perch Street", none)
  tab.resize(390, 800)
  tab.click("Ask about the town")
  tab.click("Aldermoor")
  tab.click("Show 5 more")
  wait(1s)
  expect 0.0 <= tab.bounding_box(css(".place:nth-child(6)")).y < 800.0

  tab.click("Show fewer")
  wait(1s)
  button = tab.bounding_box("Show 5 more")
  expect tab.is_focused("Show 5 more") and 0.0 <= button.y <= 800.0 - button.height
}

test "a field, a switch, Clear and an example each start the list short again" {
  set_time_limit(120s)
  tab = open_tab("/")
  enter(tab, "fifteen", "Bark Road", "Merry")
  tab.click("Show 5 more")
  match each("Street", "Near", "switch", "Clear", "example") {
    "Street" => tab.type("Street", "Bark Rd")
    "Near" => tab.type("Near", "merry")
    "switch" => tab.click(no_cross)
    "Clear" => {
      tab.click("Clear")
      enter(tab, "fifteen", "Bark Road", "Merry")
    }
    else => {
      // Trying the same example again changes no field.
      tab.click("forty Birch Street, no cross street")
      tab.click("Show 2 more")
      tab.click("forty Birch Street, no cross street")
    }
  }

  expect letters(tab) == "ABCDE" and tab.attribute(css(".fold"), "aria-expanded") == "false"
}

test "an offered cross street changes Near, so it starts the list short too" {
  tab = open_tab("/")
  enter(tab, "13", "Bell", "Park")
  tab.click("Show 1 more")
  tab.click("Ask about the town")
  tab.click("Dunmarsh")
  tab.click("Vine Lane")
  tab.click("Take back the town")
  expect letters(tab) == "ABCDE" and fold_button(tab) == "Show 2 more"
}

test "each question, its replies and what they lead to are the same, short or open" {
  set_time_limit(120s)
  (topic, reply) = (each("town", "street", "number", "landmark"), each(0, 1))
  (short, whole) = (open_tab("/"), open_tab("/"))
  for tab in [short, whole] { enter(tab, "15", "Park Road", none) }
  whole.click("Show 10 more")
  for tab in [short, whole] { tab.click("Ask about the {topic}") }
  expect all_but_cards(short) == all_but_cards(whole)

  // These are the last answer on offer, and "None of these".
  replies = short.texts(css(".replies button"))
  for tab in [short, whole] { tab.click(replies[replies.size - 3 + reply]) }
  expect all_but_cards(short) == all_but_cards(whole)
  expect letters(short) == letters(whole).first_bytes(5)
}

fn all_but_cards(tab: BrowserTab) -> List<Text> {
  tab.texts(css(`[aria-label="Next step"], h2, .noted, .ruled-out li, .apart`))
}
