// Helpers that fill in the page, and tell what it shows.
import test_tabs { BrowserTab, css }

pub const no_number = "Doesn’t know the house number"
pub const no_cross = "Doesn’t know the cross street"

// Sets the fields and the switches, whatever they were. A part that's none isn't known.
pub fn enter(tab: BrowserTab, number: Text?, street: Str, cross: Text?) {
  if tab.is_checked(no_cross) != (cross is none) { tab.click(no_cross) }
  if tab.is_checked(no_number) != (number is none) { tab.click(no_number) }
  if number is some(text) { tab.type("House number", text) }
  tab.type("Street", street)
  if cross is some(text) { tab.type("Near", text) }
}

// The letters of the open cards that are in view.
pub fn letters(tab: BrowserTab) -> Text { tab.texts(css(".place .letter")).join("") }

// What's on the map's pins. The first card's is drawn last, on top of the others.
pub fn pinned(tab: BrowserTab) -> Text { tab.texts(css(".pin text")).reversed().join("") }

// What the button under the last card reads, or nothing if there isn't one.
pub fn fold_button(tab: BrowserTab) -> Text { tab.texts(css(".fold")).join(" ") }

// The words of each of those cards' addresses.
pub fn cards(tab: BrowserTab) -> List<Text> {
  List.filled_by(tab.count(css(".place")), at => {
    tab.texts(css(".place:nth-child({at + 1}) .word")).join(" ")
  })
}

pub fn towns_listed(tab: BrowserTab) -> List<Text> { tab.texts(css(".place .town")) }

pub fn named_apart(tab: BrowserTab) -> List<Text> { tab.texts(css(".apart strong")) }

// The question, or whatever else the next step says.
pub fn next_step(tab: BrowserTab) -> Text { tab.texts(css(".say")).join(" ") }
