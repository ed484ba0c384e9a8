// Helpers for page tests.
import test_tabs { BrowserTab, css }
import ../rules/inquiry { Typed }

pub fn enter(tab: BrowserTab, number: Str, street: Str, cross: Str) {
  tab.type("House number", number)
  tab.type("Street", street)
  tab.type("Near", cross)
}

pub const no_number = "Doesn’t know the house number"
pub const no_cross = "Doesn’t know the cross street"

// Sets the fields and the switches, whatever they were.
pub fn enter_call(tab: BrowserTab, typed: Typed) {
  if tab.is_checked(no_cross) != (typed.cross is none) { tab.click(no_cross) }
  if tab.is_checked(no_number) != (typed.number is none) { tab.click(no_number) }
  if typed.number is some(number) { tab.type("House number", number) }
  tab.type("Street", typed.street)
  if typed.cross is some(cross) { tab.type("Near", cross) }
}

// The letters of the open cards that are in view.
pub fn letters(tab: BrowserTab) -> Text { tab.texts(css(".place .letter")).join("") }

// What's on the map's pins. The first card's is drawn last, on top of the others.
pub fn pinned(tab: BrowserTab) -> Text { tab.texts(css(".pin text")).reversed().join("") }

// What the button under the last card reads, or nothing if there isn't one.
pub fn fold_button(tab: BrowserTab) -> Text { tab.texts(css(".fold")).join(" ") }

// The words of each of those cards' addresses.
pub fn cards(tab: BrowserTab) -> List<Text> {
  List.filled_by(tab.count(css(".place")), at => {
    tab.texts(css(".place:nth-child({at + 1}) .word")).join(" ")
  })
}

pub fn towns_listed(tab: BrowserTab) -> List<Text> { tab.texts(css(".place .town")) }

pub fn named_apart(tab: BrowserTab) -> List<Text> { tab.texts(css(".apart strong")) }

// The question, or whatever else the next step says.
pub fn next_step(tab: BrowserTab) -> Text { tab.texts(css(".say")).join(" ") }
