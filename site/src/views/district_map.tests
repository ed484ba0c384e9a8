import test_tabs { BrowserTab, css, open_blank_tab, open_tab, wait }
import ../rules/geometry { Point }
import ../rules/helpers { address_in }
import ./page_helpers { enter, fold_button, pinned }

with test_tabs

fn pin_at(point: Point) -> Text { "translate({point.x} {point.y})" }

test "each place has a pin, and so does a namesake that isn't a place" {
  tab = open_tab("/")
  expect tab.texts(css(".pin text")) == ["=", "D", "C", "B", "A"]
  expect tab.attribute(css(".stem.namesake-mark .tip"), "transform")
    == pin_at(address_in(:corrowick, 14, :church).point())
  expect tab.count(css("polyline.street-reading")) == 5
    and tab.count(css("polyline.cross-reading")) == 4
}

test "a pin stands on its block, as far along as its number" {
  tab = open_tab("/")
  enter(tab, "7", "Tanner", "Ridge")

  // Number 7 of 1 to 20 is 6.5 twentieths of the way from (42, 654) to (115, 652).
  expect tab.attribute(css("polyline.block"), "points") == "42,654 115,652"
  expect tab.attribute(css(".tip"), "transform") == "translate(66 653)"
}

// The claims of `pins.lay_out` go by these sizes.
test "the map is drawn 1000 by 800, and a pin's head has a radius of 14" {
  tab = open_tab("/")
  expect tab.attribute(css("svg:has(> .land)"), "viewBox") == "0 0 1000 800"
  expect tab.attribute(css(".land"), "width") == "1000"
    and tab.attribute(css(".land"), "height") == "800"
  expect tab.attribute(css(".pin:last-child circle"), "r") == "14"
}

// The middle of each match, and half of its width, as the browser has drawn them.
fn discs(tab: BrowserTab, selector: Str) -> List<(F64, F64, F64)> {
  tab.bounding_boxes(css(selector)).map(box => {
    (box.x + box.width / 2.0, box.y + box.height / 2.0, box.width / 2.0)
  })
}

test "no pin's head covers another, and each letter fits its head, even with 54 cards" {
  set_time_limit(120s)
  tab = open_tab("/")
  if each(false, true) { tab.resize(360, 800) }
  (number, street, cross, count) = each(
    ("nineteen", "Beach", some(Text("Bell")), 6),
    ("15", "Hell", none, 41),
    ("15", "Pelch", none, 54),
  )
  enter(tab, number, street, cross)
  if fold_button(tab) != "" { tab.click(css(".fold")) }

  // This leaves some of the pins open, and some ruled out.
  tab.click("Ask about the town")
  tab.click("Dunmarsh")
  wait(1s)
  (heads, letters) = (discs(tab, ".pin circle"), discs(tab, ".pin text"))
  expect heads.size == count and tab.count(css(".pin.ruled-out")) > 0
  for at, (x, y, radius) in heads {
    expect letters[at].2 < radius
    expect heads[..at].all(other => (other.0 - x).hypot(other.1 - y) > other.2 + radius)
  }
}

fn open_window(width: Int, has_touch: Bool) -> BrowserTab {
  tab = open_blank_tab()
  if has_touch { tab.add_touch_screen() }
  tab.resize(width, 800)
  tab.visit("/")
  tab
}

test "on a phone, the zoom buttons don't hide a pin in the south of Dunmarsh, and still zoom" {
  set_time_limit(120s)
  tab = open_window(each(390, 360), true)
  for (number, street, cross) in [
    ("80", "Bridge Road", "Quay Street"), ("90", "Beach Road", "Quay"),
  ] {
    enter(tab, number, street, cross)
    wait(1s)
    letter = tab.bounding_box(css(".pin text", text: "A"))
    expect tab.bounding_boxes(css(".map button")).all(button => not button.overlaps(letter))
  }

  whole = tab.bounding_box(css(".land")).width
  tab.tap("Zoom in")
  wait(1s)
  expect (tab.bounding_box(css(".land")).width - 2.0 * whole).abs() < 1.0
  tab.tap("Show all")
  wait(1s)
  expect (tab.bounding_box(css(".land")).width - whole).abs() < 1.0
}

// A pin's head can be put anywhere on the map, so all of the map has to be clear.
test "with the whole map showing, nothing is on top of the pins, at any width" {
  set_time_limit(120s)
  tab = open_window(360, each(true, false))
  if each(false, true) { tab.click("Practice calls") }
  enter(tab, "15", "Hell", none)
  expect tab.count(css(".pin")) > 0 and tab.count(css(".pin ~ :not(.pin)")) == 0

  for width in [360, 390, 600, 768, 991, 992, 1366, 2560] {
    tab.resize(width, 800)
    wait(1s)
    (map, frame) = (tab.bounding_box(css(".land")), tab.bounding_box(css(".map")))
    expect 0.0 <= frame.x <= map.x and map.x + map.width <= frame.x + frame.width <= F64(width)
    expect frame.y <= map.y and map.y + map.height <= frame.y + frame.height

    // These are all the elements that neither hold the map nor are drawn in it.
    others = tab.bounding_boxes(css("body :not(:has(.land), :has(> .land) *)"))
    expect others.size > 50
    expect (width, others.count(other => other.overlaps(map))) == (width, 0)
  }
}

test "pointing at a card lights its pin" {
  tab = open_tab("/")
  tab.hover(css(".place .town", text: "Dunmarsh"))
  expect tab.texts(css(".pin.lit text")) == ["B"]
  tab.hover(css("h1"))
  expect tab.count(css(".pin.lit")) == 0
}

test "only the blocks that are still possible are colored" {
  tab = open_tab("/")
  expect tab.count(css("polyline.block")) == 4
  tab.click("Aldermoor")
  expect tab.count(css("polyline.block")) == 2
}

test "zooming in shows the blocks' numbers" {
  tab = open_tab("/")
  expect tab.count(css("text.numbers")) == 0
  tab.click("Zoom in")
  expect tab.texts(css("text.numbers"))[..3] == ["17–34", "35–56", "57–74"]
}

test "a door that's named apart has a pin with no letter, which fades when it's ruled out" {
  tab = open_tab("/")
  enter(tab, "64", "Fell Street", "Ridge Road")
  expect tab.texts(css(".pin text")) == ["?", "A"]
  expect tab.attribute(css(".stem.as-typed .tip"), "transform")
    == pin_at(address_in(:corrowick, 64, :fell).point())
  tab.click("Dunmarsh")
  expect tab.texts(css(".pin.ruled-out text")) == ["?"]
}

test "a corner's pin is on the corner, and no block is colored" {
  tab = open_tab("/")
  enter(tab, none, "Tanner", "Ridge")
  expect tab.attribute(css(".tip"), "transform") == "translate(115 652)"
  expect tab.count(css("polyline.block")) == 0
}

// How many stems and red blocks there are.
fn stems_and_blocks(tab: BrowserTab) -> (Int, Int) {
  (tab.count(css(".stem")), tab.count(css("polyline.block")))
}

test "a folded card has no pin and no red block, and opening the list moves no pin" {
  tab = open_tab("/")
  enter(tab, "15", "Park Road", none)
  expect pinned(tab) == "ABCDE" and stems_and_blocks(tab) == (5, 5)
  fifth = css(".pin:nth-last-child(5)")
  room = tab.attribute(fifth, "transform")

  tab.click("Show 10 more")
  expect pinned(tab) == "ABCDEFGHIJKLMNO" and stems_and_blocks(tab) == (15, 15)
  expect room is not none and tab.attribute(fifth, "transform") == room

  tab.click("Show fewer")
  expect pinned(tab) == "ABCDE" and stems_and_blocks(tab) == (5, 5)

  // A card that's been set aside has its pin, even if it was folded.
  tab.click("Ask about the town")
  tab.click("Corrowick")
  expect tab.texts(css(".pin:not(.ruled-out) text")) == ["O", "N", "M", "L", "H"]
  expect pinned(tab) == "ABCDEFGHIJKLMNO" and stems_and_blocks(tab) == (15, 5)

  tab.click("Take back the town")
  expect pinned(tab) == "ABCDE" and stems_and_blocks(tab) == (5, 5)
}

test "set-aside cards, doors named apart and namesakes keep their pins while cards are folded" {
  tab = open_tab("/")
  enter(tab, "13", "Fell", "Birch")
  expect pinned(tab) == "ABCDE?===" and fold_button(tab) == "Show 4 more"

  enter(tab, "15", "Perch Street", none)
  tab.click("Ask about the town")
  tab.click("Aldermoor")
  expect tab.texts(css(".pin:not(.ruled-out) text")).reversed() == tab.texts(css(".place .letter"))
  expect tab.texts(css(".pin.ruled-out text")).reversed() == tab.texts(css(".ruled-out .letter"))
  expect fold_button(tab) == "Show 5 more" and tab.count(css(".pin.ruled-out")) == 18
}

test "the key explains just the marks that this kind of call can have" {
  tab = open_tab("/")
  key = css("figcaption span")
  enter(tab, "40", "Birch", "Mill")
  expect tab.texts(key) == [
    "Possible street",
    "Possible cross street",
    "The door’s block",
    "Same address elsewhere",
    "As typed, but not near",
  ]

  enter(tab, "40", "Birch", none)
  expect tab.texts(key) == ["Possible street", "The door’s block", "Same address elsewhere"]
  enter(tab, none, "Birch", "Mill")
  expect tab.texts(key) == ["Possible street", "Possible cross street", "Same corner elsewhere"]
  tab.click("Clear")
  expect tab.count(css("figcaption")) == 0
}
