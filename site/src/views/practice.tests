import test_tabs { BrowserTab, css, open_tab }
import ../rules/helpers { address_in, corner_in }
import ../rules/practice_calls
import ./page_helpers {
  enter, fold_button, letters, named_apart, next_step, no_cross, no_number, pinned, towns_listed,
}

with test_tabs

// Comes to the practice screen with a saved record, whose next call is the one with this number.
// The record is written out as text, so that these tests notice if its form changes.
fn take_call(number: Int, confirmed: Int = 0, streak: Int = 0) -> BrowserTab {
  tab = open_tab("/")
  record = "\{\"calls\": {number - 1}, \"confirmed\": {confirmed}, \"streak\": {streak}}"
  tab.store(:local, "record", record)
  tab.reload()
  tab.click("Practice calls")
  tab
}

fn type_as_said(tab: BrowserTab, call_number: Int) {
  line = practice_calls.numbered(call_number).line
  enter(tab, line.number, line.street, line.cross)
}

// The first caller is a visitor at 64 Birch Street, Aldermoor.
fn take_first_call() -> BrowserTab {
  tab = open_tab("/")
  tab.click("Practice calls")
  expect tab.texts(css(".caller b")) == ["forty-six", "Birch Street", "Hill"]
  enter(tab, "forty-six", "Birch Street", "Hill")
  tab
}

fn score(tab: BrowserTab) -> List<Text> { tab.texts(css(".line dd")) }

fn ask(tab: BrowserTab, topic: Str) {
  tab.click("Ask about the {topic}")
  tab.click("Ask this")
}

test "asking until one place is left earns full credit, which is saved" {
  tab = take_first_call()
  ask(tab, "town")
  ask(tab, "number")
  expect tab.texts(css(".answered")) == ["“I don’t know, I’m only visiting.”", "“six-four.”"]
  expect towns_listed(tab) == ["Aldermoor"] and tab.count(css(".settled")) == 0

  // Dunmarsh has a 64 Birch Street too.
  expect not tab.is_visible("None of these")
  expect next_step(tab) == "“Which are you nearest to: the Maltings or the Pump?”"
  tab.click("Ask this")
  tab.click("Send to 64 Birch Street, Aldermoor")
  expect tab.is_visible("Right door") and score(tab) == ["1 of 1", "1"]
  expect tab.texts(css(".truth")) == ["64 Birch Street near Mill Lane, Aldermoor"]
  expect tab.count(css(".drive")) == 1 and tab.is_disabled("Street")

  tab.reload()
  tab.click("Practice calls")
  expect score(tab) == ["1 of 1", "1"] and tab.is_visible("Call 2 · a bad line")
}

test "sending to an address that's in two towns has to be confirmed" {
  tab = take_first_call()
  tab.click("Send to 46 Birch Street, Dunmarsh")
  expect tab.is_visible("46 Birch Street is in Aldermoor too")
  tab.click("Keep asking")
  expect score(tab) == ["0 of 0", "0"] and tab.count(css(".drive")) == 0

  tab.click("Send to 46 Birch Street, Dunmarsh")
  tab.click("Send to Dunmarsh anyway")
  expect tab.is_visible("Wrong town") and score(tab) == ["0 of 1", "0"]

  // At 90 units a minute, it's 142 + 97 + 66 + 51 there. The caller is 100 + 66 + 228 + 28 beyond
  // the station, the other way.
  expect tab.texts(css(".account")) == [
    "The crew took 4 minutes to reach 46 Birch Street, Dunmarsh, and needed another 9 minutes to find the caller.",
  ]
  (sent, caller) =
    (address_in(:dunmarsh, 46, :birch).point(), address_in(:aldermoor, 64, :birch).point())
  there = tab.attribute(css(".drive:not(.detour)"), "points") else ""
  back = tab.attribute(css(".detour"), "points") else ""
  expect there.starts_with("430,398 ") and there.ends_with(" {sent.x},{sent.y}")
  expect back.starts_with("{sent.x},{sent.y} ") and back.ends_with(" {caller.x},{caller.y}")
  expect tab.attribute(css(".missed"), "transform") == "translate({sent.x} {sent.y})"
  expect tab.attribute(css(".found"), "transform") == "translate({caller.x} {caller.y})"
}

test "the warning stays when the caller can't name the town, and Escape sends nobody" {
  tab = take_first_call()
  ask(tab, "town")
  ask(tab, "number")

  // Dunmarsh's 64 Birch Street has no card, since it's a block from Mill Road.
  tab.click("Send to 64 Birch Street, Aldermoor")
  expect tab.is_visible("64 Birch Street is in Dunmarsh too")
  tab.press("escape")
  expect not tab.is_visible("Keep asking")
  expect score(tab) == ["0 of 0", "0"] and tab.count(css(".drive")) == 0
}

test "a door that's named apart can't be sent to, and is asked about like any other" {
  tab = take_first_call()
  enter(tab, "64", "Fell Street", "Ridge Road")
  expect named_apart(tab) == ["64 Fell Street, Corrowick"] and tab.count(css(".settled")) == 0
  expect tab.is_visible("Send to 46 Helm Avenue, Dunmarsh")
  expect not tab.is_visible("Send to 64 Fell Street, Corrowick")

  ask(tab, "number")
  expect next_step(tab) == "64 Fell Street, Corrowick: “Is that near Church Street or Peach Road?”"
  expect tab.count(css(`[aria-label="Next step"] button`)) == 0
}

test "swapping the streets keeps the caller's answers" {
  tab = take_first_call()
  ask(tab, "number")
  enter(tab, "7", "Ridge", "Tanner")
  tab.click("Swap the streets")
  expect tab.value("Street") == "Tanner" and tab.is_visible("No place is left")
}

test "a guess isn't counted, whether it's right or next door" {
  (number, title) = each((64, "Right door, by luck"), (46, "Wrong door"))
  tab = take_first_call()
  tab.click("Send to {number} Birch Street, Aldermoor")
  tab.click("Send to Aldermoor anyway")
  expect tab.is_visible(title) and score(tab) == ["0 of 1", "0"]
}

test "a guess isn't counted when it's typed into the fields either" {
  tab = take_call(96)
  expect tab.texts(css(".caller b")) == ["seven", "Church Street", "Helm"]
  enter(tab, "seven", "Church Street", "Helm")
  expect towns_listed(tab) == ["Corrowick", "Aldermoor"]

  // Copying the second card makes the first one go away, though nothing has been asked.
  enter(tab, "7", "Birch Street", "Elm Avenue")
  expect tab.count(css(".settled")) == 1
  tab.click("Send to 7 Birch Street, Aldermoor")
  expect score(tab) == ["0 of 96", "0"] and tab.is_visible("Right door, by luck")
}

test "a correction or a look at another screen keeps the answers, and the next call doesn't" {
  tab = take_first_call()
  ask(tab, "street")
  tab.type("Near", "Mill")
  tab.click("Finder")
  expect tab.value("House number") == "forty" and tab.count(css(".ruled-out li")) == 0
  tab.click("Practice calls")
  expect tab.texts(css(".ruled-out s")) == ["46 Perch Street, Brackwell"]

  tab.click("Send to 46 Birch Street, Aldermoor")
  tab.click("Send to Aldermoor anyway")
  tab.click("Take the next call")
  expect tab.value("Street") == "" and tab.is_focused("House number")
  expect tab.count(css(".answered")) == 0 and tab.count(css(".drive")) == 0
}

test "a reload brings back the unfinished call, without what was typed and asked" {
  tab = take_first_call()
  tab.click("Ask this")
  expect tab.count(css(".answered")) == 1

  tab.reload()
  tab.click("Practice calls")
  expect tab.is_visible("Call 1 · a bad line") and tab.value("Street") == ""
  expect tab.count(css(".answered")) == 0 and score(tab) == ["0 of 0", "0"]
}

const not_counted =
  "This send wasn’t counted. Each call counts once, the first time that it’s sent."

test "a call that's open in two tabs counts once, by its first send" {
  (first, second) = (take_first_call(), take_first_call())
  first.click("Send to 46 Perch Street, Brackwell")
  ask(second, "number")
  ask(second, "landmark")
  second.click("Send to 64 Birch Street, Aldermoor")
  expect score(first) == ["0 of 1", "0"] and score(second) == ["0 of 1", "0"]
  expect second.is_visible("Right door") and second.is_visible(not_counted)
  expect first.is_visible("Wrong town") and not first.is_visible(not_counted)

  for tab in [first, second] {
    tab.click("Take the next call")
    expect tab.is_visible("Call 2 · a bad line")
  }
}

test "however two tabs take turns, each call is counted once and none is skipped" {
  set_time_limit(120s)
  turns = [0, each(0, 1), each(0, 1), each(0, 1), each(0, 1)]
  tabs = [open_tab("/"), open_tab("/")]
  for tab in tabs { tab.click("Practice calls") }

  // In its turn, a tab sends its call, or takes the next if it already has.
  var on_the_line = [1, 1], sent = Set<Int>()
  for at in turns {
    tab = tabs[at]
    if tab.is_visible("Take the next call") {
      tab.click("Take the next call")
      on_the_line[at] = sent.size + 1
    } else {
      enter(tab, "7", "Tanner", "Ridge")
      tab.click("Send to 7 Tanner Road, Corrowick")
      expect tab.is_visible(not_counted) == sent.has(on_the_line[at])
      sent.add(on_the_line[at])
    }

    expect tab.is_visible("Call {on_the_line[at]} · a bad line")
    expect tabs.all(other => score(other) == ["0 of {sent.size}", "0"])
  }
}

test "a tab that comes to practice later starts on the first call that hasn't been counted" {
  (first, waiting, busy) = (take_first_call(), open_tab("/"), take_first_call())
  busy.click("Finder")
  first.click("Send to 46 Perch Street, Brackwell")
  for tab in [waiting, busy] { tab.click("Practice calls") }

  expect waiting.is_visible("Call 2 · a bad line") and busy.is_visible("Call 1 · a bad line")
}

test "practice goes on when the record is damaged or can't be saved" {
  tab = open_tab("/")
  tab.store(:local, "record", `{"calls": -5, "confirmed": 9}`)
  tab.reload()
  tab.set_storage_full(true)
  tab.click("Practice calls")
  enter(tab, "forty-six", "Birch Street", "Hill")
  tab.click("Send to 46 Perch Street, Brackwell")
  tab.click("Take the next call")
  expect tab.is_visible("Call 2 · a bad line")

  enter(tab, "7", "Tanner", "Ridge")
  tab.click("Send to 7 Tanner Road, Corrowick")
  tab.click("Take the next call")
  expect tab.is_visible("Call 3 · a bad line") and score(tab) == ["0 of 2", "0"]
}

test "listening, even twice, doesn't disturb the call" {
  tab = take_first_call()
  tab.click("Listen")
  tab.click("Listen")
  tab.click("Send to 46 Perch Street, Brackwell")
  tab.click("Take the next call")
  expect tab.is_visible("Call 2 · a bad line")
}

test "a miss ends the streak, and keeps the total" {
  tab = take_call(6, confirmed: 4, streak: 2)
  expect score(tab) == ["4 of 5", "2"]
  enter(tab, "7", "Tanner", "Ridge")
  tab.click("Send to 7 Tanner Road, Corrowick")
  expect score(tab) == ["4 of 6", "0"]
}

test "a call with a part missing earns credit, once the switch is set and it's been settled" {
  set_time_limit(120s)
  (number, title, truth) = each(
    (2, "Right door", "37 Vine Lane between Bell Street and Ferry Road, Aldermoor"),
    (5, "Right corner", "Corner of Lark Road and Manor Road, Brackwell"),
    (11, "Right corner", "Corner of Ferry Road and Church Street, Aldermoor"),
  )
  call = practice_calls.numbered(number)
  tab = take_call(number)
  expect tab.texts(css(".caller b")).last() == call.apology()
  expect not tab.is_checked(no_number) and not tab.is_checked(no_cross)
  type_as_said(tab, number)
  while tab.is_visible("Ask this") { tab.click("Ask this") }

  tab.click("Send to {call.spot.full_phrase()}")
  expect tab.is_visible(title) and score(tab) == ["1 of {number}", "1"]
  expect tab.texts(css(".truth")) == [truth]
  expect tab.has_text(css(".leads"), "near") == (number != 2)
  point = call.spot.point()
  expect tab.attribute(css(".drive"), "points")?.ends_with(" {point.x},{point.y}") == true

  tab.click("Take the next call")
  expect not tab.is_checked(no_number) and not tab.is_checked(no_cross)
  expect tab.is_focused("House number")
}

test "a corner's caller can't say a number, and a door on their street earns nothing" {
  tab = take_call(5)
  enter(tab, "65", "Lark Road", "Manor")
  ask(tab, "number")
  expect tab.texts(css(".answered")) == ["“I can’t see a number, we’re on a corner.”"]
  tab.click("Send to 65 Lark Road, Brackwell")
  expect tab.is_visible("Wrong door") and score(tab) == ["0 of 5", "0"]
  corner = corner_in(:brackwell, :lark, :manor).point()
  expect tab.attribute(css(".found"), "transform") == "translate({corner.x} {corner.y})"
  expect tab.count(css(".detour")) == 1
}

test "a corner earns nothing from a caller at a door, and setting the switch keeps the answers" {
  tab = take_first_call()
  ask(tab, "number")
  tab.click(no_number)
  expect tab.count(css(".answered")) == 1 and tab.count(css(".ruled-out li")) == 0
  tab.click("Send to the corner of Birch Street and Mill Lane, Aldermoor")
  expect tab.is_visible("Wrong corner") and score(tab) == ["0 of 1", "0"]
}

test "sending to a corner that's in two towns has to be confirmed" {
  tab = take_call(11)
  type_as_said(tab, 11)
  tab.click("Send to the corner of Ferry Road and Church Street, Aldermoor")
  expect tab.is_visible("Corner of Ferry Road and Church Street is in Corrowick too")
  tab.click("Send to Aldermoor anyway")
  expect tab.is_visible("Right corner, by luck") and score(tab) == ["0 of 11", "0"]
}

test "a corner's caller can be asked for a street twice" {
  tab = take_call(101)
  type_as_said(tab, 101)
  ask(tab, "street")
  ask(tab, "street")
  expect tab.texts(css(".answered"))
    == ["“Birch Street, as in the silver tree.”", "“Mill Lane, as in grinding flour.”"]
  expect tab.count(css(".settled")) == 1
}

test "a long list starts short, each card in view has Send, and one that was folded earns credit" {
  set_time_limit(120s)
  is_opened = each(false, true)
  tab = take_call(7)
  enter(tab, "fifty-three", "Lark Road", none)
  expect letters(tab) == "ABCDE" and fold_button(tab) == "Show 4 more"
  expect tab.texts(css(".place button")) == List.filled(5, Text("Send")) and pinned(tab) == "ABCDE"
  expect not tab.is_visible("Send to 63 Clark Road, Corrowick")
  if is_opened {
    tab.click("Show 4 more")
    expect letters(tab) == "ABCDEFGHI" and tab.count(css(".place button")) == 9
    expect pinned(tab) == "ABCDEFGHI"
  }

  ask(tab, "street")
  expect letters(tab) == "CHI" and fold_button(tab) == "" and tab.count(css(".place button")) == 3
  ask(tab, "number")
  expect letters(tab) == "I"
  tab.click("Send to 63 Clark Road, Corrowick")
  expect tab.is_visible("Right door") and score(tab) == ["1 of 7", "1"]
}

test "an opened list stays open through an answer, until a field changes or the next call comes" {
  set_time_limit(120s)
  tab = take_call(1)
  enter(tab, "fifty-three", "Lark Road", none)
  tab.click("Show 4 more")

  // This caller can't name the town, so no card is set aside. The finder's list is its own.
  ask(tab, "town")
  tab.click("Finder")
  tab.click("forty Birch Street, no cross street")
  expect fold_button(tab) == "Show 2 more"
  tab.click("Practice calls")
  expect letters(tab) == "ABCDEFGHI" and fold_button(tab) == "Show fewer"

  tab.type("House number", "53")
  expect letters(tab) == "ABCDE" and tab.count(css(".answered")) == 1

  tab.click("Show 4 more")
  tab.click("Send to 63 Clark Road, Corrowick")
  tab.click("Take the next call")
  enter(tab, "fifty-three", "Lark Road", none)
  expect letters(tab) == "ABCDE" and fold_button(tab) == "Show 4 more"
}

test "a call that's typed as it sounds isn't settled until it would earn credit" {
  tab = take_call(597, confirmed: 596, streak: 596)
  expect tab.texts(css(".caller b")) == ["eighty-two", "Beach Road", "Well"]
  enter(tab, "eighty-two", "Beech Road", "Well")
  ask(tab, "town")
  ask(tab, "street")
  expect tab.count(css(".settled")) == 0
  expect tab.is_visible("One place fits, but 82 Beach Road, Dunmarsh isn’t ruled out.")

  expect next_step(tab).starts_with("“Say the number")
  tab.click("Ask this")
  tab.click("Send to 28 Beach Road, Dunmarsh")
  expect tab.is_visible("Right door") and score(tab) == ["597 of 597", "597"]
}
