import test_tabs { css, open_tab, wait }
import ../rules/district

test "the directory has just one row for each door, and none for a number that isn't one" {
  for street in district.streets {
    rows =
      listings.all.filter(row => row.street == street.label() and row.town == street.town.label)
    for number in 1..=999 {
      expect rows.count(row => row.first <= number <= row.last)
        == if street.address(number) is none { 0 } else { 1 }
    }
  }
}

test "the directory finds a street's blocks by its nickname" with test_tabs {
  tab = open_tab("/")
  tab.click("Directory")
  tab.type(css("input[type=search]"), "floury")
  wait(1s)
  expect tab.texts(css("tbody td")) == [
    "Mill Lane",
    "Aldermoor",
    "1",
    "16",
    "the street’s end and Birch Street",
    "Floury Bottom, by the Maltings",
    "Mill Lane",
    "Aldermoor",
    "17",
    "42",
    "Birch Street and Park Road / Ferry Road",
    "Floury Bottom, by the Maltings",
  ]
}
