import test_tabs { css, open_tab, wait }

test "the directory finds a street's blocks by its nickname" with test_tabs {
  tab = open_tab("/")
  tab.click("Directory")
  tab.type(css("input[type=search]"), "floury")
  wait(1s)
  expect tab.texts(css("tbody td")) == [
    "Mill Lane",
    "Aldermoor",
    "1",
    "16",
    "the street’s end and Birch Street",
    "Floury Bottom, by the Maltings",
    "Mill Lane",
    "Aldermoor",
    "17",
    "42",
    "Birch Street and Park Road / Ferry Road",
    "Floury Bottom, by the Maltings",
  ]
}
