import ./district
import ./helpers { corner_in }

test "a namesake needs the same number, name and ending" {
  towns_with = [(40, 0), (72, 0), (10, 7)].map(((number, index)) => {
    address = district.streets[index].address(number) else panic("no such address")
    namesakes_of(:door(address), district.streets).map(other => other.full_label())
  })

  // Dunmarsh's Birch Street stops at 70, and its Mill is a Road where Aldermoor's is a Lane.
  expect towns_with == [["40 Birch Street, Dunmarsh"], [], []]
}

test "a corner's namesake has the same two streets, endings and all" {
  expect namesakes_of(corner_in(:aldermoor, :ferry, :church), district.streets)
    == [corner_in(:corrowick, :ferry, :church)]
  expect namesakes_of(corner_in(:aldermoor, :birch, :mill), district.streets).is_empty()
}
