import ./district

fn listed(found: [StreetReading]) -> List<Text> {
  found.map(reading => "{reading.street.label()}, {reading.street.town.label} {reading.doubt}")
}

fn marks(typed: Str) -> List<wording.Mark> {
  of_street(typed, district.streets)[0].words.map(word => word.mark)
}

test "a name is expanded to its sound-alikes in every town" {
  expect listed(of_street("birch  st.", district.streets)) == [
    "Birch Street, Aldermoor 0",
    "Birch Street, Dunmarsh 0",
    "Perch Street, Brackwell 2",
    "Church Street, Aldermoor 3",
    "Church Street, Corrowick 3",
  ]
}

test "the wrong ending adds doubt, and a missing one doesn't" {
  expect listed(of_street("Mill Road", district.streets))[..2]
    == ["Mill Road, Dunmarsh 0", "Mill Lane, Aldermoor 2"]
  expect listed(of_street("Mill", district.streets))[..2]
    == ["Mill Lane, Aldermoor 0", "Mill Road, Dunmarsh 0"]
  expect listed(of_street("Elm Close", district.streets))[0] == "Elm Avenue, Aldermoor 2"
}

test "a nickname belongs to one town's street, and can be misheard too" {
  expect listed(of_street("parade", district.streets)) == ["Church Street, Aldermoor 0"]
  expect listed(of_street("the Soapwalk", district.streets)) == ["Quay Street, Dunmarsh 3"]
}

test "a landmark can be the cross street, but not the street" {
  expect listed(of_cross_street("the gasworks", district.streets))
    == ["Lark Road, Brackwell 0", "Manor Road, Brackwell 0"]
  expect of_street("the gasworks", district.streets).is_empty()
}

expect listed(of_street("Chruch", district.streets))[0] == "Church Street, Aldermoor 3"

expect of_cross_street(each("", "  ", "?!", "the", "Street", "Wellington Road"), district.streets)
  .is_empty()

expect marks("BIRCH street") == [:as_typed, :as_typed]
expect marks("Birch") == [:as_typed, :filled_in] and marks("Birch St") == [:as_typed, :filled_in]

expect marks("Burch Road") == [:changed, :changed]
  and marks("Bi2rch Street") == [:changed, :as_typed]

test "an ending is only filled in if that hides nothing that was typed" {
  expect marks(each("Birch ST.", "Birch Street.")) == [:as_typed, :filled_in]
  expect marks(each("Birch 21st", "Birch Street2", "Birch St東")) == [:as_typed, :changed]
}

expect marks("the Parade") == [:changed]

test "a reading's words account for all that was typed, and spell the street" (
  pick: u8,
  noise: Text,
  ending: Kind?,
) {
  street = district.streets[pick % district.streets.size]
  name = each(street.name.label, street.nickname else "the Clock")
  typed = "{name}{noise} {ending?.short else ""}"
  for reading in of_cross_street(typed, district.streets) {
    expect reading.words.map(word => word.shown).join(" ") == reading.street.label()
    expect unicode.words(reading.words.map(word => word.typed).join(" ")) == unicode.words(typed)
  }
}
