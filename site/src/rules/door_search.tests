import ./addresses { HouseNumber }
import ./district
import ./numbers
import ./readings

fn places_for(number: HouseNumber, street: Str, cross: Str) -> List<Place> {
  find(
    numbers.readings(number),
    readings.of_street(street, district.streets),
    readings.of_cross_street(cross, district.streets),
  )
}

fn listed(found: [Place]) -> List<Text> {
  found.map(
    place => "{place.spot.full_label()} near {place.near?.cross.street.label() else "nothing"}"
  )
}

test "forty Birch Street near Mill might be fourteen Church Street near Hill" {
  expect listed(places_for(40, "Birch Street", "Mill")) == [
    "40 Birch Street, Aldermoor near Mill Lane",
    "40 Birch Street, Dunmarsh near Mill Road",
    "40 Perch Street, Brackwell near Gill Road",
    "14 Church Street, Aldermoor near Hill Road",
  ]
}

test "a door one block from the cross street isn't near it" {
  expect listed(places_for(35, "Birch Street", "Mill Lane"))
    .has("35 Birch Street, Aldermoor near Mill Lane")
  expect not listed(places_for(34, "Birch Street", "Mill Lane"))
    .has("34 Birch Street, Aldermoor near Mill Lane")
}

test "streets that never meet give no place" {
  expect places_for(10, "Birch Street", "Tanner Road").is_empty()
  expect places_for(10, "Tanner Road", "Tanner Road").is_empty()
}

test "a block between two fitting cross streets is listed once, by the closer fit" {
  expect listed(places_for(33, "Park Road", "Hell"))[0]
    == "33 Park Road, Aldermoor near Bell Street"
  expect places_for(33, "Park Road", "Hell").count(place => place.spot.label() == "33 Park Road")
    == 1
}

test "a landmark finds only the blocks at its own corner" {
  expect listed(places_for(22, "Church Street", "the Clock"))
    == ["22 Church Street, Aldermoor near Hill Road"]

  // 60 itself is a block too far along, which leaves its sound-alikes.
  expect listed(places_for(60, "Hill Road", "the Clock"))
    == ["16 Hill Road, Aldermoor near Church Street", "50 Hill Road, Aldermoor near Church Street"]
  expect places_for(10, "Vine Lane", "the Clock").is_empty()
}

test "every door is found, with no doubt, from its true address and either cross street" {
  for street in district.streets {
    for block in street.blocks {
      for cross in district.streets {
        if not cross.crosses(street, block.start) and not cross.crosses(street, block.end) {
          continue
        }

        number = block.high
        found = places_for(number, street.label(), cross.label())
        same =
          found.filter(place => place.spot == street.address(number).map(door => Spot.door(door)))
        expect same.map(place => place.doubt()) == [0]
      }
    }
  }
}
