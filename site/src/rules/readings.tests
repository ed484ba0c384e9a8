import unicode
import ./district
import ./names { Kind }

fn listed(found: [StreetReading]) -> List<Text> {
  found.map(reading => "{reading.street.label()}, {reading.street.town.label} {reading.doubt}")
}

fn marks(typed: Str) -> List<wording.Mark> {
  of_street(typed, district.streets)[0].words.map(word => word.mark)
}

test "a name is expanded to its sound-alikes in every town" {
  expect listed(of_street("birch  st.", district.streets)) == [
    "Birch Street, Aldermoor 0",
    "Birch Street, Dunmarsh 0",
    "Perch Street, Brackwell 2",
    "Church Street, Aldermoor 3",
    "Church Street, Corrowick 3",
  ]
}

test "the wrong ending adds doubt, and a missing one doesn't" {
  expect listed(of_street("Mill Road", district.streets))[..2]
    == ["Mill Road, Dunmarsh 0", "Mill Lane, Aldermoor 2"]
  expect listed(of_street("Mill", district.streets))[..2]
    == ["Mill Lane, Aldermoor 0", "Mill Road, Dunmarsh 0"]
  expect listed(of_street("Elm Close", district.streets))[0] == "Elm Avenue, Aldermoor 2"
}

test "a nickname belongs to one town's street, and can be misheard too" {
  expect listed(of_street("parade", district.streets)) == ["Church Street, Aldermoor 0"]
  expect listed(of_street("the Soapwalk", district.streets)) == ["Quay Street, Dunmarsh 3"]
}

test "a landmark can be the cross street, but not the street" {
  expect listed(of_cross_street("the gasworks", district.streets))
    == ["Lark Road, Brackwell 0", "Manor Road, Brackwell 0"]
  expect of_street("the gasworks", district.streets).is_empty()
}

expect listed(of_street("Chruch", district.streets))[0] == "Church Street, Aldermoor 3"

expect of_cross_street(each("", "  ", "?!", "the", "Street", "Wellington Road"), district.streets)
  .is_empty()

expect marks("BIRCH street") == [:as_typed, :as_typed]
expect marks("Birch") == [:as_typed, :filled_in] and marks("Birch St") == [:as_typed, :filled_in]

expect marks("Burch Road") == [:changed, :changed]
  and marks("Bi2rch Street") == [:changed, :as_typed]

test "an ending is only filled in if that hides nothing that was typed" {
  expect marks(each("Birch ST.", "Birch Street.")) == [:as_typed, :filled_in]
  expect marks(each("Birch 21st", "Birch Street2", "Birch St東")) == [:as_typed, :changed]
}

expect marks("the Parade") == [:changed]

test "a reading's words account for all that was typed, and spell the street" (
  pick: u8,
  noise: Text,
  ending: Kind?,
) {
  street = district.streets[pick % district.streets.size]
  name = each(street.name.label, street.nickname else "the Clock")
  typed = "{name}{noise} {ending?.short else ""}"
  for reading in of_cross_street(typed, district.streets) {
    expect reading.words.map(word => word.shown).join(" ") == reading.street.label()
    expect unicode.words(reading.words.map(word => word.typed).join(" ")) == unicode.words(typed)
  }
}

test "every street is read with no doubt by its name, in any usual form, and by its nickname" {
  for street in district.streets {
    name = street.name.label
    forms: List<Text> = [
      name,
      street.label().upper_ascii(),
      " {name}  {street.kind.short}. ",
      street.nickname else name,
    ]
    for typed in forms {
      expect of_street(typed, district.streets)
          .filter(it => it.street == street)
          .map(it => it.doubt)
        == [0]
    }
  }
}

// This sounds like "Mill" even when it's taken as one word.
expect marks("Mill Lne") == [:as_typed, :changed]

expect listed(of_street("Elm Av", district.streets))
  == listed(of_street("Elm Ave", district.streets))

expect marks("fell-street") == [:changed]

// Whether typing this finds the street by its name, and not by a nickname or a landmark.
fn finds(typed: Str, street: Street, is_cross: Bool) -> Bool {
  found = if is_cross { of_cross_street(typed, [street]) } else { of_street(typed, [street]) }
  found.any(reading => reading.basis == :name)
}

test "if one of the district's street names finds another, that other finds it" {
  (is_cross, has_ending) = (each(false, true), each(false, true))
  var one_way = List<Text>()
  for a in district.streets {
    for b in district.streets {
      (first, second) = if has_ending {
        (a.label(), b.label())
      } else {
        (Text(a.name.label), Text(b.name.label))
      }

      if finds(first, b, is_cross) and not finds(second, a, is_cross) {
        one_way.push("{first} finds {second}")
      }
    }
  }

  expect one_way == []
}

test "every landmark is read with no doubt, and no other is taken for it" {
  for landmark in Landmark.all {
    exact = of_cross_street(landmark.label, district.streets).filter(reading => reading.doubt == 0)
    expect exact.size >= 2 and exact.all(reading => reading.basis == Basis.landmark(landmark))
  }
}

test "each short form is filled in for its own ending, and is a change from any other" {
  (short, full) =
    each(("St", "Street"), ("Rd", "Road"), ("Ln", "Lane"), ("Ave", "Avenue"), ("Wy", "Way"))
  for street in district.streets {
    for reading in of_street("{street.name.label} {short}", [street]) {
      ending = reading.words[1]
      expect ending.mark == if ending.shown == full { :filled_in } else { :changed }
    }
  }
}
