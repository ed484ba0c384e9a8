import unicode
import ./district
import ./names { Kind, Name }
import ./sounds

fn listed(found: [StreetReading]) -> List<Text> {
  found.map(reading => "{reading.street.label()}, {reading.street.town.label} {reading.doubt}")
}

fn marks(typed: Str) -> List<wording.Mark> {
  of_street(typed, district.streets)[0].words.map(word => word.mark)
}

test "a name is expanded to its sound-alikes in every town" {
  expect listed(of_street("birch  st.", district.streets)) == [
    "Birch Street, Aldermoor 0",
    "Birch Street, Dunmarsh 0",
    "Perch Street, Brackwell 2",
    "Church Street, Aldermoor 3",
    "Church Street, Corrowick 3",
  ]
}

test "the wrong ending adds doubt, and a missing one doesn't" {
  expect listed(of_street("Mill Road", district.streets))[..2]
    == ["Mill Road, Dunmarsh 0", "Mill Lane, Aldermoor 2"]
  expect listed(of_street("Mill", district.streets))[..2]
    == ["Mill Lane, Aldermoor 0", "Mill Road, Dunmarsh 0"]
  expect listed(of_street("Elm Close", district.streets))[0] == "Elm Avenue, Aldermoor 2"
}

test "a nickname belongs to one town's street, and can be misheard too" {
  expect listed(of_street("parade", district.streets)) == ["Church Street, Aldermoor 0"]
  expect listed(of_street("the Soapwalk", district.streets)) == ["Quay Street, Dunmarsh 3"]
}

test "a landmark can be the cross street, but not the street" {
  expect listed(of_cross_street("the gasworks", district.streets))
    == ["Lark Road, Brackwell 0", "Manor Road, Brackwell 0"]
  expect of_street("the gasworks", district.streets).is_empty()
}

expect listed(of_street("Chruch", district.streets))[0] == "Church Street, Aldermoor 3"

expect of_cross_street(each("", "  ", "?!", "the", "Street", "Wellington Road"), district.streets)
  .is_empty()

expect marks("BIRCH street") == [:as_typed, :as_typed]
expect marks("Birch") == [:as_typed, :filled_in] and marks("Birch St") == [:as_typed, :filled_in]

expect marks("Burch Road") == [:changed, :changed]
  and marks("Bi2rch Street") == [:changed, :as_typed]

test "an ending is only filled in if that hides nothing that was typed" {
  expect marks(each("Birch ST.", "Birch Street.")) == [:as_typed, :filled_in]
  expect marks(each("Birch 21st", "Birch Street2", "Birch St東")) == [:as_typed, :changed]
}

expect marks("the Parade") == [:changed]

test "a reading's words account for all that was typed, and spell the street" (
  pick: u8,
  noise: Text,
  ending: Kind?,
) {
  street = district.streets[pick % district.streets.size]
  name = each(street.name.label, street.nickname else "the Clock")
  typed = "{name}{noise} {ending?.short else ""}"
  for reading in of_cross_street(typed, district.streets) {
    expect reading.words.map(word => word.shown).join(" ") == reading.street.label()
    expect unicode.words(reading.words.map(word => word.typed).join(" ")) == unicode.words(typed)
  }
}

test "every street is read with no doubt by its name, in any usual form, and by its nickname" {
  for street in district.streets {
    name = street.name.label
    forms: List<Text> = [
      name,
      street.label().upper_ascii(),
      " {name}  {street.kind.short}. ",
      street.nickname else name,
    ]
    for typed in forms {
      expect of_street(typed, district.streets)
          .filter(it => it.street == street)
          .map(it => it.doubt)
        == [0]
    }
  }
}

// The streets that are read in Street and in Near, where a landmark's are only read at its corner.
fn found_by(typed: Str) -> List<Text> {
  in_street = of_street(typed, district.streets).map(it => "on {place_of(it)}")
  in_street + of_cross_street(typed, district.streets).map(it => "near {place_of(it)}")
}

fn place_of(reading: StreetReading) -> Text {
  corner: Text = if reading.basis is :landmark(landmark) { " at {landmark.label}" } else { "" }
  "{reading.street.label()}, {reading.street.town.label}{corner}"
}

// What the right spelling finds, and the typed one doesn't.
fn lost_by(typed: Str, right: Str) -> List<Text> {
  found = found_by(typed)
  found_by(right).filter(it => not found.has(it))
}

test "a name finds all that it usually does, wherever its spaces and punctuation are" {
  set_time_limit(120s)
  gap = each(" ", "-", ".")
  for street in district.streets {
    for usual in [
      street.label(),
      street.nickname else street.name.label,
      "the {street.name.label}",
    ] {
      letters = usual.replace(" ", "")
      for at in 0..letters.size {
        expect lost_by("{letters[..at]}{gap}{letters[at..]}", usual) == []
      }
    }
  }
}

type Letter = u8 where 'a' <= it <= 'z'
type Slip = add(Letter) | drop | change(Letter) | swap

fn mistype(word: Str, slip: Slip, pick: u8) -> Text {
  at = pick % (
    word.size + match slip {
      :add(_) => 1
      :swap => -1
      else => 0
    }
  )
  match slip {
    :add(letter) => "{word[..at]}{Char(letter)}{word[at..]}"
    :drop => "{word[..at]}{word[at + 1..]}"
    :change(letter) => "{word[..at]}{Char(letter)}{word[at + 1..]}"
    :swap => "{word[..at]}{word[at + 1..at + 2]}{word[at..at + 1]}{word[at + 2..]}"
  }
}

const street_names: List<Text> = Name.all.map(name => name.label.lower_ascii())

const local_names: List<Text> = (
  district.streets.filter_map(street => street.nickname) + Landmark.all.map(it => Text(it.label))
).map(name => name.lower_ascii().replace("the ", ""))

test "a name with a slip finds all that the right spelling does" (
  slip: Slip,
  pick: u8,
  ending_pick: u8,
) {
  set_time_limit(120s)
  endings: List<Text> = ["", " Road", " St", " Ln.", " Close"]
  for name in street_names + local_names {
    typed = mistype(name, slip, pick)
    is_forgiven = name.size >= 5 or slip == :swap or sounds.confusion(typed, name) is not none
    if not is_forgiven or street_names.has(typed) { continue }

    ending: Text = if street_names.has(name) { endings[ending_pick % endings.size] } else { "" }
    expect lost_by("{typed}{ending}", "{name}{ending}") == []
  }
}

table homophones(kind: Kind) -> Str {
  :street => "Streat Strete Streete"
  :road   => "Rode Rhode Rowed"
  :lane   => "Lain Layne Laine"
  :avenue => "Avenew Avenoo Avvennew"
  :way    => "Weigh Whey Whay"
}

// The street's name may be its own, a sound-alike or mistyped, and the ending may be another's.
fn expect_same_ending(ending: Str, kind: Kind, name: Str) {
  (typed, right) = ("{name} {ending}", "{name} {kind.label}")
  expect (typed, lost_by(typed, right)) == (typed, [])
  for street in district.streets.filter(it => spellings.spells(right, it)) {
    expect spellings.spells(typed, street) and spellings.spells("{name}-{ending}", street)
  }

  is_usual = [kind.label, kind.short].any(usual => usual.equals_no_case_ascii(ending))
  by_name = of_street(right, district.streets).filter(it => it.basis == :name).map(it => it.street)
  for reading in of_street(typed, district.streets) {
    if by_name.has(reading.street) and not is_usual {
      expect reading.words.map(word => word.typed) == [name, ending]
      expect reading.words[1].mark == :changed
    }
  }
}

const names_to_try: List<Text> = street_names + ["Bark", "Rige", "Purch", "the Fell"]

test "an ending that sounds exactly like a real one counts as that one" {
  set_time_limit(120s)
  kind = Kind.all[each(0..Kind.all.size)]
  for ending in homophones(kind).words() {
    for name in names_to_try { expect_same_ending(ending, kind, name) }
  }
}

test "an ending with a slip counts as the real one" (
  kind: Kind,
  slip: Slip,
  pick: u8,
  name_pick: u8,
) {
  name = names_to_try[name_pick % names_to_try.size]
  expect_same_ending(mistype(kind.name, slip, pick), kind, name)
}

// This sounds like "Mill" even when it's taken as one word.
expect marks("Mill Lne") == [:as_typed, :changed]

expect lost_by(each("Park Cloze", "Park Clsoe"), "Park Close") == []

// The last word is like "Lane" or "Way", and is still tried as the name or a part of it.
expect found_by("the Line").has("on Lime Lane, Dunmarsh")
expect found_by("the Whey").has("on Quay Street, Dunmarsh")
expect found_by("Qu ay").has("on Quay Street, Dunmarsh")

// "Peach" is one letter from "Perch", but doesn't go on to find what "Perch" does.
test "the district's own names aren't slips of each other" {
  (typed, other) =
    each(("Peach", "Birch"), ("Perch", "Beach"), ("Beach", "Perch"), ("Well", "Helm"))
  expect found_by(typed).all(it => not it.contains(other))
}

expect listed(of_street("Elm Av", district.streets))
  == listed(of_street("Elm Ave", district.streets))

expect marks("fell-street") == [:changed]

// Whether typing this finds the street by its name, and not by a nickname or a landmark.
fn finds(typed: Str, street: Street, is_cross: Bool) -> Bool {
  found = if is_cross { of_cross_street(typed, [street]) } else { of_street(typed, [street]) }
  found.any(reading => reading.basis == :name)
}

test "if one of the district's street names finds another, that other finds it" {
  (is_cross, has_ending) = (each(false, true), each(false, true))
  var one_way = List<Text>()
  for a in district.streets {
    for b in district.streets {
      (first, second) = if has_ending {
        (a.label(), b.label())
      } else {
        (Text(a.name.label), Text(b.name.label))
      }

      if finds(first, b, is_cross) and not finds(second, a, is_cross) {
        one_way.push("{first} finds {second}")
      }
    }
  }

  expect one_way == []
}

test "every landmark is read with no doubt, and no other is taken for it" {
  for landmark in Landmark.all {
    exact = of_cross_street(landmark.label, district.streets).filter(reading => reading.doubt == 0)
    expect exact.size >= 2 and exact.all(reading => reading.basis == Basis.landmark(landmark))
  }
}

test "each short form is filled in for its own ending, and is a change from any other" {
  (short, full) =
    each(("St", "Street"), ("Rd", "Road"), ("Ln", "Lane"), ("Ave", "Avenue"), ("Wy", "Way"))
  for street in district.streets {
    for reading in of_street("{street.name.label} {short}", [street]) {
      ending = reading.words[1]
      expect ending.mark == if ending.shown == full { :filled_in } else { :changed }
    }
  }
}
