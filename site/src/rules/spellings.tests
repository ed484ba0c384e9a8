import ./district
import ./helpers { spelled_otherwise }
import ./inquiry { inquire }
import ./names { Kind }
import ./readings { StreetReading, of_cross_street, of_street }
import ./spots
import ./typing { Typed }

fn spelled_by(typed: Str) -> Text {
  found = district.streets.filter(street => spells(typed, street))
  found.map(street => "{street.label()}, {street.town.label}").join("; ")
}

test "capitals, spacing, punctuation, a leading the and a shortened ending don't matter" {
  typed = each(
    "Fell Street",
    "fell",
    " FELL  st. ",
    "the Fell St",
    "Fell-Street",
    "FellSt",
    "F.e ll, Str",
    "“Fell”\u{a0}Street!",
  )
  expect spelled_by(typed) == "Fell Street, Corrowick"
}

test "a different ending, a name that's only similar, or any other letter or digit does" {
  typed = each(
    "Fell Road",
    "Fell Rd",
    "Fell Close",
    "Hell Street",
    "Flel Street",
    "Fel2 Street",
    "Phel Road",
    "Fells",
    "Fell Streeter",
    "Felt Street",
    "Fell Rode",
    "Fell Street 2",
    "Fell 21st",
    "Fell St東",
    "Street",
    "the",
    "",
    "the Parade Road",
    "the Soapwalk",
    "the Paraid 2",
    "the Clock",
  )
  expect spelled_by(typed) == ""
}

expect spelled_by(each("the Ropewalk", "rope walk", "TheRopewalk")) == "Quay Street, Dunmarsh"
expect spelled_by("Nob’s Row") == "Manor Road, Brackwell"
expect spelled_by("Mill") == "Mill Lane, Aldermoor; Mill Road, Dunmarsh"
expect spelled_by("Mill Ln") == "Mill Lane, Aldermoor"
expect spelled_by(each("Fel Street", "phell", "the Fel-St.")) == "Fell Street, Corrowick"
expect spelled_by(each("Fell Streets", "Fel Sstreet", "FellStreat")) == "Fell Street, Corrowick"
expect spelled_by(each("Beech", "Beach Rd")) == "Beech Road, Brackwell; Beach Road, Dunmarsh"

// A nickname belongs to one town's street.
expect spelled_by("parade") == "Church Street, Aldermoor"

// The streets that are read in Street and in Near, where a landmark's are only read at its corner.
fn found_by(typed: Str) -> List<Text> {
  in_street = of_street(typed, district.streets).map(it => "on {place_of(it)}")
  in_street + of_cross_street(typed, district.streets).map(it => "near {place_of(it)}")
}

fn place_of(reading: StreetReading) -> Text {
  corner: Text = if reading.basis is :landmark(landmark) { " at {landmark.label}" } else { "" }
  "{reading.street.label()}, {reading.street.town.label}{corner}"
}

// What the right spelling finds, and the typed one doesn't.
fn lost_by(typed: Str, right: Str) -> List<Text> {
  found = found_by(typed)
  found_by(right).filter(it => not found.has(it))
}

test "a name finds all that it usually does, wherever its spaces and punctuation are" {
  set_time_limit(120s)
  gap = each(" ", "-", ".")
  for street in district.streets {
    for usual in [
      street.label(),
      street.nickname else street.name.label,
      "the {street.name.label}",
    ] {
      letters = usual.replace(" ", "")
      for at in 0..letters.size {
        expect lost_by("{letters[..at]}{gap}{letters[at..]}", usual) == []
      }
    }
  }
}

type Letter = u8 where 'a' <= it <= 'z'
type Slip = add(Letter) | drop | change(Letter) | swap

fn mistype(word: Str, slip: Slip, pick: u8) -> Text {
  at = pick % (
    word.size + match slip {
      :add(_) => 1
      :swap => -1
      else => 0
    }
  )
  match slip {
    :add(letter) => "{word[..at]}{Char(letter)}{word[at..]}"
    :drop => "{word[..at]}{word[at + 1..]}"
    :change(letter) => "{word[..at]}{Char(letter)}{word[at + 1..]}"
    :swap => "{word[..at]}{word[at + 1..at + 2]}{word[at..at + 1]}{word[at + 2..]}"
  }
}

const street_names: List<Text> = Name.all.map(name => name.label.lower_ascii())

const local_names: List<Text> = (
  district.streets.filter_map(street => street.nickname) + Landmark.all.map(it => Text(it.label))
).map(name => name.lower_ascii().replace("the ", ""))

test "a name with a slip finds all that the right spelling does" (
  slip: Slip,
  pick: u8,
  ending_pick: u8,
) {
  set_time_limit(120s)
  endings: List<Text> = ["", " Road", " St", " Ln.", " Close"]
  for name in street_names + local_names {
    typed = mistype(name, slip, pick)
    is_forgiven = name.size >= 5 or slip == :swap or sounds.confusion(typed, name) is not none
    if not is_forgiven or street_names.has(typed) { continue }

    ending: Text = if street_names.has(name) { endings[ending_pick % endings.size] } else { "" }
    expect lost_by("{typed}{ending}", "{name}{ending}") == []
  }
}

table homophones(kind: Kind) -> Str {
  :street => "Streat Strete Streete"
  :road   => "Rode Rhode Rowed"
  :lane   => "Lain Layne Laine"
  :avenue => "Avenew Avenoo Avvennew"
  :way    => "Weigh Whey Whay"
}

// The street's name may be its own, a sound-alike or mistyped, and the ending may be another's.
fn expect_same_ending(ending: Str, kind: Kind, name: Str) {
  (typed, right) = ("{name} {ending}", "{name} {kind.label}")
  expect (typed, lost_by(typed, right)) == (typed, [])
  for street in district.streets.filter(it => spells(right, it)) {
    expect spells(typed, street) and spells("{name}-{ending}", street)
  }

  is_usual = [kind.label, kind.short].any(usual => usual.equals_no_case_ascii(ending))
  by_name = of_street(right, district.streets).filter(it => it.basis == :name).map(it => it.street)
  for reading in of_street(typed, district.streets) {
    if by_name.has(reading.street) and not is_usual {
      expect reading.words.map(word => word.typed) == [name, ending]
      expect reading.words[1].mark == :changed
    }
  }
}

const names_to_try: List<Text> = street_names + ["Bark", "Rige", "Purch", "the Fell"]

test "an ending that sounds exactly like a real one counts as that one" {
  set_time_limit(120s)
  kind = Kind.all[each(0..Kind.all.size)]
  for ending in homophones(kind).words() {
    for name in names_to_try { expect_same_ending(ending, kind, name) }
  }
}

test "an ending with a slip counts as the real one" (
  kind: Kind,
  slip: Slip,
  pick: u8,
  name_pick: u8,
) {
  name = names_to_try[name_pick % names_to_try.size]
  expect_same_ending(mistype(kind.name, slip, pick), kind, name)
}

expect lost_by(each("Park Cloze", "Park Clsoe"), "Park Close") == []

// The last word is like "Lane" or "Way", and is still tried as the name or a part of it.
expect found_by("the Line").has("on Lime Lane, Dunmarsh")
expect found_by("the Whey").has("on Quay Street, Dunmarsh")
expect found_by("Qu ay").has("on Quay Street, Dunmarsh")

// "Peach" is one letter from "Perch", but doesn't go on to find what "Perch" does.
test "the district's own names aren't slips of each other" {
  (typed, other) =
    each(("Peach", "Birch"), ("Perch", "Beach"), ("Beach", "Perch"), ("Well", "Helm"))
  expect found_by(typed).all(it => not it.contains(other))
}

// Each pair is a spelling, and the name or nickname that it sounds exactly like.
fn same_sounding(street: Street) -> List<(Text, Text)> {
  forms: List<Text> = ["*", "* {street.kind.label}", "the *-{street.kind.short}.", "* Close"]
  names = spelled_otherwise(street.name).flat_map(other => {
    forms.map(form => (form.replace("*", other), form.replace("*", street.name.label)))
  })

  nicknames: List<(Text, Text)> = [
    ("the Paraid", "the Parade"), ("Flowery Bottom", "Floury Bottom"),
    ("Long Dragg", "the Long Drag"), ("Knobs Roe", "Nobs Row"), ("the Rampartz", "the Ramparts"),
    ("Stinkie Ally", "Stinky Alley"), ("the Promm", "the Prom"), ("the Roap Walk", "the Ropewalk"),
  ]
  names + nicknames.filter(pair => street.nickname == some(pair.1))
}

// Whether the first has a card for each place that the second does, and the same doors as typed.
fn expect_no_place_lost(typed: Typed, right: Typed) {
  (found, expected) = (inquire(typed, []), inquire(right, []))
  expect found.as_typed.map(door => door.full_label())
    == expected.as_typed.map(door => door.full_label())
  lost = expected.candidates.filter(card => found.letter_of(card.place.spot) is none)
  expect lost.map(card => card.place.spot.full_label()) == []
}

test "a name that sounds exactly like a street's counts as that name, in Street and in Near" {
  set_time_limit(120s)
  for street in district.streets {
    number = "{street.blocks[0].high}"
    for (typed, right) in same_sounding(street) {
      expect_no_place_lost(
        Typed { number, street: typed, cross: none },
        Typed { number, street: right, cross: none },
      )

      for other in district.streets.filter(it => not spots.corners_of(it, street).is_empty()) {
        expect_no_place_lost(
          Typed { number: none, street: other.label(), cross: typed },
          Typed { number: none, street: other.label(), cross: right },
        )
      }
    }
  }
}
