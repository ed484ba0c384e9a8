import ./district

fn spelled_by(typed: Str) -> Text {
  found = district.streets.filter(street => spells(typed, street))
  found.map(street => "{street.label()}, {street.town.label}").join("; ")
}

test "capitals, spacing, punctuation, a leading the and a shortened ending don't matter" {
  typed = each(
    "Fell Street",
    "fell",
    " FELL  st. ",
    "the Fell St",
    "Fell-Street",
    "FellSt",
    "F.e ll, Str",
    "“Fell”\u{a0}Street!",
  )
  expect spelled_by(typed) == "Fell Street, Corrowick"
}

test "a different ending, a name that's only similar, or any other letter or digit does" {
  typed = each(
    "Fell Road",
    "Fell Rd",
    "Fell Close",
    "Hell Street",
    "Flel Street",
    "Fel2 Street",
    "Phel Road",
    "Fells",
    "Fell Streeter",
    "Felt Street",
    "Fell Rode",
    "Fell Street 2",
    "Fell 21st",
    "Fell St東",
    "Street",
    "the",
    "",
    "the Parade Road",
    "the Soapwalk",
    "the Paraid 2",
    "the Clock",
  )
  expect spelled_by(typed) == ""
}

expect spelled_by(each("the Ropewalk", "rope walk", "TheRopewalk")) == "Quay Street, Dunmarsh"
expect spelled_by("Nob’s Row") == "Manor Road, Brackwell"
expect spelled_by("Mill") == "Mill Lane, Aldermoor; Mill Road, Dunmarsh"
expect spelled_by("Mill Ln") == "Mill Lane, Aldermoor"
expect spelled_by(each("Fel Street", "phell", "the Fel-St.")) == "Fell Street, Corrowick"
expect spelled_by(each("Fell Streets", "Fel Sstreet", "FellStreat")) == "Fell Street, Corrowick"
expect spelled_by(each("Beech", "Beach Rd")) == "Beech Road, Brackwell; Beach Road, Dunmarsh"

// A nickname belongs to one town's street.
expect spelled_by("parade") == "Church Street, Aldermoor"
