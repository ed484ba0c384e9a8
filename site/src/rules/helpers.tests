// Helpers that the tests of several files share. Those that work the page are in
// views/page_helpers.tests.
import ./addresses { Address, HouseNumber, Street }
import ./district
import ./names { Name }
import ./spots { Spot }
import ./towns { Town }

pub fn street_in(town: Town, name: Name) -> Street {
  district.streets.first_where(street => street.town == town and street.name == name)
    else panic("no such street")
}

pub fn address_in(town: Town, number: HouseNumber, name: Name) -> Address {
  street_in(town, name).address(number) else panic("no such address")
}

pub fn door_in(town: Town, number: HouseNumber, name: Name) -> Spot {
  :door(address_in(town, number, name))
}

pub fn corner_in(town: Town, name: Name, cross: Name) -> Spot {
  [corner] =
    spots.corners_of(street_in(town, name), street_in(town, cross)) else panic("no such corner")
  :corner(corner)
}

// Each pair is two ways to spell one sound. "$" is the end of the name.
pub const same_sounds: List<(Text, Text)> = [
  ("ll", "l"), ("nn", "n"), ("rr", "r"), ("y$", "ie$"), ("y$", "ey$"), ("y$", "ee$"), ("y$", "i$"),
  ("ea", "ee"), ("ee", "ie"), ("ir", "ur"), ("ur", "er"), ("erc", "irc"), ("ch$", "tch$"),
  ("k$", "c$"), ("ca", "ka"), ("cl", "kl"), ("dge", "j"), ("ine", "yne"), ("ime", "yme"),
  ("or$", "er$"), ("er$", "a$"), ("ble", "bel"), ("fe", "phe"), ("we", "whe"),
  ("ee", "ea"), ("k$", "ke$"),
]

// Other ways to spell one of the district's street names, which no ear could tell from it.
pub fn spelled_otherwise(name: Name) -> List<Text> {
  if name == :quay { return ["key", "kee"] }
  marked = "{name.label.lower_ascii()}$"
  fitting = same_sounds.filter(pair => marked.contains(pair.0))
  fitting.map(pair => marked.replace(pair.0, pair.1).replace("$", ""))
}
