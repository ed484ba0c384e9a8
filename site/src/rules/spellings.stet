// Tells a street's own name, however it's written, from a name that only sounds like it.
import unicode
import ./addresses { Street }
import ./names { Kind }

// Whether what was typed is the street's name or its nickname.
pub fn spells(typed: Str, street: Street) -> Bool {
  claim if typed == street.label() or typed == street.name.label { result }
  claim if street.nickname is some(nickname) and typed == nickname { result }

  usual(typed, street) is not none
}

// How that name is usually written, if it is: "Fell Street" for "fell-st", and "Fell" for "FELL".
pub fn usual(typed: Str, street: Street) -> Text? {
  (written, name) = (squeezed(typed), street.name.label)
  if written == squeezed(name) { return Text(name) }
  if street.nickname is some(nickname) and written == squeezed(nickname) { return nickname }
  if written == squeezed(street.label()) { return street.label() }
  if is_short_for(try written.strip_prefix(squeezed(name)), street.kind) {
    street.label()
  } else {
    none
  }
}

// One letter isn't enough, or "Wells" would be Well Street.
fn is_short_for(ending: Str, kind: Kind) -> Bool {
  ending == kind.short.lower_ascii() or (ending.size >= 2 and kind.name.starts_with(ending))
}

// Without its capitals, accents, spacing, punctuation or a leading "the".
fn squeezed(text: Str) -> Text {
  var kept = ""
  for char in unicode.nfd(text).lower_ascii().chars {
    if unicode.is_letter(char) or unicode.is_digit(char) { kept.push_char(char) }
  }

  kept.strip_prefix("the") else kept
}
