// Tells a street's own name, however it's spelled, from a name that only sounds a little like it.
import ./addresses { Street }
import ./cleaning { bare, letters_of, squeezed }
import ./doubts
import ./names { Kind, Name }
import ./slips
import ./sounds

// Whether what was typed is the street's name or its nickname, or sounds exactly like it.
pub fn spells(typed: Str, street: Street) -> Bool {
  claim if typed == street.label() or typed == street.name.label { result }
  claim if street.nickname is some(nickname) and typed == nickname { result }

  Written(typed).usual(street) is not none
}

// What was typed, made ready to compare with every street. Each of `starts` is a name that its
// letters begin by sounding like, with the letters that are left over.
pub type Written { typed: Text, letters: Text, starts: List<(Name, Text)> }

pub fn Written.new(typed: Str) -> Written {
  claim result.letters == squeezed(typed)

  letters = squeezed(typed)
  var starts = List<(Name, Text)>()
  for at in 1..=min(letters.bytes.skip(0, plain_letters), longest_spelling) {
    for name in sounds.names_that_sound_as(letters[..at]) { starts.push((name, letters[at..])) }
  }

  Written { typed, letters, starts }
}

// No name has more than six letters, and sounding every start of a long text would be slow.
const longest_spelling = 12

// Any other letter or digit has no sound here, but it makes a different name.
const plain_letters = ascii_set_where(byte => byte is 'a'..='z')

// How the street is usually written, if this spells it, and the doubt that the spelling adds.
// That's "Fell Street" for "fell-st", and "Fell" for "FELL" or "Phell".
pub fn Written.usual(self, street: Street) -> (Text, Int)? {
  (name, label) = (street.name.label, street.label())
  if @letters == squeezed(name) { return (Text(name), 0) }
  if @letters == squeezed(label) { return (label, 0) }
  if street.nickname is some(nickname) {
    if @letters == squeezed(nickname) { return (nickname, 0) }
    if @sounds_as(nickname) { return (nickname, doubts.same_sound) }
  }

  (_, ending) = try @starts.first_where(((start, rest)) => {
    start == street.name and (rest.is_empty() or @ends_with(rest, street.kind))
  })

  doubt = if @letters.starts_with(squeezed(name)) { 0 } else { doubts.same_sound }
  (if ending.is_empty() { Text(name) } else { label }, doubt)
}

// A slip has to be in the last word, or "Milk Lane" would be "Mil" and a slip for "Lane".
fn Written.ends_with(self, rest: Str, kind: Kind) -> Bool {
  is_in_last_word = letters_of(@typed).ends_with(rest)
  if is_in_last_word { stands_for(rest, kind) } else { is_short_for(rest, kind) }
}

// A word's end can change its sound, so this tries the letters with their spaces and without.
fn Written.sounds_as(self, nickname: Str) -> Bool {
  @letters.bytes.all(byte => plain_letters.has(byte))
    and [@letters, bare(@typed)].any(words => sounds.are_same(words, bare(nickname)))
}

// Whether these lower-case letters count as the ending.
pub fn stands_for(letters: Str, kind: Kind) -> Bool {
  is_short_for(letters, kind) or misspells(letters, kind.name)
}

// Whether they sound exactly like the ending, or are one slip from it.
pub fn misspells(letters: Str, ending: Str) -> Bool {
  slips.is_one_slip_from(letters, ending) or sounds.are_same(letters, ending)
}

// One letter isn't enough, or "Wells" would be Well Street.
fn is_short_for(ending: Str, kind: Kind) -> Bool {
  ending == kind.short.lower_ascii() or (ending.size >= 2 and kind.name.starts_with(ending))
}
