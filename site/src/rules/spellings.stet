// Works out which usual spellings the words that were typed for a street are taken for.
import ./addresses { Street }
import ./cleaning { bare, single_spaced, squeezed }
import ./doubts
import ./names { Name }
import ./slips
import ./sounds { exact_sounds_of }
import ./towns { Landmark }
import ./written { Written, cut_at_last_space, cuts_after_a_name, plain_letters }

// One way to take what was typed: "Rige Road" can be meant as "Ridge Road", at some added doubt.
pub data Spelling { typed: Written, meant: Written, doubt: Int }

// How some words are usually written, and the doubt in taking them that way.
data Usual { text: Text, doubt: Int }

// Each way to take what was typed, with the likeliest first. One of them is the words as they
// stand.
pub fn spellings_of(typed: Str, streets: [Street]) -> List<Spelling> {
  claim every spelling in result { spelling.typed.whole == single_spaced(typed) }
  claim result.any(spelling => spelling.meant == Written(typed))

  plain = Written(typed)
  mended = if plain.ending.is_empty() { with_real_ending(typed) } else { [] }
  starts = mended + [Spelling { typed: plain, meant: plain, doubt: 0 }]
  starts.flat_map(start => with_usual_spellings(start, streets))
}

// "Park Rode" is meant as "Park Road". It's still tried as it stands, since "the Line" may be Lime.
fn with_real_ending(typed: Str) -> List<Spelling> {
  claim every spelling in result { spelling.typed.whole == single_spaced(typed) }

  cut = cut_at_last_space(typed)
  cut.with_real_endings().map(meant => Spelling { typed: cut, meant, doubt: 0 })
}

fn with_usual_spellings(start: Spelling, streets: [Street]) -> List<Spelling> {
  claim result.has(start) and result.all(spelling => spelling.typed == start.typed)

  var found: List<Spelling> = [start]
  for usual in usual_spellings(start.meant, streets).sorted_by(usual => usual.doubt) {
    meant = Written(usual.text)
    if not found.any(other => other.meant.whole.equals_no_case_ascii(meant.whole)) {
      found.push(Spelling { ..start, meant, doubt: usual.doubt })
    }
  }

  found
}

// "fell-street" spells a street, but can't be sounded as it stands. "Purch" sounds like "Perch",
// but only "Perch" is a letter from "Peach".
fn usual_spellings(words: Written, streets: [Street]) -> List<Usual> {
  (letters, cuts) = (squeezed(words.whole), cuts_after_a_name(words.whole))
  spelled = streets.filter_map(street => own_spelling(street, words.whole, letters, cuts))
  same_sounding = sounds.names_that_sound_as(bare(words.name))
  slipped = slips.names_meant(words.name, Name.all.map(name => Text(name.label)))
  local_names = streets.filter_map(street => street.nickname)
    + Landmark.all.map(landmark => Text(landmark.label))

  spelled
    + same_sounding.map(name => Usual {
      text: "{name.label} {words.ending}",
      doubt: doubts.same_sound,
    })
    + slipped.map(name => Usual { text: "{name} {words.ending}", doubt: doubts.slip })
    + slips.names_meant(words.whole, local_names).map(text => Usual { text, doubt: doubts.slip })
}

// Whether what was typed is the street's name or its nickname, or sounds exactly like it. A slip in
// the name doesn't spell it.
pub fn spells(typed: Str, street: Street) -> Bool {
  claim if typed == street.label() or typed == street.name.label { result }
  claim if street.nickname is some(nickname) and typed == nickname { result }

  own_spelling(street, typed, squeezed(typed), cuts_after_a_name(typed)) is not none
}

pub fn streets_spelled_by(typed: Str, streets: [Street]) -> List<Street> {
  claim every street in result { streets.has(street) }
  claim every street in streets { result.has(street) == spells(typed, street) }

  (letters, cuts) = (squeezed(typed), cuts_after_a_name(typed))
  streets.filter(street => own_spelling(street, typed, letters, cuts) is not none)
}

// How the street is usually written, if this spells it. That's "Fell Street" for "fell-st", and
// "Fell" for "FELL" or "Phell". The caller squeezes and cuts `typed`, once for all the streets.
fn own_spelling(street: Street, typed: Str, letters: Str, cuts: [Written]) -> Usual? {
  (name, label) = (street.name.label, street.label())
  if letters == squeezed(name) { return Usual { text: name, doubt: 0 } }
  if letters == squeezed(label) { return Usual { text: label, doubt: 0 } }
  if street.nickname is some(nickname) {
    if letters == squeezed(nickname) { return Usual { text: nickname, doubt: 0 } }
    if sounds_as(nickname, typed, letters) {
      return Usual { text: nickname, doubt: doubts.same_sound }
    }
  }

  cut = try cuts.first_where(cut => cut.whole == name or cut.whole == label)
  Usual {
    text: cut.whole,
    doubt: if letters.starts_with(squeezed(name)) { 0 } else { doubts.same_sound },
  }
}

// A word's end can change its sound, so this tries the letters with their spaces and without.
fn sounds_as(nickname: Str, typed: Str, letters: Str) -> Bool {
  letters.bytes.all(byte => plain_letters.has(byte))
    and [letters, bare(typed)].any(
      words => exact_sounds_of(words) == exact_sounds_of(bare(nickname))
    )
}
