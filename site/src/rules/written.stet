// Cuts what was typed for a street into a name and an ending. No other file decides what counts as
// an ending.
import ./cleaning { letters_of, single_spaced, squeezed }
import ./names { Kind }
import ./slips
import ./sounds { Sound, exact_sounds_of }

// The ending is empty if there isn't one.
pub type Written { pub readonly whole: Text, pub readonly name: Text, pub readonly ending: Text }
  claim if @ending.is_empty() { @whole == @name } else { @whole == "{@name} {@ending}" }

// Callers use these too, though no street here has one.
const other_endings: List<Text> = ["close", "court", "crescent", "drive", "place", "terrace"]

// The words as they stand, where the last is an ending only if it's a usual one, such as "Rd".
pub fn Written.new(typed: Str) -> Written {
  claim result.whole == single_spaced(typed)

  cut = cut_at_last_space(typed)
  is_ending = cut.kind() is not none or other_endings.has(letters_of(cut.ending))
  if is_ending { cut } else { Written { whole: cut.whole, name: cut.whole, ending: "" } }
}

// This takes the last word for an ending, whatever it is.
pub fn cut_at_last_space(typed: Str) -> Written {
  claim result.whole == single_spaced(typed)

  whole = single_spaced(typed)
  if whole.cut_last(' ') is (name, some(last)) and not last.is_empty() {
    Written { whole, name, ending: last }
  } else {
    Written { whole, name: whole, ending: "" }
  }
}

// The kind of street, if the ending is its usual one.
pub fn Written.kind(self) -> Kind? {
  letters = letters_of(@ending)
  Kind.all.first_where(kind => is_usual_for(letters, kind))
}

// The same name with each real ending that this one counts as, such as "Park Road" for "Park Rode".
pub fn Written.with_real_endings(self) -> List<Written> {
  endings_meant(letters_of(@ending)).map(ending => Written("{@name} {ending}"))
}

// No name has more than six letters, and sounding every start of a long text would be slow.
const longest_spelling = 12

// Any other letter or digit has no sound here, but it makes a different name.
pub const plain_letters = ascii_set_where(byte => byte is 'a'..='z')

// This needs no space to go by. It cuts wherever the letters so far sound exactly like one of the
// district's names, and the rest is nothing or counts as an ending. Both come out as they'd be on a
// sign, so "Phellst" gives "Fell Street".
pub fn cuts_after_a_name(typed: Str) -> List<Written> {
  letters = squeezed(typed)
  var cuts = List<Written>()
  for at in 1..=min(letters.bytes.skip(0, plain_letters), longest_spelling) {
    for name in sounds.names_that_sound_as(letters[..at]) {
      rest = letters[at..]
      if rest.is_empty() {
        cuts.push(Written { whole: name.label, name: name.label, ending: "" })
        continue
      }

      // A slip has to be in the last word, or "Milk Lane" would be "Mil" and a slip for "Lane".
      for ending in endings_meant(rest, may_be_misspelled: letters_of(typed).ends_with(rest)) {
        cuts.push(Written { whole: "{name.label} {ending}", name: name.label, ending })
      }
    }
  }

  cuts
}

data RealEnding { word: Text, kind: Kind?, sounds: List<Sound> }

fn real_ending(word: Str, kind: Kind?) -> RealEnding {
  RealEnding { word, kind, sounds: exact_sounds_of(word) }
}

const real_endings: List<RealEnding> = Kind.all.map(kind => real_ending(kind.name, kind))
  + other_endings.map(word => real_ending(word, none))

// The real endings that these lower-case letters count as, wherever they were cut off. They may be
// short for one, sound exactly like it, or be one slip from it, however few letters it has.
fn endings_meant(letters: Str, may_be_misspelled: Bool = true) -> List<Text> {
  heard = exact_sounds_of(letters)
  real_endings.filter_map(ending => {
    is_short = ending.kind is some(kind) and is_short_for(letters, kind)
    is_misspelled = ending.sounds == heard or slips.is_one_slip_from(letters, ending.word)
    if not (is_short or (may_be_misspelled and is_misspelled)) { return none }
    Text(ending.kind?.label else ending.word)
  })
}

fn is_usual_for(letters: Str, kind: Kind) -> Bool {
  letters == kind.name or letters == kind.short.lower_ascii()
}

// One letter isn't enough, or "Wells" would be Well Street.
fn is_short_for(letters: Str, kind: Kind) -> Bool {
  is_usual_for(letters, kind) or (letters.size >= 2 and kind.name.starts_with(letters))
}
