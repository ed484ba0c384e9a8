// How alike two English names sound over a telephone.
//
// A name is turned into its sounds by spelling rules. The distance between two names is the
// cheapest way to turn one's sounds into the other's. A bad line blurs consonants and leaves vowels
// alone, so it costs less to change a consonant.

import ./cleaning { letters_of }
import ./names { Name }

pub type Family = stop | hiss | hum | glide | front_vowel | middle_vowel | back_vowel

pub table Sound | family: Family {
  p             | :stop
  b             | :stop
  t             | :stop
  d             | :stop
  k             | :stop
  g             | :stop
  f             | :hiss
  v             | :hiss
  th            | :hiss
  s             | :hiss
  sh            | :hiss
  ch            | :hiss
  j             | :hiss
  h             | :hiss
  m             | :hum
  n             | :hum
  ng            | :hum
  l             | :glide
  r             | :glide
  w             | :glide
  y             | :glide
  // Each vowel is named for a word that has it.
  kit           | :front_vowel
  dress         | :front_vowel
  fleece        | :front_vowel
  face          | :front_vowel
  trap          | :middle_vowel
  strut         | :middle_vowel
  start         | :middle_vowel
  nurse         | :middle_vowel
  price         | :middle_vowel
  lot           | :back_vowel
  north         | :back_vowel
  goat          | :back_vowel
  goose         | :back_vowel
  mouth         | :back_vowel
}

fn Sound.is_vowel(self) -> Bool { @family is :front_vowel | :middle_vowel | :back_vowel }

data Rule { spelling: Text, sounds: List<Sound>, is_exact_only: Bool = false }

fn rule(spelling: Str, sounds: [Sound]) -> Rule { Rule { spelling, sounds } }

// "Bury", "very" and "Mary" rhyme with "Berry", and don't have the vowels of "Perch" and "Park".
const rhymes_with_berry: List<Rule> = ["ar", "er", "err", "ur"].flat_map(start => {
  ["y", "i", "ie", "ey", "ee"].map(end => rule("{start}{end}$", [:dress, :r, :fleece]))
})

// This is for a whole word that sounds exactly like an ending, or like a word of a nickname. It has
// no say in which names are merely alike, so "the Whey" can still be taken for Quay.
fn exact_only(word: Str, sounds: [Sound]) -> Rule {
  Rule { spelling: "^{word}$", sounds, is_exact_only: true }
}

// Every word that the regular rules would get wrong is patched here.
const odd_words: List<Rule> = rhymes_with_berry + [
  rule("^quay", [:k, :fleece]),
  exact_only("avenue", [:trap, :v, :dress, :n, :goose]),
  exact_only("flowery", [:f, :l, :mouth, :r, :fleece]),
  exact_only("rhode", [:r, :goat, :d]),
  exact_only("rowed", [:r, :goat, :d]),
  exact_only("roe", [:r, :goat]),
  exact_only("weigh", [:w, :face]),
  exact_only("whey", [:w, :face]),
]

// The first rule that fits wins. "^" is the start of a word and "$" is its end.
const rules: List<Rule> = odd_words + [
  rule("^kn", [:n]), rule("^wr", [:r]), rule("^y", [:y]),
  rule("able$", [:face, :b, :l]), rule("aple$", [:face, :p, :l]), rule("abel$", [:face, :b, :l]),
  rule("ey$", [:fleece]), rule("y$", [:fleece]), rule("ie$", [:fleece]), rule("ow$", [:goat]),
  rule("er$", [:strut]), rule("or$", [:strut]), rule("our$", [:strut]), rule("a$", [:strut]),
  rule("ce$", [:s]), rule("ge$", [:j]), rule("mb$", [:m]), rule("e$", []),
  rule("dge", [:j]), rule("tch", [:ch]), rule("ch", [:ch]), rule("sh", [:sh]), rule("th", [:th]),
  rule("ph", [:f]), rule("wh", [:w]), rule("ck", [:k]), rule("ng", [:ng]), rule("qu", [:k, :w]),
  rule("ci", [:s, :kit]), rule("c", [:k]), rule("q", [:k]), rule("x", [:k, :s]), rule("z", [:s]),
  rule("err", [:dress, :r]), rule("arr", [:trap, :r]), rule("ear", [:nurse]), rule("er", [:nurse]),
  rule("ir", [:nurse]), rule("ur", [:nurse]), rule("ar", [:start]), rule("or", [:north]),
  rule("igh", [:price]), rule("ee", [:fleece]), rule("ea", [:fleece]), rule("ie", [:fleece]),
  rule("ai", [:face]), rule("ay", [:face]), rule("ei", [:face]), rule("oa", [:goat]),
  rule("oo", [:goose]), rule("ew", [:goose]), rule("ou", [:mouth]), rule("ow", [:mouth]),
  rule("au", [:north]), rule("aw", [:north]),
  rule("a", [:trap]), rule("e", [:dress]), rule("i", [:kit]), rule("y", [:kit]), rule("o", [:lot]),
  rule("u", [:strut]),
]

// Each byte's rules are those that begin with it, so that a letter needn't try them all.
const rules_by_start: List<List<Rule>> =
  List.filled_by(256, byte => rules.filter(rule => Int(rule.spelling[0]) == byte))

// The vowel that a silent "e" makes of a letter, as in "vine".
table long_vowel(letter: u8) -> Sound? {
  'a'        => :face
  'e'        => :fleece
  'i' or 'y' => :price
  'o'        => :goat
  'u'        => :goose
  else       => none
}

// These are split off a compound, so that the "e" in "Ropewalk" is silent as it is in "rope".
const compound_endings: List<Text> = ["walk", "works", "house", "wood", "field"]

fn sounds_of(name: Str, is_exact: Bool = false) -> List<Sound> {
  var letters = letters_of(name), sounds = List<Sound>()
  for ending in compound_endings { letters = letters.replace(ending, " {ending}") }

  for word in letters.words() {
    marked = "^{word}$"
    var at = 0
    while at < marked.size {
      (length, next) = first_sounds(marked[at..], is_exact)
      at += length

      // A doubled letter is said once.
      for sound in next {
        if sounds.last() != sound { sounds.push(sound) }
      }
    }
  }

  sounds
}

// The sounds that the text begins with, and how many letters spell them.
fn first_sounds(text: Str, is_exact: Bool) -> (Int, List<Sound>) {
  has_silent_e = text.size == 4 and text.ends_with("e$") and long_vowel(text[1]) is none
  if has_silent_e and long_vowel(text[0]) is some(vowel) { return (1, [vowel]) }
  for rule in rules_by_start[text[0]] {
    if rule.is_exact_only and not is_exact { continue }
    if text.starts_with(rule.spelling) { return (rule.spelling.size, rule.sounds) }
  }

  if Sound.from_name(text[..1]) is some(consonant) { (1, [consonant]) } else { (1, []) }
}

fn cost_of_changing(a: Sound, b: Sound) -> Int {
  if a == b { return 0 }
  match (a.is_vowel(), b.is_vowel()) {
    (false, false) => if a.family == b.family { 2 } else { 3 }
    (true, true) => if a.family == b.family { 4 } else { 6 }
    else => 9
  }
}

// A hiss is the first thing that a telephone loses.
fn cost_of_losing(sound: Sound) -> Int {
  if sound.is_vowel() { 6 } else if sound.family == :hiss { 2 } else { 3 }
}

fn distance(from: [Sound], to: [Sound]) -> Int {
  // costs[n] is the distance from the part of `from` that's been read to the first n of `to`.
  var costs: List<Int> = [0]
  for at, sound in to { costs.push(costs[at] + cost_of_losing(sound)) }

  for heard in from {
    var next: List<Int> = [costs[0] + cost_of_losing(heard)]
    for at, sound in to {
      changed = costs[at] + cost_of_changing(heard, sound)
      lost = min(costs[at + 1] + cost_of_losing(heard), next[at] + cost_of_losing(sound))
      next.push(min(changed, lost))
    }

    costs = next
  }

  costs[to.size]
}

const district_names: List<List<Sound>> = Name.all.map(name => sounds_of(name.label))

// If two texts have the same exact sounds, no ear could tell them apart.
pub fn exact_sounds_of(words: Str) -> List<Sound> { sounds_of(words, is_exact: true) }

// The district's names that sound exactly like this.
pub fn names_that_sound_as(heard: Str) -> List<Name> {
  heard_sounds = sounds_of(heard)
  Name.all.filter(name => district_names[Int(name)] == heard_sounds)
}

// How far apart the names sound, if they're close enough to be confused. It's 0 for "Beech" and
// "Beach". A longer name can go further wrong and still be recognized.
pub fn confusion(heard: Str, real: Str) -> Int? {
  (heard_sounds, real_sounds) = (sounds_of(heard), sounds_of(real))
  apart = distance(heard_sounds, real_sounds)

  // Either of two street names can be taken for the other, so the longer one sets the limit.
  are_both_names = district_names.has(heard_sounds) and district_names.has(real_sounds)
  length = if are_both_names { max(heard_sounds.size, real_sounds.size) } else { real_sounds.size }
  if apart <= max(length + 1, 3) { apart } else { none }
}
