// The rule for a slip of the fingers. The doubt that one adds is in doubts.stet.
import ./cleaning { bare }
import ./sounds

// Whether one letter added, dropped or changed, or two neighbors swapped, tells the two apart, as
// with "brich" and "birch".
pub fn is_one_slip_from(typed: Str, real: Str) -> Bool {
  start = typed.bytes.common_prefix(real.bytes).size
  end = typed.bytes[start..].common_suffix(real.bytes[start..]).size
  (wrong, right) = (typed.bytes[start..typed.size - end], real.bytes[start..real.size - end])
  if wrong.size == 2 { wrong.reversed() == right } else { wrong.size <= 1 and right.size <= 1 }
}

const longest_short_name = 4

// Whether `typed` is a forgiven slip for `name`, where both are bare. In a short name, one wrong
// letter can make another word, so there the slip has to be a swap, or still sound like the name.
pub fn is_forgiven(typed: Str, name: Str) -> Bool {
  is_one_slip_from(typed, name)
    and (name.size > longest_short_name
      or typed.bytes.sorted() == name.bytes.sorted()
      or sounds.confusion(typed, name) is not none)
}

// Those of the names that this is a forgiven slip for. None of them is a slip for another, as
// "Peach" would be for "Perch".
pub fn names_meant(typed: Str, names: [Text]) -> List<Text> {
  letters = bare(typed)
  var meant = List<Text>()
  for name in names {
    real = bare(name)
    if real == letters { return [] }
    if is_forgiven(letters, real) { meant.push(name) }
  }

  meant
}
