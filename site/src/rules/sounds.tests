import ./helpers { same_sounds }

// The district's names that could be taken for this one, with the closest first.
fn alikes(heard: Str) -> Text {
  close = Name.all.filter(name => confusion(heard, name.label) is not none)
  close
    .sorted_by(name => confusion(heard, name.label) else 0)
    .map(name => Text(name.label))
    .join(" ")
}

expect sounds_of("Birch") == [:b, :nurse, :ch] and sounds_of("Church") == [:ch, :nurse, :ch]
expect sounds_of("Knight") == [:n, :price, :t] and sounds_of("Vine") == [:v, :price, :n]
expect sounds_of("Cherry") == [:ch, :dress, :r, :fleece]

test "an odd word has the same exact sounds as the word that it's heard for" {
  (odd, real) = each(
    ("avenue", "avenew"),
    ("flowery", "floury"),
    ("rhode", "road"),
    ("rowed", "road"),
    ("roe", "row"),
    ("weigh", "way"),
    ("whey", "way"),
  )
  expect exact_sounds_of(odd) == exact_sounds_of(real) and exact_sounds_of(real) == sounds_of(real)
  expect sounds_of(odd) != sounds_of(real)
}

test "different spellings of one sound are no distance apart" {
  (heard, real) = each(
    ("Beech", "Beach"),
    ("key", "Quay"),
    ("Burch", "Birch"),
    ("Lyme", "Lime"),
    ("manner", "Manor"),
  )
  expect confusion(heard, real) == 0
}

expect alikes("Birch") == "Birch Perch Church"
expect alikes("Mill") == "Mill Gill Hill"
expect alikes("Elm") == "Elm Helm"
expect alikes("Helm") == "Helm Elm Fell"
expect alikes(each("Clark", "Klark", "Clarke")) == "Clark Lark Park"
expect alikes("Maple") == "Cable"
expect alikes("Merry") == "Berry Cherry Ferry"
expect alikes(each("Bury", "Bery", "Mary")) == "Berry Cherry Ferry"
expect alikes("Very") == "Cherry Ferry Berry"
expect alikes("Wellington") == "" and alikes("") == "" and alikes("???") == ""

test "each name can be taken for every other in its family" {
  family = each(
    "Beach Beech Peach Quay",
    "Bell Fell Well",
    "Berry Cherry Ferry",
    "Birch Church Perch",
    "Bridge Ridge",
    "Cable Stable",
    "Clark Lark Park",
    "Elm Helm",
    "Fell Helm",
    "Gill Hill Mill",
    "Manor Tanner",
    "Pine Vine",
  )
  for heard in family.words() {
    for real in family.words() { expect confusion(heard, real) is not none }
  }
}

test "a name sounds the same when one or two of its sounds are spelled another way" {
  // The "y" of "Quay" is no sound of its own.
  for name in Name.all.filter(it => it != :quay) {
    for first in same_sounds {
      for second in same_sounds {
        once = "{name.label.lower_ascii()}$".replace(first.0, first.1)
        twice = if second.0 == first.0 { once } else { once.replace(second.0, second.1) }
        typed = twice.replace("$", "")
        expect sounds_of(typed) == sounds_of(name.label)
      }
    }
  }
}

test "names that sound alike have different hints" {
  for name in Name.all {
    for other in Name.all.filter(it => it != name and confusion(it.label, name.label) is not none) {
      expect other.hint != name.hint
    }
  }
}

test "the distance is the same both ways, and 0 only for the same sounds" (
  a: List<Sound>,
  b: List<Sound>,
) {
  expect distance(a, b) == distance(b, a)
  expect (distance(a, b) == 0) == (a == b)
}

test "whatever is typed sounds like itself" (typed: Text) { expect confusion(typed, typed) == 0 }
