// Sets what the page shows beside what was typed, so that every departure can be highlighted.
import ./addresses { HouseNumber }
import ./names { Kind }

// `filled_in` is for a word that was left out or shortened, such as "Street" for "St".
pub type Mark = as_typed | filled_in | changed

// A part of an address. No Word can differ from what was typed and go unmarked.
pub type Word { pub readonly typed: Text, pub readonly shown: Text, pub readonly mark: Mark }
  claim (@mark == :as_typed) == (@typed.lower_ascii() == @shown.lower_ascii())
  // The lighter mark hides what was typed, so it's only for an ending that was left out, or was
  // typed in its short form or with a full stop.
  claim if @mark == :filled_in {
    any kind in Kind.all {
      @shown == kind.label and any usual in ["", "{kind.short}", "{kind.short}.", "{kind.label}."] {
        @typed.lower_ascii() == usual.lower_ascii()
      }
    }
  }

pub fn word(typed: Str, shown: Str) -> Word {
  claim result.typed == typed and result.shown == shown

  is_same = typed.lower_ascii() == shown.lower_ascii()
  Word { typed, shown, mark: if is_same { :as_typed } else { :changed } }
}

// A street's last word, such as "Road".
pub fn ending(typed: Str, kind: Kind) -> Word {
  claim result.typed == typed and result.shown == kind.label

  spellings: List<Text> = ["", kind.short, "{kind.short}.", "{kind.label}."]
  is_usual = spellings.any(spelling => spelling.lower_ascii() == typed.lower_ascii())
  if is_usual {
    Word { typed, shown: kind.label, mark: :filled_in }
  } else {
    word(typed, kind.label)
  }
}

// Numbers are compared by their value, so 40 is no departure from "forty".
pub fn number_word(heard: HouseNumber, shown: HouseNumber) -> Word { word("{heard}", "{shown}") }

expect word("birch", "Birch").mark == :as_typed and word("Beech", "Beach").mark == :changed
expect ending("St", :street).mark == :filled_in and ending("Rd", :street).mark == :changed
expect number_word(40, 40).mark == :as_typed and number_word(40, 14).mark == :changed
