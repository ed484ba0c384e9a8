// Sets what the page shows beside what was typed, so that every departure can be highlighted.
import ./addresses { HouseNumber }

// `filled_in` is for a word that was left out or shortened, such as "Street" for "St".
pub type Mark = as_typed | filled_in | changed

// A part of an address. No Word can differ from what was typed and go unmarked.
pub type Word { pub readonly typed: Text, pub readonly shown: Text, pub readonly mark: Mark }
  claim (@mark == :as_typed) == (@typed.lower_ascii() == @shown.lower_ascii())

// `agrees` says that what was typed doesn't contradict what's shown.
pub fn word(typed: Str, shown: Str, agrees: Bool = false) -> Word {
  claim result.typed == typed and result.shown == shown

  is_same = typed.lower_ascii() == shown.lower_ascii()
  Word {
    typed,
    shown,
    mark: if is_same { :as_typed } else if agrees { :filled_in } else { :changed },
  }
}

// Numbers are compared by their value, so 40 is no departure from "forty".
pub fn number_word(heard: HouseNumber, shown: HouseNumber) -> Word { word("{heard}", "{shown}") }

expect word("birch", "Birch").mark == :as_typed and word("Beech", "Beach").mark == :changed
expect word("St", "Street", agrees: true).mark == :filled_in
expect number_word(40, 40).mark == :as_typed and number_word(40, 14).mark == :changed
