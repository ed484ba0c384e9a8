// The four ways to clean typed text, from the one that keeps most to the one that keeps least.
//
// | For                            | Use           | " The  Nob’s-Rów 2" gives |
// | showing what was typed         | single_spaced | "The Nob’s-Rów 2"         |
// | sounding words, or an ending   | letters_of    | "the nobs row"            |
// | telling if two names are alike | bare          | "nobs row"                |
// | telling if they're the same    | squeezed      | "nobsrow2"                |
import unicode

// The spaces between words are all that a reading may drop from what was typed.
pub fn single_spaced(typed: Str) -> Text { unicode.words(typed).map(word => Text(word)).join(" ") }

// Lower-case letters with single spaces between words. Accents, digits and punctuation are dropped.
pub fn letters_of(text: Str) -> Text {
  var letters = ""
  for byte in unicode.nfd(text).lower_ascii().bytes {
    if byte is 'a'..='z' {
      letters.push(byte)
    } else if byte.is_space() or byte == '-' {
      letters.push(' ')
    }
  }

  letters.words().list().map(word => Text(word)).join(" ")
}

// Those letters, less a leading "the".
pub fn bare(name: Str) -> Text {
  letters = letters_of(name)
  letters.strip_prefix("the ") else letters
}

// Without its capitals, accents, spacing, punctuation or a leading "the". Digits and letters of
// other alphabets stay, since they make a different name.
pub fn squeezed(text: Str) -> Text {
  var kept = ""
  for char in unicode.nfd(text).lower_ascii().chars {
    if unicode.is_letter(char) or unicode.is_digit(char) { kept.push_char(char) }
  }

  kept.strip_prefix("the") else kept
}
