test "each way of cleaning keeps what it's said to" {
  typed = " The  Nob’s-Rów 2"
  expect single_spaced(typed) == "The Nob’s-Rów 2" and letters_of(typed) == "the nobs row"
  expect bare(typed) == "nobs row" and squeezed(typed) == "nobsrow2"
}

// The claims on a reading's words compare them with this, so it mustn't drop anything else.
expect single_spaced(" Bi2rch!\u{a0} \t St. ") == "Bi2rch! St."

expect letters_of("  Nob’s   RÓW! ") == "nobs row"
