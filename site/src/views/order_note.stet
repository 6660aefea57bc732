// The new alphabet as it's printed, for whoever has to follow the labels.
import ../desk

// Both forms of each letter are given, since two letters may share a capital.
pub view OrderNote() {
  letters = desk.archive.new_alphabet.letters

  <p id="new-order">
    "The letters are in this order: "
    <b>
      for at, letter in letters {
        if at > 0 { ", " }
        <span style.white-space="nowrap">"{letter.capital} {letter.small}"</span>
      }
    </b>
    "."
    if letters.first_where(letter => letter.capital.char_count() > 1) is some(long) {
      " Each counts whole, so {long.capital.first_chars(1)} doesn't cover {long.capital}."
    }
  </p>
}
