// An alphabet as it's printed, for whoever has to follow the labels.
import ../desk
import ../rules/alphabet { Age, Letter }

pub view OrderNote(age: Age) {
  live writing = desk.writing(age)
  live lacking = @writing.lacking().map(it => it.letter)
  live in_doubt = @writing.capitals_in_doubt(@lacking)

  letters = @writing.alphabet.letters
  last = letters.last()?.capital

  <ul class="points" id="{age.word}-order">
    <li>"The letters are in this order: "<Letters letters={letters}/>"."</li>
    if letters.first_where(letter => letter.capital.char_count() > 1) is some(long) {
      <li>"Each counts whole, so {long.capital.first_chars(1)} doesn't cover {long.capital}."</li>
    }
    <li>
      "A letter that the alphabet lacks comes after its last{last.map(it => ", {it}") else ""}."
    </li>
    if not @lacking.is_empty() {
      <li>
        "The {age.word} titles have such letters, which come{last.map(it => " after {it}") else ""} "
        "in this order: " <Letters letters={@lacking}/>"."
      </li>
    }
    for letter in @in_doubt key letter.capital {
      <li>"A capital {letter.capital} is filed as {letter.small}."</li>
    }
  </ul>
}

// Both forms of each letter are given, since two letters may share a capital.
view Letters(letters: [Letter]) {
  <b>
    for at, letter in letters {
      if at > 0 { ", " }
      <span style.white-space="nowrap">"{letter.capital} {letter.small}"</span>
    }
  </b>
}
