// An alphabet as it's printed, for whoever has to follow the labels.
import ../desk
import ../rules/alphabet { Alphabet, Letter }
import ../rules/tables

pub view NewOrder() {
  <OrderNote
    age="new"
    alphabet={desk.archive.new_alphabet}
    titles={desk.plan.folders.map(folder => folder.new_title)}
  />
}

pub view OldOrder() {
  <OrderNote
    age="old"
    alphabet={desk.archive.old_alphabet}
    titles={desk.archive.files.map(file => Text(file.title))}
  />
}

view OrderNote(age: Literal, alphabet: Alphabet, titles: [Text]) {
  live lacking = tables.lacking_letters(alphabet, titles)
  live in_doubt = tables.capitals_in_doubt(alphabet, @lacking, titles)

  last = alphabet.letters.last()?.capital

  <ul class="points" id="{age}-order">
    <li>"The letters are in this order: "<Letters letters={alphabet.letters}/>"."</li>
    if alphabet.letters.first_where(letter => letter.capital.char_count() > 1) is some(long) {
      <li>"Each counts whole, so {long.capital.first_chars(1)} doesn't cover {long.capital}."</li>
    }
    <li>
      "A letter that the alphabet lacks comes after its last{last.map(it => ", {it}") else ""}."
    </li>
    if not @lacking.is_empty() {
      <li>
        "The {age} titles have such letters, which come{last.map(it => " after {it}") else ""} "
        "in this order: " <Letters letters={@lacking}/>"."
      </li>
    }
    for letter in @in_doubt key letter.capital {
      <li>"A capital {letter.capital} is filed as {letter.small}."</li>
    }
  </ul>
}

// Both forms of each letter are given, since two letters may share a capital.
view Letters(letters: [Letter]) {
  <b>
    for at, letter in letters {
      if at > 0 { ", " }
      <span style.white-space="nowrap">"{letter.capital} {letter.small}"</span>
    }
  </b>
}
