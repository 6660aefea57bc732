// An alphabet's letters, to be dragged into order or retyped.
import icons { Icon }
import extra/sortable { Sortable }
import widgets/dialog
import ../rules/alphabet { Alphabet, Letter }
import ../rules/tables

// `age` is "new" or "old", and `titles` are those that this alphabet has to sort.
pub view LetterOrder(age: Str, alphabet: Alphabet, titles: [Text], on.change: Alphabet) {
  var is_retyping = false
  live strangers = tables.strangers(alphabet, titles)

  fn move_letter(move: sortable.Move<Text>) {
    var letters = copy alphabet.letters
    move.apply(edit letters, letter => letter.small)
    on.change(Alphabet { letters })
  }

  fn add_letter(text: Str) {
    letter = Letter.usual(text)
    if alphabet.letters.all(other => other.small != letter.small) {
      on.change(Alphabet { letters: alphabet.letters + [letter] })
    }
  }

  <section class="panel stack" id="letters-{age}">
    <header class="row">
      <h3>
        "The {age} order " <small>{alphabet.letters.size.with_noun("letter", "letters")}</small>
      </h3>
      <button class="small end" aria-label="Retype the {age} order" on.click={@is_retyping = true}>
        <Icon name={icons.pencil}/>"Retype"
      </button>
    </header>
    <Sortable
      class="letters"
      items={alphabet.letters}
      id={letter => letter.small}
      name={letter => letter.small}
      label="The {age} order"
      flow={:across}
      on.move={move_letter(value)}
    >
      view row(letter) {
        <span class="letter">"{letter.capital} {letter.small}"</span>
      }
    </Sortable>
    if not @strangers.is_empty() {
      <div class="strangers">
        <p>
          "These are in {age} titles but not in this alphabet, so they're filed after its last letter:"
        </p>
        <div class="row">
          for stranger in @strangers {
            <button class="small" on.click={add_letter(stranger.letter)}>
              "Add {stranger.letter} ({stranger.titles.with_noun("title", "titles")})"
            </button>
          }
        </div>
      </div>
    }
  </section>
  if @is_retyping {
    <RetypeDialog
      age={age}
      alphabet={alphabet}
      on.change={on.change(value)}
      on.close={@is_retyping = false}
    />
  }
}

view RetypeDialog(age: Str, alphabet: Alphabet, on.change: Alphabet, on.close) {
  var text = alphabet.write()
  var problem: Text? = none

  fn accept() {
    typed = Alphabet.read(@text) catch mistake {
      @problem = mistake.message()
      return
    }

    on.change(typed)
    on.close()
  }

  <dialog.AlertDialog aria-label="Retype the order" on.close={on.close()}>
    <form on.submit={accept()}>
      <h2>"Retype the {age} order"</h2>
      <label>
        "The letters, with spaces between them"
        <textarea autofocus spellcheck="false" value={edit @text}></textarea>
        <small>
          "A letter may have several characters, as sh does. "
          "Give an unusual capital after a slash, as in i/İ."
        </small>
      </label>
      if @problem is some(reason) { <p class="problem" role="alert">{reason}</p> }
      <footer>
        <button type="button" on.click={on.close()}>"Cancel"</button>
        <button class="primary">"Use this order"</button>
      </footer>
    </form>
  </dialog.AlertDialog>
}
