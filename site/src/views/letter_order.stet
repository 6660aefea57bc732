// An alphabet's letters, to be dragged into order or retyped.
import icons { Icon }
import extra/sortable { Sortable }
import widgets/dialog
import ../desk
import ../rules/alphabet { Age, Alphabet, Letter }

fn change_order(age: Age, alphabet: Alphabet) {
  desk.revise(it => it.alphabet(age) = copy alphabet)
}

pub view LetterOrder(age: Age) {
  var is_retyping = false
  live writing = desk.writing(age)
  live letters = @writing.alphabet.letters
  live lacking = @writing.lacking()

  fn move_letter(move: sortable.Move<Text>) {
    var moved = copy @letters
    move.apply(edit moved, letter => letter.small)
    change_order(age, Alphabet { letters: moved })
  }

  fn add_letter(text: Str) {
    letter = Letter.usual(text)
    if @letters.all(other => other.small != letter.small) {
      change_order(age, Alphabet { letters: @letters + [letter] })
    }
  }

  <section class="panel stack" id="letters-{age.word}">
    <header class="row">
      <h3>
        "The {age.word} order " <small>{@letters.size.with_noun("letter", "letters")}</small>
      </h3>
      <button
        class="small end"
        aria-label="Retype the {age.word} order"
        on.click={@is_retyping = true}
      >
        <Icon name={icons.pencil}/>"Retype"
      </button>
    </header>
    <Sortable
      class="letters"
      items={@letters}
      id={letter => letter.small}
      name={letter => letter.small}
      label="The {age.word} order"
      flow={:across}
      on.move={move_letter(value)}
    >
      view row(letter) {
        <span class="letter">"{letter.capital} {letter.small}"</span>
      }
    </Sortable>
    if not @lacking.is_empty() {
      <div class="lacking">
        <p>
          "These are in {age.word} titles but not in this alphabet, so they're filed after its last letter:"
        </p>
        <div class="row">
          for it in @lacking key it.letter.small {
            <button class="small" on.click={add_letter(it.letter.small)}>
              "Add {it.letter.small} ({it.titles.with_noun("title", "titles")})"
            </button>
          }
        </div>
      </div>
    }
  </section>
  if @is_retyping {
    <RetypeDialog age={age} on.close={@is_retyping = false}/>
  }
}

view RetypeDialog(age: Age, on.close) {
  var text = desk.archive.alphabet(age).write()
  var problem: Text? = none

  fn accept() {
    typed = Alphabet.read(@text) catch mistake {
      @problem = mistake.message()
      return
    }

    change_order(age, typed)
    on.close()
  }

  <dialog.AlertDialog aria-label="Retype the order" on.close={on.close()}>
    <form on.submit={accept()}>
      <h2>"Retype the {age.word} order"</h2>
      <label>
        "The letters, with spaces between them"
        <textarea autofocus spellcheck="false" value={edit @text}></textarea>
        <small>
          "A letter may have several characters, as sh does. "
          "Give an unusual capital after a slash, as in i/İ."
        </small>
      </label>
      if @problem is some(reason) { <p class="problem" role="alert">{reason}</p> }
      <footer>
        <button type="button" on.click={on.close()}>"Cancel"</button>
        <button class="primary">"Use this order"</button>
      </footer>
    </form>
  </dialog.AlertDialog>
}
