// Looks a file up by either of its titles, and says where any other title would go.
import widgets/combobox { Combobox }
import ../desk
import ../picking { Spot }
import ../rules/archive { Title, tidy }
import ../rules/finding

const most_suggestions = 8

data Suggestion { at: Size, new_title: Text, old_title: Text, drawer: Int }

fn suggest(text: Str) -> List<Suggestion> {
  if text.is_empty() { return [] }
  finding.search(desk.plan, text, most_suggestions).map(at => {
    folder = desk.plan.folders[at]
    Suggestion {
      at,
      new_title: folder.new_title,
      old_title: folder.file.title,
      drawer: desk.plan.drawer_of(at) + 1,
    }
  })
}

pub view Finder() {
  var typed = ""
  live suggestions = suggest(tidy(@typed))

  fn choose(suggestion: Suggestion) {
    @typed = ""
    picking.go_to(Spot { at: suggestion.at }, "finder")
  }

  <Combobox
    id="finder"
    aria-label="Find a title"
    placeholder="Find a title, old or new"
    text={@typed}
    options={@suggestions}
    mode={:auto_highlight}
    on.input={@typed = value}
    on.pick={choose(value)}
  >
    view row(it) {
      <span>{it.new_title} <small>"{it.old_title} · drawer {it.drawer}"</small></span>
    }
  </Combobox>
  if @suggestions.is_empty()
      and Title.of(tidy(@typed)) is some(title)
      and finding.place_for(desk.archive, desk.plan, title) is some(place) {
    <p id="not-on-file" role="status">
      "Not on file. {place.new_title} would go in {desk.plan.address(place.drawer)}."
    </p>
  }
}
