// The form that adds one file.
import ../desk
import ../rules/archive { Entry, Title, max_title_length, tidy }
import ../rules/listing

// These are outside the view, so that they outlast a look at another screen.
var title = ""
var thickness = ""
var drawer = ""

pub view FileForm() {
  var problem: Text? = none
  var news = ""

  fn refuse(reason: Str, field: Str) {
    (@problem, @news) = (reason, "")
    Window.focus(field)
  }

  fn add() {
    new_title = Title.of(tidy(@title))
      else return refuse("Give the file a title, of up to {max_title_length} characters.", "title")
    millimeters = listing.read_thickness(@thickness) else return refuse(
      "Give its thickness in millimeters, from 1 to {desk.archive.depth}.",
      "thickness",
    )
    drawer_today = listing.read_drawer(@drawer)
    if drawer_today is none and not @drawer.is_blank() {
      return refuse("A drawer's number is from 1 to 9999. It can be left blank.", "drawer")
    }

    desk.revise(it => it.add(Entry {
      title: new_title,
      thickness: millimeters,
      drawer_today,
    })) catch refusal {
      return refuse(refusal.message(), "thickness")
    }

    (@title, @thickness, @drawer, @problem, @news) = ("", "", "", none, describe_newest())
    Window.focus("title")
  }

  <form class="line-of-fields" on.submit={add()}>
    <label class="title">
      "Title in the old spelling" <input id="title" autocomplete="off" value={edit @title}/>
    </label>
    <label>
      "Thickness in mm"
      <input id="thickness" inputmode="decimal" autocomplete="off" value={edit @thickness}/>
    </label>
    <label>
      "Its drawer today"
      <input
        id="drawer"
        inputmode="numeric"
        autocomplete="off"
        placeholder="optional"
        value={edit @drawer}
      />
    </label>
    <button class="primary">"Add file"</button>
    if @problem is some(reason) { <p class="problem" role="alert">{reason}</p> }
    <p class="news" role="status">{@news}</p>
  </form>
}

fn describe_newest() -> Text {
  newest = desk.archive.files.last() else return ""
  at = desk.plan.folders.find_where(folder => folder.file.id == newest.id) else return ""
  "{newest.title} becomes {desk.plan.folders[at].new_title}, in {desk.plan.address(desk.plan.drawer_of(at))}."
}
