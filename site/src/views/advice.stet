// All that someone with only the sheet of drawer labels needs to know to find a file.
import ../desk
import ../rules/keys
import ./order_note { OrderNote }

pub view Advice() {
  // Each drawer has a divider at its front, so a label names an old title only if a tab does.
  live names_old_titles =
    desk.plan.sections.any(section => section.label.from.has(keys.end_of_titles))

  <h3>"The order of new titles"</h3>
  <OrderNote age={:new}/>
  <ul class="points">
    <li>"Filing is word by word, so Aq jol comes before Aqbulaq. Capitals make no difference."</li>
    <li>"A space, a slash or a dash of any kind parts words."</li>
    <li>
      "Other punctuation doesn't count, nor does a sign such as №, unless it's in a letter above."
    </li>
    <li>"But any such mark ends a letter or a number, so 1.5 is 1 and then 5, and not 15."</li>
    <li>"Numbers come before letters."</li>
    <li>"Numbers of any length go by value, and zeros in front don't count."</li>
    <li>"Titles with no letter or number come first, and are all written “…”."</li>
  </ul>
  <h3>"Reading a label"</h3>
  <ul class="points">
    <li>
      "A label covers both of its ends, so Aq – Bal holds every title that begins with Bal too."
    </li>
    <li>"A number counts whole, so Is 2 doesn't cover Is 25."</li>
    <li>"A new title that falls between two labels goes in the earlier drawer."</li>
    <li>"An end in quotation marks is that title and no longer one."</li>
    <li>
      "If an old title and a № follow it, the files of that title go by old title, and then by №."
    </li>
  </ul>
  if @names_old_titles {
    <h3>"The order of old titles"</h3>
    <OrderNote age={:old}/>
  }
  <h3>"Shortened labels"</h3>
  <ul class="points">
    <li>
      "A label that seems to run backward leaves out words that both ends begin with, so Is 9 – 10 "
      "ends at Is 10."
    </li>
    <li>"Its second end takes over from the first end's word that's filed nearest before it."</li>
    <li>"So Esep 2019 2 – 4 ends at Esep 2019 4, and Esep 2019 2 – 2021 at Esep 2021."</li>
    <li>
      "If that word is there twice, take the last, and if there's none, add the second end on."
    </li>
    <li>"Read any other label as it stands."</li>
  </ul>
}
