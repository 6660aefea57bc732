// A label such as "Abai a – Aq". If it needs two lines, it breaks at the dash before anywhere else.
pub view LabelText(text: Str) {
  if text.cut_text(" – ") is (from, some(to)) {
    <span style.display="inline-block">"{from} –"</span>
    " "
    <span style.display="inline-block">{to}</span>
  } else {
    <span>{text}</span>
  }
}
