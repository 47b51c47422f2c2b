// Wraps a field, so that its `on.change` hears every entry.
//
// A browser reports no change if she types what was there, or what it last reported. This reports
// one in its place, so the field's own text is still what's accepted or refused. That also ends the
// edit, during which the page holds back any new value. The field can't have these handlers itself,
// since it goes back to its value after each of its own.
pub view Entry(id: HtmlName, children: view()) {
  var is_unreported = false

  fn finish() {
    if @is_unreported { Window.report_change(id) }
  }

  <span
    id={id}
    style.display="contents"
    on.input={@is_unreported = true}
    on.change={@is_unreported = false}
    on.keyup.enter={finish()}
    on.focusout={finish()}
  >
    children()
  </span>
}
