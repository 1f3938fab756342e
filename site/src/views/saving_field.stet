// A field with no button, which saves on `change`. `saved` is its saved value, as text.
//
// A browser sends no `change` if the text is back to what the visit began with. But other text may
// have been saved meanwhile, as the page was hidden, and then this sends it.
pub view SavingField(id: HtmlName, saved: Str, ...input) {
  fn finish(shown: Str) {
    if shown != saved { Window.report_change(id) }
  }

  // Escape may close a dialog round the field, which then gets no `blur`.
  <input
    id={id}
    autocomplete="off"
    on.keydown.enter={finish(value)}
    on.keydown.escape={finish(value)}
    on.blur={finish(value)}
    ...
  />
}
