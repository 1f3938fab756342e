// Fields that have no button, and save what they show.
//
// Such a field saves on `change`, but there are two times when a browser doesn't send that.
//
// 1. The page is hidden or left while the field has the focus, and may never come back. So
//    `save_typing` sends it.
// 2. The field is left with the text that it had when the cursor came in. But other text may have
//    been saved meanwhile, as the page was hidden. So SavingField sends it, if what it shows isn't
//    what's saved.
import ../rules/belt { Gap }
import ../rules/journal { BeatSeconds }
import ../rules/setters { SetterCount }
import ../rules/setups { WorkSeconds }
import ../state/planner

task save_typing {
  loop {
    await Window.wait_for(["pagehide", "visibilitychange"])

    // A page that's come Back to may still show a value that another tab has since replaced.
    planner.catch_up()
    for (id, has_focus) in Window.find("[data-saving-field]", "id") {
      if has_focus { Window.report_change(id) }
    }
  }
}

view SavingField(id: HtmlName, saved_text: Str, ...input) {
  fn finish(shown: Str) {
    if shown != saved_text { Window.report_change(id) }
  }

  // Escape may close a dialog round the field, which then gets no `blur`.
  <input
    id={id}
    data-saving-field=""
    autocomplete="off"
    on.keydown.enter={finish(value)}
    on.keydown.escape={finish(value)}
    on.blur={finish(value)}
    ...
  />
}

// An input reads what's typed, and turns down what doesn't fit, by the type of its `value`. That
// can't be a type parameter, so each type has a field of its own.

pub view TextField(id: HtmlName, saved: Str, on.save: Text, ...input) {
  <SavingField id={id} saved_text={saved} value={saved} on.change={on.save(value)} .../>
}

pub view WorkSecondsField(id: HtmlName, saved: WorkSeconds, on.save: WorkSeconds, ...input) {
  <NumberField id={id} saved={saved} value={saved} on.change={on.save(value)} .../>
}

pub view GapField(id: HtmlName, saved: Gap, on.save: Gap) {
  <NumberField id={id} saved={saved} value={saved} on.change={on.save(value)}/>
}

pub view BeatSecondsField(id: HtmlName, saved: BeatSeconds, on.save: BeatSeconds) {
  <NumberField id={id} saved={saved} value={saved} on.change={on.save(value)}/>
}

pub view SettersField(id: HtmlName, saved: SetterCount?, on.save: SetterCount?) {
  <NumberField id={id} saved={saved} value={saved} on.change={on.save(value)}/>
}

view NumberField(id: HtmlName, saved: Int?, ...input) {
  <SavingField id={id} inputmode="numeric" saved_text={saved.map(n => "{n}") else ""} .../>
}
