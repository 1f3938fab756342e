// Replacing the setups all at once, and moving them to and from a spreadsheet.
import browser
import icons { Icon }
import uploads
import widgets/dialog
import widgets/menus
import widgets/toasts
import ../rules/sample
import ../rules/setups { Setups }
import ../rules/spreadsheet
import ../state/planner

fn replace_setups(replacement: Setups, question: Str, news: Str) {
  var agreed: Int? = none

  // Another tab may change the number of stations while the question is up.
  while agreed != planner.line.stations.size {
    count = planner.line.stations.size
    is_sure = await dialog.confirm(
      question,
      detail: "{count.with_noun("station", "stations")} will be replaced, and so will the models. Undo can't bring them back after a reload.",
      accept: "Replace them",
      is_destructive: true,
    )

    if not is_sure { return }
    agreed = count
    planner.catch_up()
  }

  if planner.change(line => line.replace_with(replacement)) {
    toasts.show("{news} Undo brings back what was here.", kind: :success)
  }
}

action start_empty_line() {
  skip if running

  await replace_setups(Setups("Model A", "Model B"), "Start an empty line?", "The line is empty.")
}

action load_sample() {
  skip if running

  await replace_setups(sample.washer_line(), "Load the sample line?", "This is the sample line.")
}

action import_file(file: File) {
  queue if running

  text = await Files.read_text(file) else return refuse("Save it as CSV in UTF-8, and try again.")
  imported = spreadsheet.read(text) catch e { return refuse(e.reason) }
  news = "Imported {imported.stations.size.with_noun("station", "stations")}."
  await replace_setups(imported, "Import this file?", news)
}

fn refuse(reason: Str) {
  toasts.show("That file wasn't imported. {reason}", kind: :error, duration: 20s)
}

pub view FileButtons() {
  <uploads.FileButton
    accept=".csv,text/csv"
    multiple={false}
    data-tip="Export first to see the layout"
    on.files={for file in value { import_file(file) }}
  >
    <Icon name={icons.upload}/>"Import CSV"
  </uploads.FileButton>
  <button on.click={Files.download(File([spreadsheet.write(planner.line)], "setups.csv"))}>
    <Icon name={icons.download}/>"Export CSV"
  </button>
  <menus.Menu class="icon" aria-label="More">
    view label() { <Icon name={icons.ellipsis}/> }
    <menus.MenuItem on.click={start_empty_line()}>"Start an empty line"</menus.MenuItem>
    <menus.MenuItem on.click={load_sample()}>"Load the sample line"</menus.MenuItem>
  </menus.Menu>
}
