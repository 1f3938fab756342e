// Replacing the setups all at once, and moving them to and from a spreadsheet.
import browser
import icons { Icon }
import uploads
import widgets/menus
import widgets/toasts
import ../rules/sample
import ../rules/setups { Setups }
import ../rules/spreadsheet
import ../state/planner

fn replace_setups(replacement: Setups, news: Str) {
  if planner.change(line => line.replace_with(replacement)) {
    toasts.show("{news} Undo brings back what was here.", kind: :success)
  }
}

action import_file(file: File) {
  queue if running

  text = await Files.read_text(file) else return refuse("Save it as CSV in UTF-8, and try again.")
  imported = spreadsheet.read(text) catch e { return refuse(e.reason) }
  replace_setups(imported, "Imported {imported.stations.size.with_noun("station", "stations")}.")
}

fn refuse(reason: Str) {
  toasts.show("That file wasn't imported. {reason}", kind: :error, duration: 20s)
}

pub view FileButtons() {
  <uploads.FileButton
    accept=".csv,text/csv"
    multiple={false}
    data-tip="Export first to see the layout"
    on.files={for file in value { import_file(file) }}
  >
    <Icon name={icons.upload}/>"Import CSV"
  </uploads.FileButton>
  <button on.click={Files.download(File([spreadsheet.write(planner.line)], "setups.csv"))}>
    <Icon name={icons.download}/>"Export CSV"
  </button>
  <menus.Menu class="icon" aria-label="More">
    view label() { <Icon name={icons.ellipsis}/> }
    <menus.MenuItem on.click={replace_setups(Setups("Model A", "Model B"), "The line is empty.")}>
      "Start an empty line"
    </menus.MenuItem>
    <menus.MenuItem on.click={replace_setups(sample.washer_line(), "This is the sample line.")}>
      "Load the sample line"
    </menus.MenuItem>
  </menus.Menu>
}
