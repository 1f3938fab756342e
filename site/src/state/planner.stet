// The planner's work, which is saved in the browser.
import json { Json }
import storage
import extra/undo
import widgets/toasts
import ../rules/belt { Gap }
import ../rules/journal { BeatSeconds, Journal, Pacing }
import ../rules/matching { NotedModels }
import ../rules/plan
import ../rules/sample
import ../rules/setters { SetterCount }
import ../rules/setups { Item, Name, Setups, Station }

data Draft is Json { setups: Setups, pacing: Pacing }

fn first_draft() -> Draft {
  Draft { setups: sample.washer_line(), pacing: Pacing { gap: 2, beat_seconds: 60 } }
}

pub var history = undo.History<Setups>.new(max_steps: 200)
var open_station_id: Int? = none

// After another tab's edit, an Undo here would erase that tab's work.
live store =
  storage.slot("draft", first_draft(), area: :unsent, on.outside_change: @history.clear())

// If the saved setups can't be read, `line` is the sample, and `readable_line` is none.
pub live line = @store.value.setups
pub live readable_line: Setups? = if @store.is_unreadable { none } else { @line }
pub live pacing = @store.value.pacing
pub live work = plan.derive(@line)

pub live open_station: Station? =
  @line.stations.first_where(it => it.id == @open_station_id) else @line.stations.first()

// This is the changeover that would begin if it were started now.
pub live upcoming = Journal { plan: @work, pacing: @pacing }

// A tab that's been frozen, or come Back to, may have missed another's save. This takes that up.
pub fn catch_up() { @store.read_again() }

// The setups are saved whole, so an edit to any but the latest would erase another tab's work.
fn latest_line() -> Setups {
  catch_up()
  @line
}

pub fn set_gap(gap: Gap) { @store.change(draft => draft.pacing.gap = gap) }

pub fn set_beat_seconds(seconds: BeatSeconds) {
  @store.change(draft => draft.pacing.beat_seconds = seconds)
}

pub fn set_setters(count: SetterCount?) { @store.change(draft => draft.pacing.setters = count) }

// An open changeover remembers a model's id, so not even Undo may free one for another model.
fn save(edited: Setups) {
  @store.change(draft => {
    draft.setups = Setups { ..edited, next_id: max(edited.next_id, draft.setups.next_id) }
  })
}

// Makes one edit that can be undone. Returns false, and says why, if it would repeat a name.
pub fn change(make_change: fn(edit Setups)) -> ignorable Bool {
  var edited = latest_line()
  make_change(edit edited)
  if edited.name_repeated_since(@line) is some(name) {
    toasts.show("The name {name} is already in use.", kind: :warning)
    return false
  }

  if edited != @line {
    @history.record(@line)
    save(edited)
  }

  true
}

pub fn change_item(id: Int, make_change: fn(edit Item)) {
  change(edited => edited.change_item(id, make_change))
}

pub fn undo_edit() {
  var edited = latest_line()
  if @history.undo(edit edited) { save(edited) }
}

pub fn redo_edit() {
  var edited = latest_line()
  if @history.redo(edit edited) { save(edited) }
}

pub fn open(station_id: Int) {
  @open_station_id = station_id
  Window.scroll_into_view("station-editor")
}

pub fn add_station(name: Name) {
  was_added = change(edited => _ = edited.add_station(name))
  if was_added and @line.stations.last() is some(station) { open(station.id) }
}

// Once a changeover is complete, its new model is the one that the next has to change from.
pub fn choose_next_outgoing(noted: NotedModels) {
  // The sample is then only standing in, and mustn't be saved as the planner's own.
  if @readable_line is none { return }
  model = noted.loose_incoming(@line) else {
    name = noted.incoming.name
    toasts.show("The line now builds {name}, which is no longer in the setups.", kind: :warning)
    return
  }

  change(edited => edited.make_outgoing(model.id))
  toasts.show("The line now builds {model.name}, so the next changeover starts from that.")
}
