// What's happening on the shop floor. A real changeover is saved in the browser. A rehearsal goes
// by the same rules, but stays in this tab and is never saved.
import storage
import ../rules/crew
import ../rules/journal { Entry, Journal }
import ../rules/logbook { Logbook }
import ./planner

const pause_before_beat = 1s
const pause_before_tick = 600ms

live store = storage.slot("logbook", Logbook {}, area: :unsent)

pub var rehearsal: Journal? = none
pub var is_crew_working = false

pub live is_unreadable = @store.is_unreadable
pub live book = @store.value
pub live active: Journal? = @rehearsal else @book.open?.journal

pub live is_plan_outdated =
  @active is some(active) and (active.plan != planner.work or active.pacing != planner.pacing)

pub fn start() {
  (upcoming, incoming_id, now) = (planner.upcoming, planner.line.incoming.id, Clock.now())
  @store.change(saved => saved.start(upcoming, incoming_id, now))
}

// In a rehearsal, doing anything by hand takes over from the crew.
pub fn record(entry: Entry) {
  @is_crew_working = false
  if edit @rehearsal is some(practice) { return practice.record(entry) }
  @store.change(saved => saved.record(entry))
}

pub fn undo() {
  @is_crew_working = false
  if edit @rehearsal is some(practice) { return practice.undo() }
  @store.change(saved => saved.undo())
}

pub fn close() {
  open = @book.open else return
  run = open.journal.replay()
  @store.change(saved => saved.close())
  if run.is_finished() { planner.start_next_from(open.incoming_id, run.plan.incoming) }
}

pub fn rehearse() {
  @rehearsal = planner.upcoming
  @is_crew_working = true
}

pub fn toggle_crew() { @is_crew_working = not @is_crew_working }

pub fn end_rehearsal() {
  @rehearsal = none
  @is_crew_working = false
}

fn next_crew_entry() -> Entry? {
  practice = try @rehearsal
  run = practice.replay()
  if run.is_finished() { none } else { crew.next_entry(run, practice.pacing.beat_seconds) }
}

task play_rehearsal {
  run while @is_crew_working

  while next_crew_entry() is some(entry) {
    await sleep(if entry == :beat { pause_before_beat } else { pause_before_tick })
    if edit @rehearsal is some(practice) { practice.record(entry) }
  }
}
