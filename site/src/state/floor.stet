// What's happening on the shop floor. A real changeover is saved in the browser. A rehearsal goes
// by the same rules, but stays in this tab and is never saved.
import storage
import widgets/toasts
import ../rules/crew
import ../rules/doubts { Doubt }
import ../rules/ignored_model
import ../rules/journal { Entry, Journal }
import ../rules/logbook { Logbook }
import ../rules/matching { NotedModels }
import ./planner

const pause_before_beat = 1s
const pause_before_tick = 600ms

live store = storage.slot("logbook", Logbook {}, area: :unsent)

pub var rehearsal: Journal? = none
pub var is_crew_working = false

pub live is_unreadable = @store.is_unreadable
pub live book = @store.value
pub live active: Journal? = @rehearsal else @book.open?.journal

pub live doubt: Doubt? = if @book.open is none { doubts.find(@book, planner.line) } else { none }

pub live ignored_model_name: Text? = if @book.open is some(open) {
  ignored_model.find_name(open, planner.line)
} else {
  none
}

pub live is_plan_outdated =
  @active is some(active) and (active.plan != planner.work or active.pacing != planner.pacing)

// A press is about the changeover that's on screen. So if this tab has missed another's save, it
// only catches up, and returns false.
fn save(make_change: pure fn(edit Logbook)) -> ignorable Bool {
  shown = copy @book
  was_current = @store.change(saved => {
    if saved != shown { return false }
    make_change(edit saved)
    true
  })

  if not was_current { report_missed_save() }
  was_current
}

fn report_missed_save() {
  toasts.show("Another tab had moved on, so that wasn't recorded.", kind: :warning)
}

// Start and Close also go by the setups, of which this tab may have missed another's save too. So
// this catches up with those first, and saves only if what `shown` reads of them is still the same.
fn save_by_setups<T: Equal + Owned>(
  shown: fn() -> T,
  make_change: pure fn(edit Logbook),
) -> ignorable Bool {
  before = shown()
  planner.catch_up()
  if shown() != before {
    report_missed_save()
    return false
  }

  // This check is what proves app.stet's claim that a rehearsal saves nothing. Catching up may run
  // a handler, after which the prover no longer knows what a var holds, so it can't come any
  // earlier.
  if @rehearsal is not none { panic("a rehearsal has no Start, Close or Abandon button") }
  save(make_change)
}

pub fn start(confirmed: Doubt?) {
  (line, pacing, now) = (copy planner.line, planner.pacing, Clock.now())
  save_by_setups(() => planner.line, saved => saved.start(line, pacing, confirmed, now))
}

// In a rehearsal, doing anything by hand takes over from the crew.
pub fn record(entry: Entry) {
  @is_crew_working = false
  if edit @rehearsal is some(practice) { return practice.record(entry) }
  save(saved => saved.record(entry))
}

pub fn undo() {
  @is_crew_working = false
  if edit @rehearsal is some(practice) { return practice.undo() }
  save(saved => saved.undo())
}

pub fn close() {
  open = @book.open else return
  line = copy planner.readable_line
  was_closed =
    save_by_setups(() => open.corrected_items(planner.readable_line), saved => saved.close(line))
  if was_closed and open.journal.replay().is_finished() {
    planner.choose_next_outgoing(NotedModels(open))
  }
}

pub fn rehearse() {
  @rehearsal = planner.upcoming
  @is_crew_working = true
}

pub fn toggle_crew() { @is_crew_working = not @is_crew_working }

pub fn end_rehearsal() {
  @rehearsal = none
  @is_crew_working = false
}

fn next_crew_entry() -> Entry? { crew.next_entry(try @rehearsal) }

task play_rehearsal {
  run while @is_crew_working

  while next_crew_entry() is some(entry) {
    await sleep(if entry == :beat { pause_before_beat } else { pause_before_tick })
    if edit @rehearsal is some(practice) { practice.record(entry) }
  }
}
