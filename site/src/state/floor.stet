// What's happening on the shop floor, which is saved in the browser.
import storage
import ../rules/journal { Entry, Journal }
import ../rules/logbook { Logbook }
import ./planner

live store = storage.slot("logbook", Logbook {}, area: :unsent)

pub live book = @store.value
pub live active: Journal? = @book.open?.journal

pub live is_plan_outdated = @book.open is some(open)
  and (open.journal.plan != planner.work or open.journal.pacing != planner.pacing)

pub fn start() {
  (upcoming, now) = (planner.upcoming, Clock.now())
  @store.change(saved => saved.start(upcoming, now))
}

pub fn record(entry: Entry) {
  @store.change(saved => if edit saved.open is some(open) { open.journal.record(entry) })
}

pub fn undo() {
  @store.change(saved => if edit saved.open is some(open) { open.journal.undo() })
}

pub fn close() { @store.change(saved => saved.close()) }
