// The changeover that's open, and the ones before it.
import json { Json }
import ./corrections
import ./doubts { Doubt }
import ./journal { Entry, Journal, Pacing }
import ./matching { NotedModels }
import ./plan
import ./rulebook
import ./setups { Setups }

// A browser's storage is small, and a long line's record takes about 100 KB of it.
const most_kept = 10

pub data CorrectedItem is Json { station: Text, item: Text }

// The three ids are for matching.stet, which says what their defaults mean for an early record.
// `corrected` is filled in at Close, so that later edits can't change it.
pub data Record is Json {
  key number: Int,
  started: Moment,
  journal: Journal,
  incoming_id: Int? = none,
  outgoing_id: Int? = none,
  next_id: Int = 0,
  corrected: List<CorrectedItem> = [],
}

// What Close keeps of the corrections that Line is listing, which is nothing unless the changeover
// is complete. `line` is none if the setups can't be read.
pub fn Record.corrected_items(self, line: Setups?) -> List<CorrectedItem> {
  claim if @journal.progress().is_complete()
      and line is some(setups)
      and NotedModels(self).distinct_pair(setups) is (some(from), some(to)) {
    listed = corrections.find(@journal.plan, setups.stations, from, to)
    result.size == listed.size and every at, it in listed {
      result[at].station == it.station and result[at].item == it.item
    }
  } else {
    result.is_empty()
  }

  if not @journal.replay().is_finished() { return [] }
  :compared(_, found) = corrections.check(@journal.plan, NotedModels(self), line) else return []
  found.map(it => CorrectedItem { station: it.station, item: it.item })
}

// `closed` has the newest first.
pub data Logbook is Json { open: Record? = none, closed: List<Record> = [] }

// `confirmed` is the doubt about the line that the supervisor has checked, if there was one.
pub fn Logbook.start(edit self, line: Setups, pacing: Pacing, confirmed: Doubt?, now: Moment) {
  spec is_unconfirmed = doubts.find(old self, line) is some(doubt) and confirmed != doubt

  // Nothing starts under a warning that hasn't been confirmed. Starting twice, as from two tabs,
  // never wipes out a changeover that's under way.
  claim if is_unconfirmed or old @open is not none {
    self == old self
  } else {
    @open is some(open)
      and open.journal == Journal { plan: plan.derive(line), pacing }
      and open.incoming_id == line.incoming.id
      and open.outgoing_id == line.outgoing.id
      and open.next_id == line.next_id
  }

  claim @closed == old @closed

  if @open is not none { return }
  if doubts.find(self, line) is some(doubt) and confirmed != doubt { return }
  @open = Record {
    number: (@closed.first()?.number else 0) + 1,
    started: now,
    journal: Journal { plan: plan.derive(line), pacing },
    incoming_id: line.incoming.id,
    outgoing_id: line.outgoing.id,
    next_id: line.next_id,
    corrected: [],
  }
}

// Whether this is `was` with just the open changeover's entries replaced.
spec fn Logbook.differs_by_entries(self, was: Logbook, entries: [Entry]) -> Bool {
  before = was.open else return self == was
  after = @open else return false
  @closed == was.closed
    and after.journal.entries == entries
    and Record { ..after, journal: Journal { ..after.journal, entries: before.journal.entries } }
      == before
}

pub fn Logbook.record(edit self, entry: Entry) {
  claim if old @open is some(open) and open.journal.progress().allows(entry) {
    @differs_by_entries(old self, open.journal.entries + [entry])
  } else {
    self == old self
  }

  if edit @open is some(open) { open.journal.record(entry) }
}

pub fn Logbook.undo(edit self) {
  spec entries = old @open?.journal.entries else []
  claim @differs_by_entries(old self, entries[..max(0, entries.size - 1)])

  if edit @open is some(open) { open.journal.undo() }
}

// One that's closed before its first beat has nothing to report, and isn't kept.
pub fn Logbook.close(edit self, line: Setups?) {
  claim @open is none
  claim if old @open is some(open) {
    kept = Record { ..open, corrected: open.corrected_items(line) }
    all = if open.journal.entries.has(:beat) { [kept] + old @closed } else { old @closed }
    @closed == all[..min(10, all.size)]
  } else {
    @closed == old @closed
  }

  // A correction is never passed over, whatever the setups say by the next Start.
  claim if old @open is some(open) and not open.corrected_items(line).is_empty() {
    every later: Setups {
      doubts.find(self, later) is some(doubt) and doubt.corrected == open.corrected_items(line)
    }
  }

  var record = @open.take() else return
  proof rulebook.only_beats_move(record.journal.plan, record.journal.pacing, record.journal.entries)
  record.corrected = record.corrected_items(line)
  if record.journal.entries.has(:beat) { @closed.insert(0, record) }
  @closed.truncate(most_kept)
}

// Returns every changeover, with the newest first.
pub fn Logbook.records(self) -> List<Record> {
  if @open is some(record) { [record] + @closed } else { @closed }
}
