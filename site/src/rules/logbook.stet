// The changeover that's open, and the ones before it.
import json { Json }
import ./journal { Journal }

// A browser's storage is small, and a long line's record takes about 100 KB of it.
const most_kept = 10

pub data Record is Json { key number: Int, started: Moment, journal: Journal }

// `closed` has the newest first.
pub data Logbook is Json { open: Record? = none, closed: List<Record> = [] }

pub fn Logbook.start(edit self, journal: Journal, now: Moment) {
  // Starting twice, as from two tabs, never wipes out a changeover that's under way.
  claim if old @open is not none { self == old self } else { @open?.journal == journal }

  if @open is not none { return }
  number = (@closed.first()?.number else 0) + 1
  @open = Record { number, started: now, journal }
}

// One that's closed before its first beat has nothing to report, and isn't kept.
pub fn Logbook.close(edit self) {
  record = @open.take() else return
  if record.journal.entries.has(:beat) { @closed.insert(0, record) }
  @closed.truncate(most_kept)
}

// Returns every changeover, with the newest first.
pub fn Logbook.records(self) -> List<Record> {
  if @open is some(record) { [record] + @closed } else { @closed }
}
