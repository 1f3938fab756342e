// What earlier changeovers have left on the line. A plan comes from the setups alone, so it's right
// only if every station begins set up for the outgoing model.
import ./journal { Journal }
import ./logbook { Logbook, Record }
import ./plan { Step }

// `last_complete` set up the whole line, and abandoned changeovers have since made changes at the
// stations that `changed_since` names.
pub data Leftovers { last_complete: Record?, changed_since: Set<Text> }

// Whether the newest `count` records are the ones since the last complete changeover.
spec fn are_abandoned_since(closed: [Record], count: Int) -> Bool {
  0 <= count <= closed.size
    and (count == closed.size or closed[count].journal.progress().is_complete())
    and every at in 0..count { not closed[at].journal.progress().is_complete() }
}

spec fn has_changed(log: Journal, station: Text) -> Bool {
  any step: Step {
    step.phase == :fit
      and log.progress().done.has(step)
      and log.plan.stations.get(step.station)?.name == station
  }
}

fn changed_stations(log: Journal) -> List<Text> {
  claim every station: Text { result.has(station) == has_changed(log, station) }

  run = log.replay()
  made = log.plan.steps(:fit).filter(step => run.done.has(step))
  made.map(step => log.plan.stations[step.station].name)
}

pub fn Leftovers.new(book: Logbook) -> Leftovers {
  claim every count: Int {
    if are_abandoned_since(book.closed, count) {
      result.last_complete == book.closed.get(count) and every station: Text {
        result.changed_since.has(station)
          == any at in 0..count { has_changed(book.closed[at].journal, station) }
      }
    }
  }

  abandoned = book.closed.find_where(it => it.journal.replay().is_finished()) else book.closed.size
  Leftovers {
    last_complete: book.closed.get(abandoned),
    changed_since: Set.of(book.closed[..abandoned].flat_map(it => changed_stations(it.journal))),
  }
}
