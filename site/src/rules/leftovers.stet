// What earlier changeovers have left on the line. A plan comes from the setups alone, so it's right
// only if every station begins set up for the outgoing model.
import ./journal { Journal }
import ./logbook { Logbook, Record }
import ./plan { Change, Step }

// A change that was ticked off, as its own changeover's plan had it.
pub data MadeChange { station: Text, change: Change }

// `last_complete` set up the whole line, and `made_since` is what abandoned changeovers have done
// to it. The oldest changeover comes first, and each is in the line's order.
pub data Leftovers { last_complete: Record?, made_since: List<MadeChange> }

// Whether the newest `count` records are the ones since the last complete changeover.
spec fn are_abandoned_since(closed: [Record], count: Int) -> Bool {
  0 <= count <= closed.size
    and (count == closed.size or closed[count].journal.progress().is_complete())
    and every at in 0..count { not closed[at].journal.progress().is_complete() }
}

spec fn has_made(log: Journal, made: MadeChange) -> Bool {
  any step: Step {
    step.phase == :fit
      and log.progress().done.has(step)
      and log.plan.stations.get(step.station) is some(station)
      and station.name == made.station
      and station.changes.get(step.change) == made.change
  }
}

fn changes_made(log: Journal) -> List<MadeChange> {
  claim every made: MadeChange { result.has(made) == has_made(log, made) }

  run = log.replay()
  fitted = log.plan.steps(:fit).filter(step => run.done.has(step))
  fitted.map(step => MadeChange {
    station: log.plan.stations[step.station].name,
    change: log.plan.change(step),
  })
}

pub fn Leftovers.new(book: Logbook) -> Leftovers {
  claim every count: Int {
    if are_abandoned_since(book.closed, count) {
      result.last_complete == book.closed.get(count) and every made: MadeChange {
        result.made_since.has(made)
          == any at in 0..count { has_made(book.closed[at].journal, made) }
      }
    }
  }

  abandoned = book.closed.find_where(it => it.journal.replay().is_finished()) else book.closed.size
  var made_since = List<MadeChange>()
  for at in reverse 0..abandoned {
    invariant every made: MadeChange {
      made_since.has(made)
        == any older in at..abandoned { has_made(book.closed[older].journal, made) }
    }

    made_since.append(changes_made(book.closed[at].journal))
  }

  Leftovers { last_complete: book.closed.get(abandoned), made_since }
}
