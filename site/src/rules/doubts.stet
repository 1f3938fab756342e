// A plan comes from the setups alone, so it's right only if every station begins set up for the
// outgoing model. This finds the reasons that closed changeovers give to doubt that.
import ./journal { Journal }
import ./logbook { CorrectedItem, Logbook, Record }
import ./matching { NotedModels }
import ./plan { Change, Step }
import ./setups { Model, Setups }

// A change that was ticked off, as its own changeover's plan had it.
pub data MadeChange { station: Text, change: Change }

// `last_complete` set up the whole line, and `made_since` is what abandoned changeovers have done
// to it. The oldest changeover comes first, and each is in the line's order.
data Evidence { last_complete: Record?, made_since: List<MadeChange> }

// Whether the newest `count` records are the ones since the last complete changeover.
spec fn are_abandoned_since(closed: [Record], count: Int) -> Bool {
  0 <= count <= closed.size
    and (count == closed.size or closed[count].journal.progress().is_complete())
    and every at in 0..count { not closed[at].journal.progress().is_complete() }
}

spec fn has_made(log: Journal, made: MadeChange) -> Bool {
  any step: Step {
    step.phase == :fit
      and log.progress().done.has(step)
      and log.plan.stations.get(step.station) is some(station)
      and station.name == made.station
      and station.changes.get(step.change) == made.change
  }
}

fn changes_made(log: Journal) -> List<MadeChange> {
  claim every made: MadeChange { result.has(made) == has_made(log, made) }

  run = log.replay()
  fitted = log.plan.steps(:fit).filter(step => run.done.has(step))
  fitted.map(step => MadeChange {
    station: log.plan.stations[step.station].name,
    change: log.plan.change(step),
  })
}

fn Evidence.new(book: Logbook) -> Evidence {
  claim every count: Int {
    if are_abandoned_since(book.closed, count) {
      result.last_complete == book.closed.get(count) and every made: MadeChange {
        result.made_since.has(made)
          == any at in 0..count { has_made(book.closed[at].journal, made) }
      }
    }
  }

  abandoned = book.closed.find_where(it => it.journal.replay().is_finished()) else book.closed.size
  var made_since = List<MadeChange>()
  for at in reverse 0..abandoned {
    invariant every made: MadeChange {
      made_since.has(made)
        == any older in at..abandoned { has_made(book.closed[older].journal, made) }
    }

    made_since.append(changes_made(book.closed[at].journal))
  }

  Evidence { last_complete: book.closed.get(abandoned), made_since }
}

// Why the line may not be set up for `model`. `other_built` names the model that the last complete
// changeover was to, if that's another, and `corrected` has the items whose setups were corrected
// during it. `latest_number` is the last closed changeover's, so the same reasons make a new doubt
// once the line has run again.
pub data Doubt {
  model: Model,
  other_built: Text?,
  corrected: List<CorrectedItem>,
  made_since: List<MadeChange>,
  latest_number: Int?,
}

pub fn find(book: Logbook, line: Setups) -> Doubt? {
  spec known = Evidence(book)
  spec is_other_model =
    known.last_complete is some(last) and NotedModels(last).loose_incoming(line) != line.outgoing
  spec was_corrected = known.last_complete is some(last) and not last.corrected.is_empty()

  claim (result is not none) == (is_other_model or was_corrected or not known.made_since.is_empty())
  claim if result is some(found) {
    found.model == line.outgoing
      and found.corrected == (known.last_complete?.corrected else [])
      and found.made_since == known.made_since
      and (found.other_built is not none) == is_other_model
  }

  // A line that's just been left half changed is never taken on trust, whatever the setups say.
  claim if book.closed.first() is some(latest) and not latest.journal.progress().is_complete() {
    every made: MadeChange {
      if has_made(latest.journal, made) { result is not none }
    }
  }

  evidence = Evidence(book)
  corrected = evidence.last_complete?.corrected else []
  var other_built: Text? = none
  if evidence.last_complete is some(last)
      and NotedModels(last).loose_incoming(line) != line.outgoing {
    other_built = last.journal.plan.incoming
  }

  if other_built is none and corrected.is_empty() and evidence.made_since.is_empty() { return none }
  Doubt {
    model: line.outgoing,
    other_built,
    corrected,
    made_since: evidence.made_since,
    latest_number: book.closed.first()?.number,
  }
}
