// A pretend crew for rehearsals, who take exactly the time that's allowed for each change.
import ./changeover { Changeover }
import ./journal { BeatSeconds, Entry, Journal }
import ./plan { Phase, Step }

// They fetch for a station when the last old unit is this many stations short of it.
const fetching_lead = 1

fn is_due(run: Changeover, step: Step, beat_seconds: BeatSeconds) -> Bool {
  if step.phase == :fetch { return step.station <= run.belt.moves + fetching_lead }

  // This counts the beat that's in progress, since they'll have finished by the end of it.
  beats_empty = run.beats.count(beat => beat.moves > step.station)
  work = run.plan.stations[step.station].changes[..step.change + 1]
  work.sum(change => change.seconds) <= beats_empty * beat_seconds
}

fn first_due(log: Journal, run: Changeover, phase: Phase) -> Step? {
  for step in run.plan.steps(phase) {
    can_be_done = not run.done.has(step) and run.lock(step) is none
    if can_be_done and is_due(run, step, log.pacing.beat_seconds) { return step }
  }

  none
}

// Returns when each setter began the change that they're on, in seconds from the first beat. It
// goes by the journal and not the routes, since someone who took over may have sent them elsewhere.
fn start_times(log: Journal) -> List<Int> {
  var run = Changeover(log.plan, log.pacing.gap, log.pacing.setters)
  var began = List.filled(run.roster.places.size, 0), now = 0
  for entry in log.entries {
    (places, next_beat) = (copy run.roster.places, run.beats.size * log.pacing.beat_seconds)
    ticked: List<Step> = match entry {
      :tick(step) => [step]
      :tick_all(station) => run.steps_in_reach(station)
      :beat | :untick(_) | :send(_, _) => []
    }

    if not journal.apply(edit run, entry) { continue }
    if entry == :beat { now = next_beat }
    for step in ticked.filter(step => step.phase == :fit) {
      setter = places.find(step.station) else continue

      // A change that's ticked by hand can be early or late, but it's still within this beat.
      now = (began[setter] + log.plan.change(step).seconds).clamp(now, next_beat)
      began[setter] = now
    }

    for setter, place in run.roster.places {
      if place != places[setter] { began[setter] = now }
    }
  }

  began
}

// Returns the change that a setter finishes first, if that's within this beat. The lowest number
// wins a tie, and so is the first to be free, as in the forecast.
fn next_by_setter(log: Journal, run: Changeover) -> Step? {
  began = start_times(log)
  var under_way = List<(Int, Step)>()
  for setter, place in run.roster.places {
    station = place else continue
    step = run.open_steps(station)[0]
    under_way.push((began[setter] + log.plan.change(step).seconds, step))
  }

  (end, first) = try under_way.min_by(((time, _)) => time)
  if end <= run.beats.size * log.pacing.beat_seconds { first } else { none }
}

// Returns the next step that the crew finishes within this beat, or else the next beat. Returns
// none once the changeover is complete.
pub fn next_entry(log: Journal) -> Entry? {
  run = log.replay()
  if run.is_finished() { return none }
  if first_due(log, run, :fetch) is some(step) { return :tick(step) }

  // Everything for the empty stations has now been fetched, so they have only changes left.
  change = if run.roster.has_setters() {
    next_by_setter(log, run)
  } else {
    first_due(log, run, :fit)
  }

  if change is some(step) { :tick(step) } else { :beat }
}
