// A pretend crew for rehearsals, who take exactly the time that's allowed for each change.
import ./changeover { Changeover }
import ./journal { BeatSeconds, Entry }
import ./plan { Phase, Step }

// They fetch for a station when the last old unit is this many stations short of it.
const fetching_lead = 1

fn is_due(run: Changeover, step: Step, beat_seconds: BeatSeconds) -> Bool {
  if step.phase == :fetch { return step.station <= run.belt.moves + fetching_lead }

  // This counts the beat that's in progress, since they'll have finished by the end of it.
  beats_empty = run.beats.count(beat => beat.moves > step.station)
  work = run.plan.stations[step.station].changes[..step.change + 1]
  work.sum(change => change.seconds) <= beats_empty * beat_seconds
}

// Returns the next step that the crew finishes within this beat, or else the next beat.
pub fn next_entry(run: Changeover, beat_seconds: BeatSeconds) -> Entry {
  for step in Phase.all.flat_map(phase => run.plan.steps(phase)) {
    can_be_done = not run.done.has(step) and run.lock(step) is none
    if can_be_done and is_due(run, step, beat_seconds) { return :tick(step) }
  }

  :beat
}
