// Predicts where the line will be held, and where each setter goes. It takes it that everything is
// fetched in time, and that a station's changes are done one after another, in the time allowed.
import ./belt { Gap, widest_gap }
import ./journal { BeatSeconds, Pacing }
import ./plan { Plan, StationPlan }
import ./setters { SetterCount, most_setters }

// A station's work, in seconds from the first beat, and the beats that it will hold the line for.
// It has no setter if it has its own crew, or nothing to change.
pub data Job { key station: Size, setter: Size?, start: Int, end: Int, held: Int }

// Returns how many beats a station has to stand empty for.
pub fn beats_needed(station: StationPlan, beat_seconds: BeatSeconds) -> Int {
  station.seconds().ceil_div(beat_seconds)
}

// Returns a job for each station, in the line's order.
pub fn schedule(plan: Plan, pacing: Pacing) -> List<Job> {
  var jobs = List<Job>(), held_so_far = 0
  var free_at = List.filled(pacing.setters else 0, 0)
  for station, planned in plan.stations {
    // A station is empty for the length of the gap, and also while another in that gap holds it.
    first_in_gap = max(0, station - pacing.gap + 1)
    beats_empty = pacing.gap + jobs[first_in_gap..].sum(job => job.held)
    due_beat = station + pacing.gap + held_so_far

    var start = (due_beat - beats_empty) * pacing.beat_seconds
    var setter: Size? = none
    if not planned.changes.is_empty() and free_at.min() is some(first_free) {
      start = max(start, first_free)
      setter = free_at.find_where(time => time <= start)
    }

    end = start + planned.seconds()
    if setter is some(busy) { free_at[busy] = end }
    held = max(0, end.ceil_div(pacing.beat_seconds) - due_beat)
    held_so_far += held
    jobs.push(Job { station, setter, start, end, held })
  }

  jobs
}

// Returns how many beats each station will hold the line for.
pub fn holds(plan: Plan, pacing: Pacing) -> List<Int> {
  claim result.size == plan.stations.size

  schedule(plan, pacing).map(job => job.held)
}

// Returns each setter's jobs, in order. A spare setter has none.
pub fn routes(plan: Plan, pacing: Pacing) -> List<List<Job>> {
  jobs = schedule(plan, pacing)
  List.filled_by(pacing.setters else 0, setter => jobs.filter(job => job.setter == setter))
}

// Returns the smallest gap at which nothing holds the line, or none if that's over the limit.
pub fn smallest_smooth_gap(plan: Plan, pacing: Pacing) -> Gap? {
  // Until something holds the line, each beat empties the next station, whatever the gap.
  jobs = schedule(plan, Pacing { ..pacing, gap: widest_gap })
  longest = jobs.map(job => job.end.ceil_div(pacing.beat_seconds) - job.station).max() else 0
  Gap.of(max(1, longest))
}

// Returns the fewest setters that hold the line no longer than a crew at every station would, or
// none if that's over the limit.
pub fn fewest_setters(plan: Plan, pacing: Pacing) -> SetterCount? {
  with_crews = holds(plan, Pacing { ..pacing, setters: none }).sum()
  for count in 1..=most_setters {
    if holds(plan, Pacing { ..pacing, setters: count }).sum() <= with_crews { return count }
  }

  none
}
