// Predicts where the line will be held. It takes it that everything is fetched in time, that each
// station has its own crew, and that they do its changes one after another, in the time allowed.
import ./belt { Gap }
import ./journal { BeatSeconds, Pacing }
import ./plan { Plan, StationPlan }

// Returns how many beats a station has to stand empty for.
pub fn beats_needed(station: StationPlan, beat_seconds: BeatSeconds) -> Int {
  station.seconds().ceil_div(beat_seconds)
}

// Returns how many beats each station will hold the line for.
pub fn holds(plan: Plan, pacing: Pacing) -> List<Int> {
  claim result.size == plan.stations.size

  var held = List<Int>()
  for station in plan.stations {
    // A station is empty for the length of the gap, and also while another in that gap holds it.
    first_in_gap = max(0, held.size - pacing.gap + 1)
    beats_empty = pacing.gap + held[first_in_gap..].sum()
    held.push(max(0, beats_needed(station, pacing.beat_seconds) - beats_empty))
  }

  held
}

// Returns the smallest gap at which nothing holds the line, or none if that's over the limit.
pub fn smallest_smooth_gap(plan: Plan, beat_seconds: BeatSeconds) -> Gap? {
  longest = plan.stations.map(station => beats_needed(station, beat_seconds)).max() else 0
  Gap.of(max(1, longest))
}
