// Predicts where the line will be held, and where each setter goes. It takes it that everything is
// fetched in time, and that a station's changes are done one after another, in the time allowed.
import ./belt { Gap, widest_gap }
import ./journal { BeatSeconds, Pacing }
import ./plan { Plan, StationPlan }
import ./setters { SetterCount, most_setters }

// A station's work, in seconds from the first beat, and the beats that it will hold the line for.
// It has no setter if it has its own crew, or nothing to change.
pub data Job { key station: Size, setter: Size?, start: Int, end: Int, held: Int }

// Returns how many beats a station has to stand empty for.
pub fn beats_needed(station: StationPlan, beat_seconds: BeatSeconds) -> Int {
  station.seconds().ceil_div(beat_seconds)
}

// With setters, one of them has each station that has changes, for as long as those take.
spec fn does_the_work(job: Job, planned: StationPlan, pacing: Pacing) -> Bool {
  job.end == job.start + planned.changes.sum(change => change.seconds) and match job.setter {
    some(setter) => setter < (pacing.setters else 0) and not planned.changes.is_empty()
    none => pacing.setters is none or planned.changes.is_empty()
  }
}

// Returns the beat, counting from 0, in which the first new unit enters this place. Each beat
// before it was a move, or a hold at this station or an earlier one.
spec fn entry_beat(jobs: [Job], gap: Gap, place: Int) -> Int {
  require place < jobs.size

  place + gap + jobs[..max(0, place + 1)].sum(job => job.held)
}

// The last old unit leaves a station as the first new one enters the place that's a gap behind.
spec fn is_in_gap(jobs: [Job], station: Int, pacing: Pacing) -> Bool {
  require 0 <= station < jobs.size

  emptied = entry_beat(jobs, pacing.gap, station - pacing.gap) * pacing.beat_seconds
  entered = entry_beat(jobs, pacing.gap, station) * pacing.beat_seconds
  emptied <= jobs[station].start and jobs[station].end <= entered
}

// No setter is at two stations at once.
spec fn never_overlap(jobs: [Job]) -> Bool {
  every later, job in jobs {
    every earlier in 0..later {
      if job.setter is not none and jobs[earlier].setter == job.setter {
        jobs[earlier].end <= job.start
      }
    }
  }
}

// Returns a job for each station, in the line's order.
pub fn schedule(plan: Plan, pacing: Pacing) -> List<Job> {
  claim result.size == plan.stations.size
  claim every at, job in result {
    job.station == at
      and does_the_work(job, plan.stations[at], pacing)
      and is_in_gap(result, at, pacing)
  }

  claim never_overlap(result)

  var jobs = List<Job>(), held_so_far = 0
  var free_at = List.filled(pacing.setters else 0, 0)
  for station, planned in plan.stations {
    invariant jobs.size == station and held_so_far == jobs.sum(job => job.held)
    invariant every at, job in jobs {
      job.station == at
        and does_the_work(job, plan.stations[at], pacing)
        and is_in_gap(jobs, at, pacing)
    }

    invariant never_overlap(jobs) and every job in jobs {
      if job.setter is some(who) { who < free_at.size and job.end <= free_at[who] }
    }

    // A station is empty for the length of the gap, and also while another in that gap holds it.
    first_in_gap = max(0, station - pacing.gap + 1)
    beats_empty = pacing.gap + jobs[first_in_gap..].sum(job => job.held)
    due_beat = station + pacing.gap + held_so_far

    var start = (due_beat - beats_empty) * pacing.beat_seconds
    var setter: Size? = none
    if not planned.changes.is_empty() and free_at.min() is some(first_free) {
      start = max(start, first_free)
      setter = free_at.find_where(time => time <= start)
    }

    end = start + planned.seconds()
    if setter is some(busy) { free_at[busy] = end }
    held = max(0, end.ceil_div(pacing.beat_seconds) - due_beat)
    held_so_far += held
    jobs.push(Job { station, setter, start, end, held })
  }

  jobs
}

// Returns how many beats each station will hold the line for.
pub fn holds(plan: Plan, pacing: Pacing) -> List<Int> {
  claim result.size == plan.stations.size

  schedule(plan, pacing).map(job => job.held)
}

// Returns each setter's jobs, in order. A spare setter has none.
pub fn routes(plan: Plan, pacing: Pacing) -> List<List<Job>> {
  claim result.size == (pacing.setters else 0)
  claim every setter, route in result {
    route == schedule(plan, pacing).filter(job => job.setter == setter)
  }

  jobs = schedule(plan, pacing)
  List.filled_by(pacing.setters else 0, setter => jobs.filter(job => job.setter == setter))
}

// Returns the smallest gap at which nothing holds the line, or none if that's over the limit.
pub fn smallest_smooth_gap(plan: Plan, pacing: Pacing) -> Gap? {
  // Until something holds the line, each beat empties the next station, whatever the gap.
  jobs = schedule(plan, Pacing { ..pacing, gap: widest_gap })
  longest = jobs.map(job => job.end.ceil_div(pacing.beat_seconds) - job.station).max() else 0
  Gap.of(max(1, longest))
}

// Returns the fewest setters that hold the line no longer than a crew at every station would, or
// none if that's over the limit.
pub fn fewest_setters(plan: Plan, pacing: Pacing) -> SetterCount? {
  with_crews = holds(plan, Pacing { ..pacing, setters: none }).sum()
  for count in 1..=most_setters {
    if holds(plan, Pacing { ..pacing, setters: count }).sum() <= with_crews { return count }
  }

  none
}
