// What a journal means, written out for proofs alone. Journal.replay has to agree with it, so it
// must never call the code that does the work: one slip would then change both.
import ./belt { Gap }
import ./changeover { Beat, Changeover }
import ./journal { Entry, Pacing }
import ./plan { Plan, Step }
import ./setters { Roster }

part proofs/rulebook

// A beat that was called. `moves` is how far the belt had then gone, `done` what was ticked, and
// `waiting` the stations that it left waiting.
pub spec data Call { moves: Int, held_by: Int?, done: SpecSet<Step>, waiting: List<Int> }

// `places` has each setter's station, and is empty if every station has its own crew.
pub spec data Progress {
  plan: Plan,
  gap: Gap,
  moves: Int,
  done: SpecSet<Step>,
  calls: List<Call>,
  places: List<Size?>,
}

// Where a changeover stands after these entries. One that isn't allowed changes nothing.
pub spec fn progress(plan: Plan, pacing: Pacing, entries: [Entry]) -> Progress {
  claim result.plan == plan and result.gap == pacing.gap
  claim result.places.size == (pacing.setters else 0)

  last = entries.last() else return Progress {
    plan,
    gap: pacing.gap,
    moves: 0,
    done: SpecSet(),
    calls: [],
    places: List.filled(pacing.setters else 0, none),
  }

  before = progress(plan, pacing, entries[..entries.size - 1])
  if before.allows(last) { before.after(last) } else { before }
}

// The last old unit starts in station 0, and the first new one is the whole gap behind it.
spec fn Progress.has_old_left(self, station: Int) -> Bool { @moves > station }

spec fn Progress.has_new_reached(self, station: Int) -> Bool { @moves > station + @gap }

pub spec fn Progress.is_complete(self) -> Bool { @has_new_reached(@plan.stations.size) }

spec fn Progress.needs_setter(self, station: Int) -> Bool {
  @places.size > 0 and @has_old_left(station) and not @has_new_reached(station) and any step: Step {
    step.station == station and step.phase == :fit and @plan.calls_for(step) and not @done.has(step)
  }
}

spec fn Progress.is_waiting(self, station: Int) -> Bool {
  @needs_setter(station) and every place in @places { place != station }
}

// These are in the line's order.
spec fn Progress.waiting(self) -> List<Int> {
  range_list(0, @plan.stations.size).filter(station => @is_waiting(station))
}

// A setter whose station is finished is free.
spec fn Progress.places_kept(self) -> List<Size?> {
  @places.map(place => if place is some(station) and @needs_setter(station) { place } else { none })
}

// The lowest-numbered free setter goes to the earliest waiting station. An entry frees one setter
// or opens one station, so nobody else can go.
spec fn Progress.next_places(self) -> List<Size?> {
  opaque

  claim result.size == @places.size

  kept = @places_kept()
  setter = kept.find(none) else return kept
  station = range_list(0, @plan.stations.size).find_where(at => @is_waiting(at)) else return kept
  moved(kept, setter, station)
}

spec fn Progress.dispatched(self) -> Progress { Progress { ..self, places: @next_places() } }

spec fn moved(places: [Size?], setter: Int, station: Size) -> List<Size?> {
  List.filled_by(places.size, at => if at == setter { some(station) } else { places[at] })
}

pub spec fn Progress.allows(self, entry: Entry) -> Bool {
  match entry {
    :beat => not @is_complete()
    :tick(step) => not @done.has(step)
      and @is_unlocked(step)
      and (step.phase == :fetch or @places.is_empty() or @places.has(step.station))
    :untick(step) => @done.has(step) and @is_unlocked(step)
    :send(setter, station) => setter < @places.size and @is_waiting(station)
    :tick_all(station) => any step: Step { @is_in_reach(step, station) }
  }
}

// All done ticks what a station has left, but no change while an old unit or a setter is to come.
pub spec fn Progress.is_in_reach(self, step: Step, station: Size) -> Bool {
  can_change = @has_old_left(station) and (@places.is_empty() or @places.has(station))
  step.station == station
    and @plan.calls_for(step)
    and not @done.has(step)
    and (step.phase == :fetch or can_change)
}

spec fn Progress.done_after_all(self, station: Size) -> SpecSet<Step> {
  opaque

  claim every step: Step {
    result.has(step) == (@done.has(step) or @is_in_reach(step, station))
  }

  changes = range_list(0, @plan.stations.get(station)?.changes.size else 0)
  fetches = changes.map(change => Step { station, change, phase: :fetch })
  fits = changes.map(change => Step { station, change, phase: :fit })
  prove every step: Step {
    if @is_in_reach(step, station) { fetches[step.change] == step or fits[step.change] == step }
  }

  @done.union(SpecSet.of(fetches + fits).filter(step => @is_in_reach(step, station)))
}

pub spec fn Progress.is_unlocked(self, step: Step) -> Bool {
  if not @plan.calls_for(step) or @has_new_reached(step.station) { return false }
  (fetch, fit) = (Step { ..step, phase: :fetch }, Step { ..step, phase: :fit })
  match step.phase {
    :fetch => not @done.has(fit)
    :fit => @has_old_left(step.station) and (@done.has(fetch) or not @plan.calls_for(fetch))
  }
}

// Only a beat moves the belt or counts in the report, and a beat never ticks anything.
pub spec fn Progress.after(self, entry: Entry) -> Progress {
  match entry {
    :tick(step) => Progress { ..self, done: @done.with_key(step) }.dispatched()
    :untick(step) => Progress { ..self, done: @done.without(step) }.dispatched()
    :send(setter, station) => Progress { ..self, places: moved(@places, setter, station) }
    :tick_all(station) => Progress { ..self, done: @done_after_all(station) }.dispatched()
    :beat => @after_beat()
  }
}

// The line is held if the station in front of the first new unit has a step left.
spec fn Progress.after_beat(self) -> Progress {
  station = @moves - @gap
  is_held = any step: Step {
    step.station == station and @plan.calls_for(step) and not @done.has(step)
  }

  next = Progress { ..self, moves: if is_held { @moves } else { @moves + 1 } }.dispatched()
  held_by: Int? = if is_held { station } else { none }
  call = Call { moves: next.moves, held_by, done: @done, waiting: next.waiting() }
  Progress { ..next, calls: @calls + [call] }
}

// Whether the page's own Changeover says just what this does.
pub spec fn Progress.describes(self, run: Changeover) -> Bool {
  run.plan == @plan
    and run.belt.gap == @gap
    and run.belt.moves == @moves
    and (every step: Step { run.done.has(step) == @done.has(step) })
    and run.roster.places == @places
    and run.beats.size == @calls.size
    and every at, call in @calls { call.describes(run.beats[at], @plan) }
}

// Whether this step was one of those that held the line in this beat.
pub spec fn Call.waited_for(self, step: Step, plan: Plan) -> Bool {
  @held_by == step.station and plan.calls_for(step) and not @done.has(step)
}

pub spec fn Call.describes(self, beat: Beat, plan: Plan) -> Bool {
  if beat.moves != @moves { return false }
  if any station: Size { beat.waiting.has(station) != @waiting.has(station) } { return false }
  hold = beat.hold else return @held_by is none
  @held_by == hold.station and every step: Step {
    hold.open.count_of(step) == if @waited_for(step, plan) { 1 } else { 0 }
  }
}
