// What a journal means, written out for proofs alone. Journal.replay has to agree with it, so it
// must never call the code that does the work: one slip would then change both.
import ./belt { Gap }
import ./changeover { Beat, Changeover }
import ./journal { Entry }
import ./plan { Plan, Step }

// A beat that was called. `moves` is how far the belt had then gone, and `done` what was ticked.
pub spec data Call { moves: Int, held_by: Int?, done: SpecSet<Step> }

pub spec data Progress { plan: Plan, gap: Gap, moves: Int, done: SpecSet<Step>, calls: List<Call> }

// Where a changeover stands after these entries. One that isn't allowed changes nothing.
pub spec fn progress(plan: Plan, gap: Gap, entries: [Entry]) -> Progress {
  claim result.plan == plan and result.gap == gap

  last = entries.last() else return Progress { plan, gap, moves: 0, done: SpecSet(), calls: [] }
  before = progress(plan, gap, entries[..entries.size - 1])
  if before.allows(last) { before.after(last) } else { before }
}

// The last old unit starts in station 0, and the first new one is the whole gap behind it.
spec fn Progress.has_old_left(self, station: Int) -> Bool { @moves > station }

spec fn Progress.has_new_reached(self, station: Int) -> Bool { @moves > station + @gap }

pub spec fn Progress.is_complete(self) -> Bool { @has_new_reached(@plan.stations.size) }

pub spec fn Progress.allows(self, entry: Entry) -> Bool {
  match entry {
    :beat => not @is_complete()
    :tick(step) => not @done.has(step) and @is_unlocked(step)
    :untick(step) => @done.has(step) and @is_unlocked(step)
  }
}

pub spec fn Progress.is_unlocked(self, step: Step) -> Bool {
  if not @plan.calls_for(step) or @has_new_reached(step.station) { return false }
  (fetch, fit) = (Step { ..step, phase: :fetch }, Step { ..step, phase: :fit })
  match step.phase {
    :fetch => not @done.has(fit)
    :fit => @has_old_left(step.station) and (@done.has(fetch) or not @plan.calls_for(fetch))
  }
}

// Only a beat moves the belt or counts in the report, and a beat never ticks anything.
pub spec fn Progress.after(self, entry: Entry) -> Progress {
  match entry {
    :tick(step) => Progress { ..self, done: @done.with_key(step) }
    :untick(step) => Progress { ..self, done: @done.without(step) }
    :beat => Progress { ..self, moves: @next_call().moves, calls: @calls + [@next_call()] }
  }
}

// The line is held if the station in front of the first new unit has a step left.
spec fn Progress.next_call(self) -> Call {
  station = @moves - @gap
  is_held = any step: Step {
    step.station == station and @plan.calls_for(step) and not @done.has(step)
  }

  if is_held { return Call { moves: @moves, held_by: station, done: @done } }
  Call { moves: @moves + 1, held_by: none, done: @done }
}

// Whether the page's own Changeover says just what this does.
pub spec fn Progress.describes(self, run: Changeover) -> Bool {
  run.plan == @plan
    and run.belt.gap == @gap
    and run.belt.moves == @moves
    and (every step: Step { run.done.has(step) == @done.has(step) })
    and run.beats.size == @calls.size
    and every at, call in @calls { call.describes(run.beats[at], @plan) }
}

// Whether this step was one of those that held the line in this beat.
pub spec fn Call.waited_for(self, step: Step, plan: Plan) -> Bool {
  @held_by == step.station and plan.calls_for(step) and not @done.has(step)
}

pub spec fn Call.describes(self, beat: Beat, plan: Plan) -> Bool {
  if beat.moves != @moves { return false }
  hold = beat.hold else return @held_by is none
  @held_by == hold.station and every step: Step {
    hold.open.count_of(step) == if @waited_for(step, plan) { 1 } else { 0 }
  }
}
