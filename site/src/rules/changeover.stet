// A changeover that's under way: where the belt and the setters are, what's been ticked off, and
// each beat so far.
import ./belt { Belt, Gap }
import ./plan { Plan, Step }
import ./setters { Roster, SetterCount }

part proofs/changeover

// A beat in which the line stood still. `open` is what the station still had to do.
pub data Hold { station: Size, open: List<Step> }

// `moves` is how far the belt had gone once this beat was called, and `waiting` has the stations
// that it left waiting for a setter.
pub data Beat { moves: Size, hold: Hold?, waiting: List<Size> = [] }

pub type Changeover {
  pub readonly plan: Plan,
  pub readonly belt: Belt,
  pub readonly done: Set<Step>,
  pub readonly beats: List<Beat>,
  pub readonly roster: Roster,
}
  // Nothing at a station has been changed while an old unit is in it, or has yet to reach it.
  claim every step in @done {
    step.phase == :fetch or step.station < @belt.last_old_place()
  }
  // A station that has a new unit in it has had all its changes.
  claim every step: Step {
    if @plan.calls_for(step) and step.station <= @belt.first_new_place() { @done.has(step) }
  }
  // Only the plan's steps are ticked, and nothing is fitted that hasn't been fetched.
  claim every step in @done { @plan.calls_for(step) }
  claim every step in @done {
    fetch = Step { ..step, phase: :fetch }
    if @plan.calls_for(fetch) { @done.has(fetch) }
  }
  // In every beat, the line either moved or was held.
  claim @beats.size == @belt.moves + @beats.count(beat => beat.hold is not none)
  // A hold is at a station of the line, the one in front of the first new unit.
  claim every beat in @beats {
    if beat.hold is some(hold) {
      hold.station < @plan.stations.size and hold.station == beat.moves - @belt.gap
    }
  }
  // No setter is at a station that has a unit in it.
  claim every place in @roster.places {
    if place is some(station) { @belt.first_new_place() < station < @belt.last_old_place() }
  }
  // Each station that needs a setter has one or is waiting, and no other does.
  claim every station: Size { @roster.covers(station) == @needs_setter(station) }

spec fn Changeover.needs_setter(self, station: Size) -> Bool {
  @roster.places.size > 0
    and @belt.first_new_place() < station < @belt.last_old_place()
    and any step: Step {
      step.station == station
        and step.phase == :fit
        and @plan.calls_for(step)
        and not @done.has(step)
    }
}

fn has_change_left(plan: Plan, done: Set<Step>, station: Size) -> Bool {
  claim result == any step: Step {
    step.station == station and step.phase == :fit and plan.calls_for(step) and not done.has(step)
  }

  station < plan.stations.size and plan.steps_at(station, :fit).any(step => not done.has(step))
}

fn fetching(step: Step) -> Step { Step { ..step, phase: :fetch } }

fn fitting(step: Step) -> Step { Step { ..step, phase: :fit } }

pub fn Changeover.new(take plan: Plan, gap: Gap, setter_count: SetterCount?) -> Changeover {
  // It begins with the last old unit in the first station, and nothing done.
  claim result.plan == old plan and result.belt.gap == gap
  claim result.belt.last_old_place() == 0 and result.done.size == 0 and result.beats.is_empty()
  claim result.roster.places == List.filled(setter_count else 0, none)

  Changeover { plan, belt: Belt { gap }, done: Set(), beats: [], roster: Roster(setter_count) }
}

// Why a step can't be ticked, or its tick can't be taken back.
pub table Lock     | reason: Str {
  not_in_plan      | "This isn't part of the changeover."
  old_unit_to_come | "The last old unit hasn't left yet."
  new_unit_entered | "A new unit has already entered."
  not_fetched      | "Fetch it first."
  already_fitted   | "It's already in place."
  no_setter        | "This station is waiting for a setter."
}

pub fn Changeover.lock(self, step: Step) -> Lock? {
  spec fetch = Step { ..step, phase: :fetch }

  // The reason that's given is true.
  claim if result is some(lock) {
    match lock {
      :not_in_plan => not @plan.calls_for(step)
      :old_unit_to_come => step.phase == :fit and step.station >= @belt.last_old_place()
      :new_unit_entered => step.station <= @belt.first_new_place()
      :not_fetched => step.phase == :fit and @plan.calls_for(fetch) and not @done.has(fetch)
      :already_fitted => step.phase == :fetch and @done.has(Step { ..step, phase: :fit })
      :no_setter => step.phase == :fit and @roster.waiting.has(step.station)
    }
  }

  if not @plan.has_step(step) { return :not_in_plan }
  slot = @belt.slot(step.station)
  if slot is :new_unit(_) { return :new_unit_entered }
  if step.phase == :fetch {
    return if @done.has(fitting(step)) { :already_fitted } else { none }
  }

  if slot is :old_unit(_) { return :old_unit_to_come }
  if @plan.has_step(fetching(step)) and not @done.has(fetching(step)) { return :not_fetched }
  if @roster.waiting.has(step.station) and not @done.has(step) { return :no_setter }
  none
}

// Ticks a step or takes its tick back. Returns false if the step is locked.
pub fn Changeover.mark(edit self, step: Step, is_done: Bool) -> Bool {
  spec is_empty = old (@belt.first_new_place() < step.station < @belt.last_old_place())
  spec fetch = Step { ..step, phase: :fetch }
  spec is_at_hand = old (@done.has(fetch) or not @plan.calls_for(fetch))
  spec is_staffed = old (@roster.places.is_empty() or @roster.places.has(step.station))

  // Whatever is at hand can be fitted in an empty station that has a crew or a setter, and what
  // isn't can always be fetched. Taking a tick back needs nobody.
  claim if @plan.calls_for(step) and step.phase == :fit {
    result == (is_empty and is_at_hand and (is_staffed or old @done.has(step)))
  }

  claim if step.phase == :fetch and not is_at_hand { result }
  claim result == (old @lock(step) is none)
  claim if result { @done.has(step) == is_done } else { identical(self, old self) }
  claim every other: Step { other == step or @done.has(other) == old @done.has(other) }
  claim @belt == old @belt and @beats == old @beats and @plan == old @plan
  claim @roster.follows_unsent(old @roster)

  if @lock(step) is not none { return false }
  if is_done { _ = @done.add(step) } else { _ = @done.swap_remove(step) }
  if step.phase == :fit and @roster.has_setters() {
    if has_change_left(@plan, @done, step.station) {
      @roster.request(step.station)
    } else {
      @roster.release(step.station)
    }
  }

  true
}

// Sends a setter to a waiting station. Returns false if there's no such setter or station.
pub fn Changeover.send(edit self, setter: Size, station: Size) -> Bool {
  @roster.send(setter, station)
}

// Returns what a station has left to do, with the fetching first.
pub fn Changeover.open_steps(self, station: Size) -> List<Step> {
  require station < @plan.stations.size
  claim every step: Step {
    result.has(step) == (@plan.calls_for(step) and step.station == station and not @done.has(step))
  }

  claim every step: Step { result.count_of(step) <= 1 }

  steps = @plan.steps_at(station, :fetch) + @plan.steps_at(station, :fit)
  steps.filter(step => not @done.has(step))
}

// Why the changes that a station has left can't be ticked, even once they've been fetched.
pub fn Changeover.station_lock(self, station: Size) -> Lock? {
  // The reason that's given is true.
  claim if result is some(lock) {
    (lock == :old_unit_to_come and station >= @belt.last_old_place())
      or (lock == :no_setter and @roster.waiting.has(station))
  }

  if @belt.slot(station) is :old_unit(_) { return :old_unit_to_come }
  if @roster.waiting.has(station) { :no_setter } else { none }
}

// Returns what All done would tick: a station's open steps, less any changes that are locked.
pub fn Changeover.steps_in_reach(self, station: Size) -> List<Step> {
  if station >= @plan.stations.size { return [] }
  is_locked = @station_lock(station) is not none
  @open_steps(station).filter(step => step.phase == :fetch or not is_locked)
}

// Ticks all that can be ticked at a station. Returns false if that's nothing.
pub fn Changeover.mark_all(edit self, station: Size) -> Bool {
  spec is_empty = old (@belt.first_new_place() < station < @belt.last_old_place())
  spec is_staffed = old (@roster.places.is_empty() or @roster.places.has(station))

  // An empty station that has a crew or a setter is finished. At any other, just the fetching is.
  claim every step: Step {
    if step.station == station and @plan.calls_for(step) {
      @done.has(step) == (old @done.has(step) or step.phase == :fetch or (is_empty and is_staffed))
    }
  }

  // It never unticks anything, or ticks another station's step.
  claim every step in old @done { @done.has(step) }
  claim every step in @done { step.station == station or old @done.has(step) }
  claim if result {
    any step in @done { not old @done.has(step) }
  } else {
    identical(self, old self)
  }

  claim @belt == old @belt and @beats == old @beats and @plan == old @plan
  claim @roster.follows_unsent(old @roster)

  steps = @steps_in_reach(station)
  if steps.is_empty() { return false }
  @done.extend(steps)

  // If the station has a setter, nothing there was locked, and so it's finished.
  @roster.release(station)
  true
}

// Whether the first new unit is just outside this step's station, and the step isn't done.
spec fn Changeover.is_in_the_way(self, step: Step) -> Bool {
  @plan.calls_for(step) and not @done.has(step) and step.station == @belt.first_new_place() + 1
}

// Returns what would hold up the line if a beat were called now.
pub fn Changeover.next_hold(self) -> Hold? {
  claim if result is none {
    every step: Step { not @is_in_the_way(step) }
  }

  claim if result is some(hold) {
    hold.open.size > 0 and hold.open[0].station == hold.station and every step: Step {
      hold.open.count_of(step) == if @is_in_the_way(step) { 1 } else { 0 }
    }
  }

  station = @belt.next_entry()
  if station < 0 or station >= @plan.stations.size { return none }
  open = @open_steps(station)
  if open.is_empty() { none } else { Hold { station, open } }
}

// However the setters have been sent, there's always a step to tick while the line is held. The
// steps run out, so the changeover can always be completed.
pub proof fn never_jams(run: Changeover) {
  claim if run.next_hold() is not none {
    any step: Step { not run.done.has(step) and run.lock(step) is none }
  }

  // If the station that's in the way is waiting, the first setter is at another that has work.
  if run.next_hold() is some(hold) {
    prove run.is_in_the_way(hold.open[0])
    can_fetch_or_fit(run, fitting(hold.open[0]))
    if run.roster.waiting.has(hold.station) { first_setter_has_work(run) }
  }
}

// It's over once the first new unit has rolled off the end of the line.
pub fn Changeover.is_finished(self) -> Bool {
  claim result == (@belt.first_new_place() >= @plan.stations.size)

  // A changeover is never called complete with work left undone.
  claim if result {
    every step: Step { @done.has(step) == @plan.calls_for(step) }
  }

  @belt.slot(@plan.stations.size) is :new_unit(_)
}

// Calls a beat, in which the line either moves or is held. Returns false if it's already finished.
pub fn Changeover.advance(edit self) -> Bool {
  spec held_by = old @next_hold()
  claim result == not old @is_finished()
  claim @belt.moves == old @belt.moves + (if result and held_by is none { 1 } else { 0 })
  claim if result {
    @beats == old @beats + [Beat { moves: @belt.moves, hold: held_by, waiting: @roster.waiting }]
  } else {
    identical(self, old self)
  }

  claim @belt.gap == old @belt.gap and @done == old @done and @plan == old @plan
  claim @roster.follows_unsent(old @roster)

  if @is_finished() { return false }
  hold = @next_hold()
  if hold is none {
    emptied = @belt.moves
    @belt.move()
    if has_change_left(@plan, @done, emptied) { @roster.request(emptied) }
  }

  @beats.push(Beat { moves: @belt.moves, hold, waiting: @roster.waiting })
  true
}

pub fn Changeover.beats_held(self) -> Int {
  claim result == @beats.count(beat => beat.hold is not none)

  @beats.size - @belt.moves
}

pub type Status = running_old | changing | blocking | ready | running_new

pub fn Changeover.status(self, station: Size) -> Status {
  spec is_empty = @belt.first_new_place() < station < @belt.last_old_place()
  spec has_work = any step: Step {
    step.station == station and @plan.calls_for(step) and not @done.has(step)
  }

  claim match result {
    :running_old => station >= @belt.last_old_place()
    :changing => is_empty and has_work and station > @belt.first_new_place() + 1
    :blocking => is_empty and has_work and station == @belt.first_new_place() + 1
    :ready => is_empty and not has_work
    :running_new => station <= @belt.first_new_place() and not has_work
  }

  match @belt.slot(station) {
    :old_unit(_) => :running_old
    :new_unit(_) => :running_new
    :empty if @open_steps(station).is_empty() => :ready
    :empty if station == @belt.next_entry() => :blocking
    :empty => :changing
  }
}
