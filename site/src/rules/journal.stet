// A changeover is saved as the list of what the supervisor did. It's rebuilt by putting each entry
// through the rules again, so nothing that's been saved can break them.
import json { Json }
import ./belt { Gap }
import ./changeover { Changeover }
import ./plan { Plan, Step }
import ./rulebook { Progress }
import ./setters { SetterCount }

pub type BeatSeconds = Int where 1 <= it <= 3600, "must be from 1 to 3,600 seconds"

// With no number of setters, every station has its own crew.
pub data Pacing is Json { gap: Gap, beat_seconds: BeatSeconds, setters: SetterCount? = none }

// A press of All done is a single `tick_all`, so that one Undo takes it back.
pub type Entry =
  | beat
  | tick(Step)
  | untick(Step)
  | send(setter: Size, station: Size)
  | tick_all(station: Size)

pub Entry is Json

// It has its own copy of the plan, so later edits to the setups can't disturb it.
pub data Journal is Json { plan: Plan, pacing: Pacing, entries: List<Entry> = [] }

pub spec fn Journal.progress(self) -> Progress { rulebook.progress(@plan, @pacing, @entries) }

// Whether every entry took effect. Only editing the saved text by hand can make this false.
pub spec fn Journal.has_no_refusals(self) -> Bool {
  every at, entry in @entries {
    rulebook.progress(@plan, @pacing, @entries[..at]).allows(entry)
  }
}

// Returns false if the rules refuse the entry.
pub fn apply(edit run: Changeover, entry: Entry) -> Bool {
  claim every was: Progress {
    if was.describes(old run) {
      result == was.allows(entry) and (if result { was.after(entry) } else { was }).describes(run)
    }
  } by {
    rulebook.setters_agree(was, entry, old run, run)
    prove result == was.allows(entry)
    prove if result { was.after(entry).moves == run.belt.moves }
    prove if result { was.after(entry).places == run.roster.places }
  }

  match entry {
    :beat => run.advance()
    :tick(step) => not run.done.has(step) and run.mark(step, true)
    :untick(step) => run.done.has(step) and run.mark(step, false)
    :send(setter, station) => run.send(setter, station)
    :tick_all(station) => run.mark_all(station)
  }
}

pub fn Journal.replay(self) -> Changeover {
  claim @progress().describes(result)

  var run = Changeover(@plan, @pacing.gap, @pacing.setters)
  for at, entry in @entries {
    // The run agrees with the rulebook after every entry, and not just at the end.
    invariant rulebook.progress(@plan, @pacing, @entries[..at]).describes(run)

    _ = apply(edit run, entry)
  }

  run
}

// An entry that the rules refuse is left out, so that each Undo takes back something real.
pub fn Journal.record(edit self, entry: Entry) {
  spec was = old @progress()
  claim @entries == if was.allows(entry) { old @entries + [entry] } else { old @entries }
  claim @plan == old @plan and @pacing == old @pacing
  claim if old @has_no_refusals() { @has_no_refusals() }

  var run = @replay()
  if apply(edit run, entry) { @entries.push(entry) }
}

pub fn Journal.undo(edit self) {
  claim @entries == old @entries[..max(0, @entries.size - 1)]
  claim @plan == old @plan and @pacing == old @pacing
  claim if old @has_no_refusals() { @has_no_refusals() }

  _ = @entries.pop()
}

// This is here for its claim: Undo puts everything back as it was before the last entry.
pub fn undo_takes_back(before: Journal, entry: Entry) -> Journal {
  claim if before.progress().allows(entry) { result == before }

  var after = copy before
  after.record(entry)
  after.undo()
  after
}
