// A changeover is saved as the list of what the supervisor did. It's rebuilt by putting each entry
// through the rules again, so nothing that's been saved can break them.
import json { Json }
import ./belt { Gap }
import ./changeover { Changeover }
import ./plan { Plan, Step }
import ./rulebook { Progress }

pub type BeatSeconds = Int where 1 <= it <= 3600, "must be from 1 to 3,600 seconds"

pub data Pacing is Json { gap: Gap, beat_seconds: BeatSeconds }

pub type Entry = beat | tick(Step) | untick(Step)
pub Entry is Json

// It has its own copy of the plan, so later edits to the setups can't disturb it.
pub data Journal is Json { plan: Plan, pacing: Pacing, entries: List<Entry> = [] }

pub spec fn Journal.progress(self) -> Progress { rulebook.progress(@plan, @pacing.gap, @entries) }

// Returns false if the rules refuse the entry.
pub fn apply(edit run: Changeover, entry: Entry) -> Bool {
  claim every was: Progress {
    if was.describes(old run) {
      result == was.allows(entry) and (if result { was.after(entry) } else { was }).describes(run)
    }
  }

  match entry {
    :beat => run.advance()
    :tick(step) => not run.done.has(step) and run.mark(step, true)
    :untick(step) => run.done.has(step) and run.mark(step, false)
  }
}

pub fn Journal.replay(self) -> Changeover {
  claim @progress().describes(result)

  var run = Changeover(@plan, @pacing.gap)
  for at, entry in @entries {
    invariant rulebook.progress(@plan, @pacing.gap, @entries[..at]).describes(run)

    _ = apply(edit run, entry)
  }

  run
}

// An entry that the rules refuse is left out, so that each Undo takes back something real.
pub fn Journal.record(edit self, entry: Entry) {
  spec was = old @progress()
  claim @entries == if was.allows(entry) { old @entries + [entry] } else { old @entries }
  claim @plan == old @plan and @pacing == old @pacing

  var run = @replay()
  if apply(edit run, entry) { @entries.push(entry) }
}

pub fn Journal.undo(edit self) { _ = @entries.pop() }
