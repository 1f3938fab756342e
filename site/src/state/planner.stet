// The planner's work, which is saved in the browser.
import json { Json }
import storage
import ../rules/belt { Gap }
import ../rules/journal { BeatSeconds, Journal, Pacing }
import ../rules/plan
import ../rules/sample
import ../rules/setups { Setups }

data Draft is Json { setups: Setups, pacing: Pacing }

fn first_draft() -> Draft {
  Draft { setups: sample.washer_line(), pacing: Pacing { gap: 2, beat_seconds: 60 } }
}

live store = storage.slot("draft", first_draft(), area: :unsent)

pub live line = @store.value.setups
pub live pacing = @store.value.pacing
pub live work = plan.derive(@line)

// This is the changeover that would begin if it were started now.
pub live upcoming = Journal { plan: @work, pacing: @pacing }

pub fn set_gap(gap: Gap) { @store.change(draft => draft.pacing.gap = gap) }

pub fn set_beat_seconds(seconds: BeatSeconds) {
  @store.change(draft => draft.pacing.beat_seconds = seconds)
}
