// Helps the planner choose a gap. An empty slot and a held beat each cost one unit of output.
import ../rules/belt { Gap }
import ../rules/forecast
import ../rules/journal { Pacing }
import ../rules/plan { Plan }
import ../rules/setters { most_setters }
import ../rules/wording
import ../state/planner
import ./saving_field { BeatSecondsField, GapField, SettersField }

const gaps_shown = 8

data Outcome { key gap: Gap, held: Int }

fn Outcome.units_lost(self) -> Int { @gap + @held }

fn outcome(work: Plan, pacing: Pacing) -> Outcome {
  Outcome { gap: pacing.gap, held: forecast.holds(work, pacing).sum() }
}

// Gaps are shown in fixed groups, so that the bars stay put when one of them is chosen.
fn nearby_outcomes(work: Plan, pacing: Pacing) -> List<Outcome> {
  first = (pacing.gap - 1) / gaps_shown * gaps_shown + 1
  gaps = List.filled_by(gaps_shown, at => first + at).filter_map(gap => Gap.of(gap))
  gaps.map(gap => outcome(work, Pacing { ..pacing, gap }))
}

fn advice(work: Plan, pacing: Pacing) -> Text {
  held = outcome(work, pacing).held
  expected = "Expect the line to be held for {wording.beats(held)}."
  smooth = forecast.smallest_smooth_gap(work, pacing) else return expected
  if smooth > pacing.gap { return "{expected} A gap of {smooth} would keep it moving." }
  if smooth < pacing.gap {
    return "The line should keep moving, and a gap of {smooth} would be enough."
  }

  "This is the smallest gap that should keep the line moving."
}

pub view GapChart(work: Plan, pacing: Pacing) {
  live outcomes = nearby_outcomes(work, pacing)
  live most_lost = @outcomes.map(option => option.units_lost()).max() else 1

  <section class="panel gap-chart">
    <div class="stack">
      <h2>"How wide a gap?"</h2>
      <p class="advice" role="status">{advice(work, pacing)}</p>
      <div class="fields">
        <label>
          "Empty slots"
          <GapField id="gap" saved={pacing.gap} on.save={planner.set_gap(value)}/>
        </label>
        <label>
          "Seconds per beat"
          <BeatSecondsField
            id="beat-seconds"
            saved={pacing.beat_seconds}
            on.save={planner.set_beat_seconds(value)}
          />
        </label>
        <label>
          "Setters"
          <SettersField id="setters" saved={pacing.setters} on.save={planner.set_setters(value)}/>
        </label>
      </div>
      if pacing.setters is not none { <FewestSetters work={work} pacing={pacing}/> }
      <small class="muted">
        "This assumes that everything is fetched early, and that "
        if pacing.setters is none {
          "each station has its own crew. If a few setters share the work, enter how many."
        } else {
          "walking takes no time. Leave Setters blank for a crew at every station."
        }
      </small>
    </div>
    <div class="stack">
      <div class="legend">
        <strong>"Units of output lost"</strong>
        <span class="key-gap">"to empty slots"</span>
        <span class="key-held">"to held beats"</span>
      </div>
      <div class="bars">
        for option in @outcomes {
          <Bar option={option} most_lost={@most_lost} is_chosen={option.gap == pacing.gap}/>
        }
      </div>
    </div>
  </section>
}

view FewestSetters(work: Plan, pacing: Pacing) {
  <p class="fewest" role="status">
    if forecast.fewest_setters(work, pacing) is some(count) {
      "At this gap, " <strong>{count.with_noun("setter", "setters")}</strong>
      " would be the fewest to hold the line no longer than a crew at every station."
    } else {
      "At this gap, " <strong>"{most_setters} setters aren't enough"</strong>
      " to hold the line no longer than a crew at every station."
    }
  </p>
}

view Bar(option: Outcome, most_lost: Int, is_chosen: Bool) {
  <button
    class="plain"
    aria-label="Gap of {option.gap}: {option.units_lost()} lost, {option.held} held"
    aria-pressed={is_chosen}
    on.click={planner.set_gap(option.gap)}
  >
    <strong>{option.units_lost()}</strong>
    <span class="bar key-held" style.--share={F64(option.held) / F64(most_lost)}></span>
    <span class="bar key-gap" style.--share={F64(option.gap) / F64(most_lost)}></span>
    <small>"Gap {option.gap}"</small>
  </button>
}
