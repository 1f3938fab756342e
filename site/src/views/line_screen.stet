// The supervisor's screen.
import icons { Icon }
import widgets/dialog
import ../rules/changeover { Changeover }
import ../rules/doubts { Doubt }
import ../rules/wording
import ../state/floor
import ../state/planner
import ../state/screens
import ./checklists { Checklists }
import ./conveyor { Conveyor }
import ./correction_warning { CorrectionWarning }
import ./doubt_warning { DoubtWarning }
import ./from_to { FromTo }

pub view LineScreen() {
  live shown = floor.active else planner.upcoming
  live run = @shown.replay()

  <header class="screen-title">
    <div class="row">
      <h1><FromTo from={@run.plan.outgoing} to={@run.plan.incoming}/></h1>
      if floor.rehearsal is not none {
        <span class="badge primary">"Rehearsal: nothing is saved"</span>
      }
    </div>
    if floor.active is not none { <Tally run={@run}/> }
  </header>
  if @run.plan.stations.is_empty() {
    <p class="nothing">"This line has no stations yet. Add them under Setups."</p>
    return
  }
  <Conveyor run={@run}/>
  if floor.active is none {
    <DoubtWarning/>
    // The box starts over for another model or another warning.
    <StartControls key={floor.doubt} doubt={floor.doubt}/>
    <Briefing/>
  } else {
    if floor.rehearsal is none and floor.book.open is some(open) {
      <CorrectionWarning open={open}/>
    }
    <Controls run={@run} can_undo={not @shown.entries.is_empty()}/>
    if not @run.is_finished() { <Checklists run={@run}/> }
  }
}

view Tally(run: Changeover) {
  total = run.plan.steps(:fetch).size + run.plan.steps(:fit).size
  held = run.beats_held()

  <dl class="tally">
    <div><dt>"Beat"</dt><dd>{run.beats.size}</dd></div>
    <div><dt>"Held"</dt><dd class.danger={held > 0}>{held}</dd></div>
    <div><dt>"Steps done"</dt><dd>"{run.done.size} of {total}"</dd></div>
  </dl>
}

view StartControls(doubt: Doubt?) {
  var confirmed: Doubt? = none
  live is_ready = @confirmed == doubt

  <section class="panel controls">
    if doubt?.model is some(model) {
      <label class="confirmation">
        <input
          type="checkbox"
          checked={@is_ready}
          on.change={@confirmed = if checked { doubt } else { none }}
        />
        "Every station is set up for {model.name}"
      </label>
    }
    <div class="prompt">
      <strong>
        if @is_ready { "Ready to change over" } else { "Check the stations, and tick the box" }
      </strong>
      <p>
        "Start early to fetch, and call the first beat as the last old unit leaves the first station."
      </p>
    </div>
    <button class="big" on.click={floor.rehearse()}>
      <Icon name={icons.play}/>"Watch a rehearsal"
    </button>
    <button
      class="primary big"
      aria-disabled={not @is_ready}
      on.click={
        floor.start(@confirmed)
        if floor.active is not none { Window.focus("next-beat") }
      }
    >
      "Start changeover"
    </button>
  </section>
}

view Briefing() {
  fetches = planner.work.steps(:fetch).size.with_noun("thing", "things")
  changes = planner.work.steps(:fit).size.with_noun("change", "changes")

  <ol class="briefing">
    <li class="panel">
      <h2><Icon name={icons.forklift}/>"{fetches} to fetch early"</h2>
      <p>"Bring new fixtures and parts to the line while the old model is still running."</p>
    </li>
    <li class="panel">
      <h2><Icon name={icons.wrench}/>"{changes} in the gap"</h2>
      <p>
        "Empty slots follow the last old unit. Tick off each station's changes as they pass it."
      </p>
    </li>
    <li class="panel">
      <h2><Icon name={icons.siren}/>"One beat at a time"</h2>
      <p>"If the first new unit reaches a station that isn't ready, the whole line is held."</p>
    </li>
  </ol>
}

action abandon() {
  skip if running

  started = floor.book.open?.started
  is_sure = await dialog.confirm(
    "Abandon this changeover?",
    detail: "It can't be resumed, and the stations that were changed stay as they are.",
    accept: "Abandon it",
    is_destructive: true,
  )

  // Another tab may have begun a different changeover while the question was up.
  if is_sure and floor.book.open?.started == started { floor.close() }
}

view Controls(run: Changeover, can_undo: Bool) {
  words = wording.prompt(run)

  <section class="panel controls">
    <div class="prompt" role="status">
      <strong class.danger={run.next_hold() is not none}>{words.title}</strong>
      <p>{words.detail}</p>
    </div>
    if floor.rehearsal is not none {
      <button class="ghost" on.click={floor.end_rehearsal()}>"End rehearsal"</button>
      if not run.is_finished() { <CrewButton/> }
    } else if run.is_finished() {
      <button class="ghost" on.click={floor.close()}>"Close changeover"</button>
    } else {
      <button class="ghost" on.click={abandon()}>"Abandon"</button>
    }
    <button disabled={not can_undo} on.click={floor.undo()}>
      <Icon name={icons.undo_2}/>"Undo"
    </button>
    if run.is_finished() {
      <button class="primary big" autofocus on.click={screens.show(:report)}>
        "See the report"
      </button>
    } else {
      <BeatButton run={run}/>
    }
  </section>
}

view CrewButton() {
  <button on.click={floor.toggle_crew()}>
    if floor.is_crew_working {
      <Icon name={icons.pause}/>"Pause"
    } else {
      <Icon name={icons.play}/>"Play"
    }
  </button>
}

view BeatButton(run: Changeover) {
  live will_hold = run.next_hold() is not none

  <button
    id="next-beat"
    data-tip="Call a beat"
    data-tip-keys="N"
    class="primary big"
    class.holding={@will_hold}
    on.click={floor.record(:beat)}
  >
    if @will_hold {
      <Icon name={icons.hand}/>"Hold a beat"
    } else {
      <Icon name={icons.step_forward}/>"Next beat"
    }
  </button>
}
