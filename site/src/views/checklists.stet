// The steps to tick off, on a card for each station that the first new unit has yet to reach.
import icons { Icon }
import widgets/menus
import ../rules/changeover { Changeover }
import ../rules/plan { Phase, Step }
import ../rules/wording
import ../state/floor
import ./instruction { Instruction }

pub view Checklists(run: Changeover) {
  live stations = List.filled_by(run.plan.stations.size, at => at)
  live in_gap = @stations.filter(at => run.belt.slot(at) == :empty)
  live ahead =
    @stations.filter(at => run.status(at) == :running_old and not run.open_steps(at).is_empty())

  <div class="checklists">
    <section class="in-gap">
      <header>
        <h2>"In the gap: change now"</h2>
        if run.roster.has_setters() {
          <small class="free muted">{wording.free_setters(run.roster)}</small>
        }
      </header>
      if @in_gap.is_empty() { <p class="nothing">"No station is empty."</p> }
      for station in @in_gap { <Card run={run} station={station}/> }
    </section>
    <section class="ahead">
      <h2>"Ahead of the gap: fetch early"</h2>
      if @ahead.is_empty() {
        <p class="nothing">"Nothing changes further down the line."</p>
      }
      for station in @ahead { <Card run={run} station={station}/> }
    </section>
  </div>
}

fn in_moves(count: Int) -> Text { "in {count.with_noun("move", "moves")}" }

view Card(run: Changeover, station: Size) {
  planned = run.plan.stations.get(station) else return
  status = run.status(station)

  // The card takes the focus when a send removes its menu, or All done its button.
  <article class="panel {status.name}" tabindex="-1">
    <header>
      <h3>{planned.name}</h3>
      match status {
        :running_old => <span class="badge">"Empty {in_moves(station + 1 - run.belt.moves)}"</span>
        :changing => <span class="badge warning">
          "New unit {in_moves(station + 1 - run.belt.next_entry())}"
        </span>
        :blocking => <span class="badge danger">"New unit waiting"</span>
        :ready | :running_new => <span class="badge success">"Ready"</span>
      }
      if not run.open_steps(station).is_empty() { <AllDoneButton run={run} station={station}/> }
    </header>
    if run.roster.has_setters() and status != :running_old and not planned.changes.is_empty() {
      <Staffing run={run} station={station}/>
    }
    if planned.changes.is_empty() { <p class="muted">"Both models use the same setup here."</p> }
    <div class="phases">
      for phase in Phase.all { <Steps run={run} station={station} phase={phase}/> }
    </div>
  </article>
}

view AllDoneButton(run: Changeover, station: Size) {
  can_tick = not run.steps_in_reach(station).is_empty()
  tip = run.station_lock(station).map(lock => wording.all_done_tip(lock, can_tick))

  // It's dimmed and not disabled, so that it keeps the focus and can give its reason.
  <button
    aria-label="All done at {run.plan.stations[station].name}"
    aria-description={tip}
    aria-disabled={not can_tick}
    data-tip={tip}
    on.click={if can_tick { floor.record(:tick_all(station)) }}
  >
    "All done"
  </button>
}

view Staffing(run: Changeover, station: Size) {
  <div class="staffing">
    if run.roster.setter_at(station) is some(setter) {
      <span class="badge primary"><Icon name={icons.hard_hat}/>{wording.setter(setter)}</span>
    } else if run.roster.waiting.has(station) {
      <span class="badge warning"><Icon name={icons.hourglass}/>"Waiting"</span>
      <SendMenu run={run} station={station}/>
    } else {
      <small class="muted">"No setter needed"</small>
    }
  </div>
}

view SendMenu(run: Changeover, station: Size) {
  <menus.Menu class="small" aria-label="Send a setter to {run.plan.stations[station].name}">
    view label() { "Send a setter" <Icon name={icons.chevron_down}/> }
    for setter, place in run.roster.places key setter {
      // Nobody is free while a station waits.
      from = place else continue
      <menus.MenuItem on.click={floor.record(:send(setter, station))}>
        "{wording.setter(setter)}, from {run.plan.stations[from].name}"
      </menus.MenuItem>
    }
  </menus.Menu>
}

view Steps(run: Changeover, station: Size, phase: Phase) {
  steps = run.plan.steps_at(station, phase)

  if steps.is_empty() { return }
  <div>
    if phase == :fit and run.status(station) == :running_old {
      <p class="locked">
        <Icon name={icons.lock}/>
        "{steps.size.with_noun("change", "changes")} once the last old unit has left"
      </p>
    } else {
      for step in steps key step.change { <StepBox run={run} step={step}/> }
    }
  </div>
}

view StepBox(run: Changeover, step: Step) {
  change = run.plan.change(step)
  words = wording.instruction(change, step.phase)
  lock = run.lock(step)

  // Tab passes over a disabled box, so a locked step's label takes the focus, and gives the reason.
  <label
    class.done={run.done.has(step)}
    class.waiting={lock == :not_fetched or lock == :no_setter}
    data-tip={lock?.reason}
    tabindex={lock.map(_ => 0)}
  >
    <input
      type="checkbox"
      aria-label="{words.title} at {run.plan.stations[step.station].name}"
      aria-description={words.values.join(" → ")}
      checked={run.done.has(step)}
      disabled={lock is not none}
      on.change={floor.record(if checked { :tick(step) } else { :untick(step) })}
    />
    <Instruction change={change} phase={step.phase}/>
  </label>
}
