// The line as seen from the side, with a lamp over each station and the units on the belt.
import icons { Icon }
import ../rules/belt { Belt, Slot }
import ../rules/changeover { Changeover }
import ../rules/wording
import ./washer { Washer, last_stage }

const least_station_width = 104

pub view Conveyor(run: Changeover) {
  live count = run.plan.stations.size
  live entry = run.belt.next_entry()

  // A line that's too long for the screen scrolls to keep the first new unit and the gap in view.
  task follow_the_gap {
    restart on @entry

    Window.scroll("conveyor", max(0, @entry) * least_station_width, 0)
  }

  <figure class="dark">
    <div id="conveyor" tabindex="0" role="group" aria-label="The line">
      <div
        class="track"
        style.--places={@count + 2}
        style.min-width="{(@count + 2) * least_station_width}px"
      >
        <ol class="stations">
          for station in 0..@count { <Gantry run={run} station={station}/> }
        </ol>
        <Units line={run.belt} station_count={@count}/>
        <div class="belt" style.--moves={run.belt.moves}></div>
      </div>
    </div>
    <figcaption class="legend">
      <span class="key-old">{run.plan.outgoing}</span>
      <span class="key-gap">"Gap of {run.belt.gap}"</span>
      <span class="key-new">{run.plan.incoming}</span>
      if run.roster.has_setters() {
        <small class="free">{wording.free_setters(run.roster)}</small>
      }
    </figcaption>
  </figure>
}

fn caption(run: Changeover, station: Size) -> Text {
  changes = run.plan.stations[station].changes.size
  if changes == 0 { return "No changes" }
  match run.status(station) {
    :running_old => changes.with_noun("change", "changes")
    :changing | :blocking => "{run.open_steps(station).size.with_noun("step", "steps")} left"
    :ready => "Ready"
    :running_new => "Changed"
  }
}

view Gantry(run: Changeover, station: Size) {
  planned = run.plan.stations.get(station) else return

  <li class="gantry {run.status(station).name}">
    <strong>{planned.name}</strong>
    <small>{caption(run, station)}</small>
    if run.roster.has_setters() { <Post run={run} station={station}/> }
    <svg viewBox="0 0 96 150" aria-hidden="true">
      <path class="light" d="M40 44h16l28 106H12z"/>
      <path class="steel" d="M5 150V30a6 6 0 0 1 6-6h74a6 6 0 0 1 6 6v120M48 24v12"/>
      <path class="tool" d="M35 34h26v12h-5v-6H40v6h-5z"/>
      <path class="lamp" d="M39 21v-8a9 9 0 0 1 18 0v8z"/>
      <g class="gate"><path d="M5 70v80"/><path class="stripes" d="M5 70v80"/></g>
    </svg>
  </li>
}

view Post(run: Changeover, station: Size) {
  <div class="post">
    if run.roster.setter_at(station) is some(setter) {
      <span class="setter"><Icon name={icons.hard_hat}/>{wording.setter(setter)}</span>
    } else if run.roster.waiting.has(station) {
      <span class="waiting"><Icon name={icons.hourglass}/>"Waiting"</span>
    }
  </div>
}

table tag(slot: Slot) -> Str {
  :old_unit(1) => "Last old"
  :old_unit(_) => "Old"
  :empty       => "Gap"
  :new_unit(1) => "First new"
  :new_unit(_) => "New"
}

// Each slot is keyed by its place in the sequence, so that it slides along when the belt moves. One
// more is drawn beyond each edge, to slide in from and out to.
view Units(line: Belt, station_count: Size) {
  <ol class="units" aria-label="Units, from the start of the line">
    for place in -2..=station_count + 1 key line.moves - place {
      slot = line.slot(place)
      stage = (place + 1).clamp(0, station_count) * last_stage
      <li
        class="unit"
        class.last-old={slot == :old_unit(1)}
        class.first-new={slot == :new_unit(1)}
        style.translate="{(place + 1) * 100}%"
      >
        if slot == :empty {
          <div class="vacant"></div>
        } else {
          <Washer is_new={slot is :new_unit(_)} stage={stage.ceil_div(max(1, station_count))}/>
        }
        <span>{tag(slot)}</span>
      </li>
    }
  </ol>
}
