// The work that's been derived, with what can be fetched early apart from what has to wait.
import fields
import icons { Icon }
import extra/data_table
import ../rules/forecast
import ../rules/plan { Phase }
import ../rules/wording
import ../state/floor
import ../state/planner
import ./doubt_warning { DoubtWarning }
import ./from_to { FromTo }
import ./gap_chart { GapChart }
import ./ignored_model_warning { IgnoredModelWarning }
import ./instruction { Instruction }
import ./routes { Routes }
import ./tables { all_rows }

pub view PlanScreen() {
  live item_count = planner.line.stations.sum(station => station.items.size)
  live change_count = planner.work.steps(:fit).size

  <header class="screen-title">
    <hgroup>
      <h1>"Plan for " <FromTo from={planner.work.outgoing} to={planner.work.incoming}/></h1>
      <p>
        "The models differ in {@change_count} of {@item_count.with_noun("item", "items")}. Only those make steps."
      </p>
    </hgroup>
    <button on.click={Window.print()}><Icon name={icons.printer}/>"Print"</button>
  </header>
  if floor.is_plan_outdated {
    <p class="alert warning">
      "The changeover that's open keeps the plan it started with. This one is for next time."
    </p>
  }
  <IgnoredModelWarning/>
  <DoubtWarning/>
  if @change_count == 0 {
    <p class="nothing">"There's nothing to change. Enter what each model needs under Setups."</p>
  } else {
    <GapChart work={planner.work} pacing={planner.pacing}/>
    if planner.pacing.setters is not none { <Routes work={planner.work} pacing={planner.pacing}/> }
    <section class="panel"><Worksheet/></section>
  }
}

data Row { station: Size, name: Text }
Row is fields.Fields

view Worksheet() {
  live holds = forecast.holds(planner.work, planner.pacing)
  live rows = List.filled_by(planner.work.stations.size, at => Row {
    station: at,
    name: planner.work.stations[at].name,
  })

  live columns = [
    data_table.column("name", "Station", sortable: false, width: 145, cell_class: "wrap"),
    data_table.column("fetch", "Fetch early", cell_class: "wrap", has_data: false),
    data_table.column("fit", "Needs the station empty", cell_class: "wrap", has_data: false),
    data_table.column("time", "Empty for at least", width: 165, has_data: false),
  ]
  live table = data_table.table(@rows, row => "{row.station}", @columns, all_rows)

  <data_table.Table table={@table} label="Steps at each station" class="worksheet">
    view cell(row, field) {
      match field {
        "fetch" => <Steps station={row.station} phase={:fetch}/>
        "fit" => <Steps station={row.station} phase={:fit}/>
        "time" => <TimeNeeded station={row.station} held={@holds[row.station]}/>
        else => <strong>"{row.station + 1}. {row.name}"</strong>
      }
    }
  </data_table.Table>
}

view Steps(station: Size, phase: Phase) {
  steps = planner.work.steps_at(station, phase)

  <ul class="steps {phase.name}">
    if steps.is_empty() { <li class="muted">"Nothing"</li> }
    for step in steps key step.change {
      <li><Instruction change={planner.work.change(step)} phase={phase}/></li>
    }
  </ul>
}

view TimeNeeded(station: Size, held: Int) {
  planned = planner.work.stations[station]

  <div class="time">
    <strong>{wording.beats(forecast.beats_needed(planned, planner.pacing.beat_seconds))}</strong>
    <small class="muted">"{wording.duration(planned.seconds())} of work"</small>
    if held > 0 {
      <span class="badge danger">"Will hold {wording.beats(held)}"</span>
    }
  </div>
}
