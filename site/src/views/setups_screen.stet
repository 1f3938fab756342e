// The planner's screen, where each model's setup is entered a station at a time.
import icons { Icon }
import extra/sortable { Sortable }
import ../rules/plan
import ../rules/setups { Station }
import ../state/planner
import ./models { ModelBar }
import ./name_field { AddByName }
import ./setups_files { FileButtons }
import ./station_editor { StationEditor }

pub view SetupsScreen() {
  <header class="screen-title">
    <hgroup>
      <h1>"Setups"</h1>
      <p>
        "Enter what each model needs at each station. The plan is derived from the differences."
      </p>
    </hgroup>
    <div class="row">
      <button disabled={not planner.history.can_undo()} on.click={planner.undo_edit()}>
        <Icon name={icons.undo_2}/>"Undo"
      </button>
      <button disabled={not planner.history.can_redo()} on.click={planner.redo_edit()}>
        <Icon name={icons.redo_2}/>"Redo"
      </button>
      <FileButtons/>
    </div>
  </header>
  <ModelBar/>
  <div class="editor">
    <StationList/>
    if planner.open_station is some(station) {
      <StationEditor key={station.id} station={station}/>
    } else {
      <p class="nothing">"Add the line's first station to begin."</p>
    }
  </div>
}

view StationList() {
  <section class="panel station-list">
    <h2>"Stations, in line order"</h2>
    <Sortable
      items={planner.line.stations}
      id={station => station.id}
      name={station => station.name}
      label="Stations"
      on.move={planner.change(line => value.apply(edit line.stations, station => station.id))}
    >
      view row(station) { <StationButton station={station}/> }
    </Sortable>
    <AddByName
      noun="station"
      taken={planner.line.stations.map(station => station.name)}
      on.add={planner.add_station(value)}
    />
  </section>
}

view StationButton(station: Station) {
  differences = station.items.count(
    item => plan.change_of(item, planner.line.outgoing, planner.line.incoming) is not none
  )

  <button
    class="plain station"
    aria-label="Edit {station.name}"
    aria-current={station.id == planner.open_station?.id}
    on.click={planner.open(station.id)}
  >
    <span class="station-name">{station.name}</span>
    <small class="muted">
      if differences == 0 { "same" } else { {differences.with_noun("differs", "differ")} }
    </small>
  </button>
}
