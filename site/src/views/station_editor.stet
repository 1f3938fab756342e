// One station's fixtures, parts and settings, with the two models side by side.
import fields
import icons { Icon }
import extra/data_table
import ../rules/plan
import ../rules/setups { Item, Kind, Model, Station, WorkSeconds, name_from }
import ../state/planner
import ./name_field { NameField }
import ./saving_field { TextField, WorkSecondsField }
import ./tables { all_rows }

pub view StationEditor(station: Station) {
  <section class="panel" id="station-editor">
    <header>
      <NameField
        id="station-name"
        class="station-title"
        aria-label="Station name"
        name={station.name}
        on.rename={planner.change(line => line.rename_station(station.id, value))}
      />
      <button
        class="ghost danger"
        on.click={planner.change(line => line.remove_station(station.id))}
      >
        "Remove station"
      </button>
    </header>
    <Items items={station.items}/>
    <small class="muted">
      "Values that differ are highlighted. Leave one blank if that model doesn't use the item. Seconds are how long the change takes."
    </small>
    // The form starts over for another pair of models, so that a value can't change columns.
    <NewItem key={(planner.line.outgoing.id, planner.line.incoming.id)} station_id={station.id}/>
  </section>
}

data Row { id: Int, name: Text }
Row is fields.Fields

view Items(items: List<Item>) {
  live rows = items.map(item => Row { id: item.id, name: item.name })
  live columns = [
    data_table.column("name", "Item", sortable: false),
    data_table.column("kind", "Kind", width: 125, has_data: false),
    data_table.column("outgoing", planner.line.outgoing.name, has_data: false),
    data_table.column("incoming", planner.line.incoming.name, has_data: false),
    data_table.column("seconds", "Seconds", width: 95, has_data: false),
    data_table.actions_column("Remove"),
  ]
  live table = data_table.table(@rows, row => "{row.id}", @columns, all_rows)

  <data_table.Table table={@table} label="Items" empty="Nothing is set up at this station yet.">
    view cell(row, field) {
      if items.first_where(it => it.id == row.id) is some(item) {
        <Cell item={item} field={field}/>
      }
    }
  </data_table.Table>
}

view Cell(item: Item, field: Str) {
  match field {
    "name" => <NameField
      id="name-{item.id}"
      class="cell"
      aria-label="Name of {item.name}"
      name={item.name}
      on.rename={planner.change_item(item.id, it => it.name = value)}
    />
    "kind" => <select
      class="cell"
      aria-label="Kind of {item.name}"
      value={item.kind}
      on.change={planner.change_item(item.id, it => it.kind = value)}
    >
      for kind in Kind.all { <option value={kind.name}>{kind.label}</option> }
    </select>
    "outgoing" => <ValueField item={item} model={planner.line.outgoing}/>
    "incoming" => <ValueField item={item} model={planner.line.incoming}/>
    "seconds" => <WorkSecondsField
      id="seconds-{item.id}"
      class="cell"
      aria-label="Seconds to change {item.name}"
      saved={item.seconds}
      on.save={planner.change_item(item.id, it => it.seconds = value)}
    />
    else => <button
      class="ghost icon"
      aria-label="Remove {item.name}"
      data-tip="Remove"
      on.click={planner.change(line => line.remove_item(item.id))}
    >
      <Icon name={icons.trash_2}/>
    </button>
  }
}

// The field starts over for another model, so that a half-typed value can't change columns.
view ValueField(item: Item, model: Model) {
  <TextField
    key={model.id}
    id="value-{item.id}-{model.id}"
    class="cell"
    class.differs={plan.change_of(item, planner.line.outgoing, planner.line.incoming) is not none}
    aria-label="{item.name} for {model.name}"
    placeholder="Not used"
    saved={item.value(model)}
    on.save={planner.change_item(item.id, it => it.set_value(model, value))}
  />
}

view NewItem(station_id: Int) {
  var name = ""
  var kind = Kind.fixture
  var from = ""
  var to = ""
  var seconds: WorkSeconds = 30

  fn add() {
    item_name = name_from(@name) else return
    values = [(planner.line.outgoing, @from), (planner.line.incoming, @to)]
    if planner.change(line => line.add_item(station_id, @kind, item_name, @seconds, values)) {
      (@name, @from, @to) = ("", "", "")
    }

    Window.focus("new-item")
  }

  <form on.submit={add()} autocomplete="off">
    <label>"New item" <input id="new-item" value={edit @name}/></label>
    <label>
      "Kind"
      <select aria-label="New item's kind" value={edit @kind}>
        for choice in Kind.all { <option value={choice.name}>{choice.label}</option> }
      </select>
    </label>
    <label>{planner.line.outgoing.name} <input placeholder="Not used" value={edit @from}/></label>
    <label>{planner.line.incoming.name} <input placeholder="Not used" value={edit @to}/></label>
    <label>"Seconds" <input inputmode="numeric" required value={edit @seconds}/></label>
    <button class="primary" disabled={name_from(@name) is none}>"Add item"</button>
    if not planner.line.others.is_empty() {
      <small class="muted">
        "Models that aren't on screen get the value entered for {planner.line.outgoing.name}, even a blank."
      </small>
    }
  </form>
}
