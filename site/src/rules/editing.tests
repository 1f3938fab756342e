// The plan is only as right as the setups that it's derived from. This compares the planner's edits
// with a plain sheet, which goes by names where the setups go by ids.
import ./setups { Model, Name, Setups }
import ./spreadsheet

type Pick = Int where 0 <= it <= 3

type Edit =
  | add_model
  | rename_model(Pick)
  | remove_model(Pick)
  | choose_outgoing(Pick)
  | choose_incoming(Pick)
  | add_item(station: Pick, is_from_blank: Bool)
  | remove_item(Pick)
  | set_value(item: Pick, model: Pick)
  | export_and_import

// `cells` has a value under its item's name and its model's.
data Sheet {
  models: List<Name>,
  items: List<(Int, Name)> = [],
  cells: Map<(Text, Text), Text> = Map(),
}

// A blank tells the crew to remove something, so no cell is ever blank just by default.
fn Sheet.value(self, item: Text, model: Text) -> Text {
  @cells.get((item, model)) else panic("nothing gave {model} a value for {item}")
}

fn Sheet.copy_column(edit self, from: Text, to: Text) {
  for (_, item) in copy @items { @cells[(item, to)] = @value(item, from) }
}

fn model_at(line: Setups, sheet: Sheet, pick: Pick) -> Model {
  name = sheet.models[pick % sheet.models.size]
  line.models().first_where(model => model.name == name) else panic("a model was lost")
}

fn item_at(line: Setups, pick: Pick) -> setups.Item? {
  line.stations.flat_map(station => station.items).get(pick)
}

// `fresh` is a text that hasn't been used yet.
fn make_edit(edit line: Setups, edit sheet: Sheet, change: Edit, fresh: Name) {
  match change {
    :add_model => {
      _ = line.add_model(fresh)
      sheet.models.push(fresh)
      sheet.copy_column(line.outgoing.name, fresh)
    }
    :rename_model(pick) => {
      model = model_at(line, sheet, pick)
      line.rename_model(model.id, fresh)
      sheet.models[pick % sheet.models.size] = fresh
      sheet.copy_column(model.name, fresh)
    }
    :remove_model(pick) => {
      model = model_at(line, sheet, pick)
      if line.others.has(model) { sheet.models.retain(name => name != model.name) }
      line.remove_model(model.id)
    }
    :choose_outgoing(pick) => line.choose_outgoing(model_at(line, sheet, pick).id)
    :choose_incoming(pick) => line.choose_incoming(model_at(line, sheet, pick).id)
    :add_item(station, is_from_blank) => {
      from = if is_from_blank { "" } else { "from" }
      line.add_item(line.stations[station].id, :part, fresh, 10, [
        (line.outgoing, " {from} "),
        (line.incoming, "to"),
      ])
      sheet.items.push((station, fresh))
      for model in sheet.models { sheet.cells[(fresh, model)] = from }
      sheet.cells[(fresh, line.incoming.name)] = "to"
    }
    :remove_item(pick) => {
      item = item_at(line, pick) else return
      line.remove_item(item.id)
      sheet.items.retain(((_, name)) => name != item.name)
    }
    :set_value(item_pick, model_pick) => {
      item = item_at(line, item_pick) else return
      model = model_at(line, sheet, model_pick)
      line.change_item(item.id, it => it.set_value(model, fresh))
      sheet.cells[(item.name, model.name)] = fresh
    }
    :export_and_import => line.replace_with(spreadsheet.read(spreadsheet.write(line)))
  }
}

test "no edit loses a value, or moves one to another model, item or station" (edits: List<Edit>) {
  var line = Setups("A", "B"), sheet = Sheet { models: ["A", "B"] }
  for number in 0..4 { _ = line.add_station("Station {number}") }
  for at, change in [Edit.add_item(1, false), :add_model] + edits {
    make_edit(edit line, edit sheet, change, "Text {at}")
    expect line.models().map(model => model.name).sorted() == sheet.models.sorted()
    for number, station in line.stations {
      expect station.items.map(item => item.name)
        == sheet.items.filter(row => row.0 == number).map(row => row.1)
      for item in station.items {
        for model in line.models() {
          expect item.value(model) == sheet.value(item.name, model.name)
        }
      }
    }
  }
}
