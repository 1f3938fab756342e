// Setups as CSV, with a row for each item and a column for each model.
import csv
import unicode
import ./setups { Kind, Model, Name, Setups, WorkSeconds, is_same_name, name_from }

const headings: List<Text> = ["Station", "Kind", "Item", "Seconds"]

pub data Unreadable { reason: Text }

// Excel needs the byte order mark to read the file as UTF-8.
pub fn to_csv(rows: [List<Text>]) -> Text {
  var writer = csv.Writer.for_people(',', List.filled(rows.first()?.size else 0, :words))
  for row in rows { writer.write_row(row) }
  "\u{feff}{writer.take_text()}"
}

// The outgoing and incoming models come first. A station with no items has a row of its own.
pub fn write(line: Setups) -> Text {
  models = [line.outgoing, line.incoming] + line.others
  var rows: List<List<Text>> = [headings + models.map(model => "{model.name}")]
  for station in line.stations {
    if station.items.is_empty() { rows.push([station.name]) }
    for item in station.items {
      cells: List<Text> = [station.name, item.kind.label, item.name, "{item.seconds}"]
      rows.push(cells + models.map(model => item.value(model)))
    }
  }

  to_csv(rows)
}

// This is whatever follows the first heading. A guess from the whole text could be misled by a
// name.
fn separator_of(text: Str) -> csv.Separator {
  for byte in text.bytes {
    if byte is ',' | ';' | '\t' | '|' { return byte }
  }

  ','
}

fn next_row(edit rows: csv.Reader) -> Bool {
  rows.next() catch e { fail Unreadable { reason: "{e}." } }
}

pub fn read(text: Str) -> Setups {
  var rows = csv.reader(text, separator_of(text))
  var line = read_header(if next_row(edit rows) { rows.row } else { [] })
  models = line.models()
  while next_row(edit rows) {
    read_row(edit line, models, rows.row) catch e {
      fail Unreadable { reason: "Row {rows.row_number} {e.reason}" }
    }
  }

  if line.repeated_names().first() is some(name) {
    fail Unreadable { reason: "A station lists {name} twice." }
  }

  line
}

fn read_header(cells: [Text]) -> Setups {
  starts_well = cells.size >= headings.size + 2
    and every at in 0..headings.size { is_same_name(cells[at], headings[at]) }
  if not starts_well {
    fail Unreadable {
      reason: "The first row needs {headings.join(", ")}, and then two or more models.",
    }
  }

  var names = List<Name>()
  for cell in cells[headings.size..] {
    name = name_from(csv.unescape_formula(cell))
      else fail Unreadable { reason: "A model has no name." }
    if names.any(other => is_same_name(other, name)) {
      fail Unreadable { reason: "Two models are called {name}." }
    }

    names.push(name)
  }

  var line = Setups(names[0], names[1])
  for name in names[2..] { _ = line.add_model(name) }
  line
}

fn read_row(edit line: Setups, models: [Model], row: [Text]) {
  var cells = row.map(cell => csv.unescape_formula(unicode.trim(cell)))
  width = headings.size + models.size
  while cells.size < width { cells.push("") }
  if are_blank(cells) { return }
  if not are_blank(cells[width..]) {
    fail Unreadable { reason: "has more values than there are models." }
  }

  name = name_from(cells[0]) else fail Unreadable { reason: "needs a station." }
  station = station_for_row(edit line, name)
  if are_blank(cells[1..]) { return }

  kind = Kind.from_name(cells[1].lower_ascii())
    else fail Unreadable { reason: "needs a kind: Fixture, Part or Setting." }
  item = name_from(cells[2]) else fail Unreadable { reason: "needs an item." }
  seconds = read_seconds(cells[3])
    else fail Unreadable { reason: "needs a whole number of seconds, from 0 to 86,400." }
  values = List.filled_by(models.size, at => (models[at], cells[headings.size + at]))
  line.add_item(station, kind, item, seconds, values)
}

// A row goes on with the last station, or begins a new one. Adding to an earlier one would move the
// row's item up the line.
fn station_for_row(edit line: Setups, name: Name) -> Int {
  known = line.stations.last_where(station => is_same_name(station.name, name))
    else return line.add_station(name)
  if known.id != line.stations.last()?.id {
    fail Unreadable {
      reason: "goes back to {known.name} after another station. Keep a station's rows together, and give each station its own name.",
    }
  }

  known.id
}

fn read_seconds(cell: Str) -> WorkSeconds? { WorkSeconds.of(try cell.to_int()) }

fn are_blank(cells: [Text]) -> Bool { cells.all(cell => cell.is_empty()) }
