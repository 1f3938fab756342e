import ./helpers { three_stations }
import ./plan

const header = "Station,Kind,Item,Seconds,A,B\n"

test "what's written reads back as the same plan, whatever is in a value" (value: Text) {
  var line = three_stations()
  line.swap_models()
  _ = line.add_station("Packing, \"late\"")
  station = line.add_station("=1+1")
  line.add_item(station, :part, "007", 5, [(line.outgoing, "-5 °C"), (line.incoming, value)])
  expect plan.derive(read(write(line))) == plan.derive(line)
}

test "a station's rows may have blank ones between, be short, or be spelled in another case" {
  line =
    read("station;kind;item;seconds;A;B\nDrum;part;Bolt;5;M6\n;;;\ndrum;SETTING;Torque;9;1;2\nDoor")
  expect line.stations.map(station => ("{station.name}", station.items.size))
    == [("Drum", 2), ("Door", 0)]
  expect line.stations[0].items[0].value(line.incoming) == ""
}

fn reason(text: Str) -> Text {
  _ = read(text) catch e { return e.reason }
  "It was read."
}

test "a mistake is named, with its row" {
  expect reason("").starts_with("The first row needs Station, Kind, Item, Seconds")
  expect reason("Station,Kind,Item,Seconds,A,a") == "Two models are called a."
  expect reason("Station,Kind,Item,Seconds,A, ") == "A model has no name."
  expect reason("{header}Drum,Part,Bolt,5\nDrum,Part,Bolt,6") == "A station lists Bolt twice."
  expect reason("{header},Part,Bolt,5") == "Row 2 needs a station."
  expect reason("{header}Door\nDrum,Tool,Bolt,5") == "Row 3 needs a kind: Fixture, Part or Setting."
  expect reason("{header}Drum,Part,,5") == "Row 2 needs an item."
  expect reason("{header}Drum,Part,Bolt,-5").starts_with("Row 2 needs a whole number of seconds")
  expect reason("{header}Drum,Part,Bolt,5,1,5,2") == "Row 2 has more values than there are models."
}

test "a mistake's row is the one that a spreadsheet shows, even after blank lines" {
  expect reason("{header}\nDoor\n\n,Part,Bolt,5") == "Row 5 needs a station."
  expect reason("\n{header}\"Final\ntest\"\n,Part,Bolt,5") == "Row 4 needs a station."
}

type Pick = Int where 0 <= it <= 2
type FileRow = blank(Pick) | filled(station: Pick, spelling: Pick, has_item: Bool)

const blank_rows: List<Text> = ["", ",,,,,", " , "]
const spellings: List<Text> = ["Bay", "bay", "BAY"]

test "an import keeps the file's order, or names the first row that goes back" (
  rows: List<FileRow>,
) {
  var text: Text = header

  // Each run of rows for one station, with its name as it's first spelled, and its items.
  var runs = List<(Text, List<Text>)>()
  for at, row in rows {
    match row {
      :blank(pick) => text.add("{blank_rows[pick]}\n")
      :filled(station, spelling, has_item) => {
        name = "{spellings[spelling]} {station}"
        text.add(if has_item { "{name},Part,Item {99 - at},5,1,2\n" } else { "{name}\n" })
        run = runs.find_where(it => it.0.equals_no_case_ascii(name)) else runs.size
        if run < runs.size - 1 {
          expect reason(text).starts_with("Row {at + 2} goes back to {runs[run].0} after")
          return
        }

        if run == runs.size { runs.push((name, [])) }
        if has_item { runs[run].1.push("Item {99 - at}") }
      }
    }

    expect read(text).stations.map(it => ("{it.name}", it.items.map(item => "{item.name}"))) == runs
  }
}

test "a stray space doesn't split a station in two" {
  line = read("{header}Final test,Part,Bolt,5,1,2\nFinal  test,Part,Nut,5,1,2")
  expect line.stations.map(station => station.items.size) == [2]
}

test "any of four separators is read, whatever others the names have" {
  cells: List<Text> = ["Station", "Kind", "Item", "Seconds", `"a;b;c;d;e;f;g;h"`, `"1,2|3"`]
  line = read(cells.join(each(",", ";", "\t", "|")))
  expect line == Setups("a;b;c;d;e;f;g;h", "1,2|3")
  expect read(write(line)) == line
}

expect reason(`"Station`) == "a quote isn't closed, on line 1."

const awkward: List<Text> = [",", ";", "|", `"`, "'", "=", "-", "@", "0", "true", " ", "\n", "é"]

fn awkward_text(picks: [u8]) -> Text { picks.map(pick => awkward[pick % awkward.size]).join("") }

test "three models' setups read back exactly, whatever their names and values are" (
  name_picks: List<u8>,
  value_picks: List<u8>,
  kind: Kind,
  seconds: WorkSeconds,
) {
  name = name_from(awkward_text(name_picks)) else return
  var line = Setups(name, "Second")
  third = line.add_model("Third")
  station = line.add_station(name)
  value = awkward_text(value_picks)
  line.add_item(station, kind, name, seconds, [
    (line.outgoing, value),
    (line.incoming, ""),
    (third, "{value}3"),
  ])
  expect read(write(line)) == line
}

test "a zero-width space that was pasted with a value doesn't make a step" {
  line = read("{header}Drum,Fixture,Cradle,180,TC-52,TC-52\u{200b}")
  expect plan.derive(line).steps(:fit).is_empty()
}
