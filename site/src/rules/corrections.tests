import ./helpers { three_stations }
import ./setups { Setups }

// Compares the plan that `before` gave with the setups as they are now.
fn listed(before: Setups, now: Setups) -> List<Text> {
  found = find(plan.derive(before), now.stations, now.outgoing, now.incoming)
  found.map(it => "{it.station}/{it.item}={it.value}")
}

type Pick = Int where 0 <= it <= 2

type Edit =
  | set_value(item: Pick, is_outgoing: Bool, value: Pick)
  | set_kind(item: Pick, kind: Kind)
  | set_seconds(item: Pick)
  | add_or_remove(item: Pick, value: Pick)
  | reverse_order

const values: List<Text> = ["", "x", "X"]

fn make_edit(edit line: Setups, at: Pick, change: Edit) {
  (outgoing, incoming) = (copy line.outgoing, copy line.incoming)
  edit station = line.stations[at]
  match change {
    :set_value(item, is_outgoing, value) if item < station.items.size =>
      station.items[item].set_value(if is_outgoing { outgoing } else { incoming }, values[value])
    :set_kind(item, kind) if item < station.items.size => station.items[item].kind = kind
    :set_seconds(item) if item < station.items.size => station.items[item].seconds += 1
    :add_or_remove(item, value) => {
      if station.items.find_where(it => it.name == "Item {item}") is some(found) {
        _ = station.items.remove(found)
      } else {
        id = copy station.id
        line.add_item(id, :part, "Item {item}", 5, [(outgoing, "x"), (incoming, values[value])])
      }
    }
    else => {
      station.items.reverse()
      line.stations.reverse()
    }
  }
}

// Has each item's change in words, which are empty if it has none, and the new model's value.
fn sheet(line: Setups) -> Map<Text, (Text, Text)> {
  var cells = Map<Text, (Text, Text)>()
  for station in line.stations {
    for item in station.items {
      (from, to) = (item.value(line.outgoing), item.value(line.incoming))
      change = if from == to { "" } else { "{item.kind.name} from {from} to {to}" }
      cells["{station.name}/{item.name}"] = (change, to)
    }
  }

  cells
}

test "just the items whose change is no longer the planned one are named" (
  earlier: List<(Pick, Edit)>,
  later: List<(Pick, Edit)>,
) {
  var line = three_stations()
  for (station, change) in earlier { make_edit(edit line, station, change) }
  started = copy line
  for (station, change) in later {
    make_edit(edit line, station, change)
    (before, now) = (sheet(started), sheet(line))
    var expected = List<Text>()
    for name in Set.of(now.keys() + before.keys()) {
      (planned, _) = before.get(name) else ("", "")
      (needed, value) = now.get(name) else ("", "")
      if planned != needed { expected.push("{name}={value}") }
    }

    expect listed(started, line) == expected
  }
}

test "a new name counts only where there's a change, and another case isn't a new name" {
  var line = three_stations()
  line.stations[0].name = "DRUM"
  line.stations[0].items[1].name = "Coils"
  line.stations[1].name = "Cables"
  expect listed(three_stations(), line).is_empty()
  line.stations[0].items[0].name = "Nest"
  line.stations[2].name = "Hatch"
  expect listed(three_stations(), line) == [
    "DRUM/Nest=C2", "Hatch/Jig=", "Hatch/Trim=Chrome", "Drum/Cradle=", "Door/Jig=", "Door/Trim=",
  ]
}

test "items that an earlier version let share a name raise nothing until one is corrected" {
  var started = three_stations()
  started.stations[0].items[1] = setups.Item { ..started.stations[0].items[0], name: "Cradle " }
  started.stations[0].items[1].set_value(started.incoming, each("C1", "C2", "C3"))
  expect listed(started, started).is_empty()
  var line = copy started
  line.stations[0].items[0].set_value(started.incoming, "C1")
  expect listed(started, line).first() == "Drum/Cradle=C1"
}
