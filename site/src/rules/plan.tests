import ./helpers { three_stations }
import ./wording

fn worded(plan: Plan, phase: Phase) -> List<Text> {
  plan.steps(phase).map(step => {
    words = wording.instruction(plan.change(step), phase)
    "{plan.stations[step.station].name}: {words.title}, {words.values.join(" → ")}"
  })
}

test "only what differs becomes a step, and only new fixtures and parts are fetched" {
  plan = derive(three_stations())
  expect worded(plan, :fetch) == ["Drum: Fetch Cradle, C2", "Door: Fetch Trim, Chrome"]
  expect worded(plan, :fit) == [
    "Drum: Swap Cradle, C1 → C2",
    "Drum: Set Torque, 12 → 14",
    "Door: Remove Jig, J1",
    "Door: Stock Trim, Chrome",
  ]
  expect plan.stations.map(station => station.seconds()) == [150, 0, 70]
}

test "changing back undoes each change" {
  var setups = three_stations()
  setups.swap_models()
  plan = derive(setups)
  expect worded(plan, :fetch) == ["Drum: Fetch Cradle, C1", "Door: Fetch Jig, J1"]
  expect worded(plan, :fit)[2..] == ["Door: Mount Jig, J1", "Door: Clear out Trim, Chrome"]
}

test "a copy of a model needs no steps" {
  var setups = three_stations()
  twin = setups.add_model("Twin")
  setups.choose_incoming(twin.id)
  expect derive(setups).steps(each(Phase.fetch, Phase.fit)).is_empty()
}

test "each kind of item makes the right steps when it's swapped, added or dropped" {
  var setups = Setups("Old", "New")
  station = setups.add_station("Drum")
  for kind in Kind.all {
    for (from, to) in [("A", "B"), ("", "B"), ("A", ""), ("A", "A"), ("", "")] {
      values: List<(Model, Text)> = [(setups.outgoing, from), (setups.incoming, to)]
      setups.add_item(station, kind, "{kind.name}", 10, values)
    }
  }

  plan = derive(setups)
  expect plan.steps(:fetch).map(step => step.change) == [0, 1, 3, 4]
  expect worded(plan, :fit) == [
    "Drum: Swap fixture, A → B",
    "Drum: Mount fixture, B",
    "Drum: Remove fixture, A",
    "Drum: Swap part, A → B",
    "Drum: Stock part, B",
    "Drum: Clear out part, A",
    "Drum: Set setting, A → B",
    "Drum: Set setting, B",
    "Drum: Turn off setting, A",
  ]
}
