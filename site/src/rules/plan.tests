import ./helpers { three_stations }
import ./wording

fn worded(plan: Plan, phase: Phase) -> List<Text> {
  plan.steps(phase).map(step => {
    words = wording.instruction(plan.change(step), phase)
    "{plan.stations[step.station].name}: {words.title}, {words.detail}"
  })
}

test "only what differs becomes a step, and only new fixtures and parts are fetched" {
  plan = derive(three_stations())
  expect worded(plan, :fetch) == ["Drum: Fetch Cradle, C2", "Door: Fetch Trim, Chrome"]
  expect worded(plan, :fit) == [
    "Drum: Swap Cradle, C1 → C2",
    "Drum: Set Torque, 12 → 14",
    "Door: Remove Jig, J1",
    "Door: Stock Trim, Chrome",
  ]
  expect plan.stations.map(station => station.seconds()) == [150, 0, 70]
}

test "changing back undoes each change" {
  var setups = three_stations()
  setups.swap_models()
  plan = derive(setups)
  expect worded(plan, :fetch) == ["Drum: Fetch Cradle, C1", "Door: Fetch Jig, J1"]
  expect worded(plan, :fit)[2..] == ["Door: Mount Jig, J1", "Door: Clear out Trim, Chrome"]
}

test "a copy of a model needs no steps" {
  var setups = three_stations()
  twin = setups.add_model("Twin")
  setups.choose_incoming(twin.id)
  expect derive(setups).steps(each(Phase.fetch, Phase.fit)).is_empty()
}
