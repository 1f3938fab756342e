// Derives the work of a changeover from the differences between two models.
import json { Json }
import ./setups { Item, Kind, Model, Setups, Station, WorkSeconds }

// One difference between the models. An empty `from` or `to` means that the model has no such item.
pub data Change is Json { kind: Kind, name: Text, from: Text, to: Text, seconds: WorkSeconds }
  where from != to

pub data StationPlan is Json { name: Text, changes: List<Change> }

// Every station is here, in the line's order, even if nothing changes at it.
pub data Plan is Json { outgoing: Text, incoming: Text, stations: List<StationPlan> }

// Fetching can be done early, while the old model is still running. Fitting needs the station
// empty.
pub type Phase = fetch | fit
pub Phase is Json

// Something to tick off. `station` and `change` are positions in a plan.
pub data Step is Json { station: Size, change: Size, phase: Phase }

spec fn describes(change: Change, item: Item, outgoing: Model, incoming: Model) -> Bool {
  change.kind == item.kind
    and change.name == item.name
    and change.seconds == item.seconds
    and change.from == item.value(outgoing)
    and change.to == item.value(incoming)
}

// There's a change for each item that differs, in the same order, and there are no others.
spec fn are_differences(
  changes: [Change],
  items: [Item],
  outgoing: Model,
  incoming: Model,
) -> Bool {
  differing = items.filter(item => item.value(outgoing) != item.value(incoming))
  changes.size == differing.size
    and every at in 0..changes.size { describes(changes[at], differing[at], outgoing, incoming) }
}

pub fn change_of(item: Item, outgoing: Model, incoming: Model) -> Change? {
  (from, to) = (item.value(outgoing), item.value(incoming))
  if from == to { return none }
  Change { kind: item.kind, name: item.name, from, to, seconds: item.seconds }
}

fn plan_station(station: Station, outgoing: Model, incoming: Model) -> StationPlan {
  claim result.name == station.name
  claim are_differences(result.changes, station.items, outgoing, incoming)

  var changes = List<Change>()
  for item in station.items {
    if change_of(item, outgoing, incoming) is some(change) { changes.push(change) }
  }

  StationPlan { name: station.name, changes }
}

pub fn derive(setups: Setups) -> Plan {
  claim result.outgoing == setups.outgoing.name and result.incoming == setups.incoming.name
  claim result.stations.size == setups.stations.size
  claim every at, station in setups.stations {
    result.stations[at].name == station.name
      and are_differences(
        result.stations[at].changes,
        station.items,
        setups.outgoing,
        setups.incoming,
      )
  }

  Plan {
    outgoing: setups.outgoing.name,
    incoming: setups.incoming.name,
    stations: setups.stations.map(
      station => plan_station(station, setups.outgoing, setups.incoming)
    ),
  }
}

// There's nothing to fetch for a setting, or for something that's only taken away.
pub fn Change.needs_fetching(self) -> Bool { @kind != :setting and not @to.is_empty() }

pub fn StationPlan.seconds(self) -> Int { @changes.sum(change => change.seconds) }

// Every change has to be fitted, and there's no step without a change. What's fetched early is each
// fixture and each part that the incoming model brings to the line, and nothing else.
pub spec fn Plan.calls_for(self, step: Step) -> Bool {
  station = @stations.get(step.station) else return false
  change = station.changes.get(step.change) else return false
  match (step.phase, change.kind) {
    (:fit, _) => true
    (:fetch, :fixture) | (:fetch, :part) => change.to != ""
    (:fetch, :setting) => false
  }
}

pub fn Plan.has_step(self, step: Step) -> Bool {
  claim result == @calls_for(step)

  step.station < @stations.size
    and step.change < @stations[step.station].changes.size
    and (step.phase == :fit or @stations[step.station].changes[step.change].needs_fetching())
}

pub fn Plan.change(self, step: Step) -> read Change { @stations[step.station].changes[step.change] }

pub fn Plan.steps_at(self, station: Size, phase: Phase) -> List<Step> {
  require station < @stations.size
  claim every step: Step {
    result.has(step) == (@has_step(step) and step.station == station and step.phase == phase)
  }

  claim every step: Step { result.count_of(step) <= 1 }

  var steps = List<Step>()
  for change in 0..@stations[station].changes.size {
    invariant every found: Step {
      steps.has(found)
        == (@has_step(found)
          and found.station == station
          and found.phase == phase
          and found.change < change)
    }

    step = Step { station, change, phase }
    if @has_step(step) { steps.push(step) }
  }

  steps
}

pub fn Plan.steps(self, phase: Phase) -> List<Step> {
  claim every step: Step {
    result.has(step) == (@calls_for(step) and step.phase == phase)
  }

  claim every step: Step { result.count_of(step) <= 1 }

  var steps = List<Step>()
  for station in 0..@stations.size {
    invariant every found: Step {
      is_listed = @calls_for(found) and found.phase == phase and found.station < station
      steps.count_of(found) == if is_listed { 1 } else { 0 }
    }

    steps.append(@steps_at(station, phase))
  }

  steps
}
