import ./belt { Gap }
import ./crew
import ./journal { Journal, Pacing }
import ./plan { Change, Plan, StationPlan, Step }
import ./setters { SetterCount }
import ./setups { Kind, Name, Setups, WorkSeconds }

fn add(
  edit setups: Setups,
  station: Int,
  kind: Kind,
  name: Name,
  from: Str,
  to: Str,
  seconds: WorkSeconds,
) {
  setups.add_item(station, kind, name, seconds, [(setups.outgoing, from), (setups.incoming, to)])
}

// Drum has 150 seconds of work, Wiring has none, and Door has 70.
pub fn three_stations() -> Setups {
  var setups = Setups("Old", "New")
  drum = setups.add_station("Drum")
  add(edit setups, drum, :fixture, "Cradle", "C1", "C2", 120)
  add(edit setups, drum, :part, "Springs", "S1", "S1", 500)
  add(edit setups, drum, :setting, "Torque", "12", "14", 30)
  wiring = setups.add_station("Wiring")
  add(edit setups, wiring, :part, "Harness", "H1", "H1", 40)
  door = setups.add_station("Door")
  add(edit setups, door, :fixture, "Jig", "J1", "", 50)
  add(edit setups, door, :part, "Trim", "", "Chrome", 20)
  setups
}

// These are all the steps of `three_stations`.
pub const fetch_cradle = Step { station: 0, change: 0, phase: :fetch }
pub const swap_cradle = Step { station: 0, change: 0, phase: :fit }
pub const set_torque = Step { station: 0, change: 1, phase: :fit }
pub const remove_jig = Step { station: 2, change: 0, phase: :fit }
pub const fetch_trim = Step { station: 2, change: 1, phase: :fetch }
pub const stock_trim = Step { station: 2, change: 1, phase: :fit }

fn plan_of(stations: [List<Change>]) -> Plan {
  Plan {
    outgoing: "Old",
    incoming: "New",
    stations: stations.map(changes => StationPlan { name: "Station", changes }),
  }
}

fn change_taking(seconds: WorkSeconds, kind: Kind) -> Change {
  Change { kind, name: "X", from: "1", to: "2", seconds }
}

pub fn settings_taking(stations: [List<WorkSeconds>]) -> Plan {
  plan_of(stations.map(times => times.map(seconds => change_taking(seconds, :setting))))
}

pub type ShortJob = Int where 0 <= it <= 200

// Each station has a fixture, which has to be fetched, and then a setting.
pub fn fixture_and_setting_taking(stations: [(ShortJob, ShortJob)]) -> Plan {
  plan_of(stations.map(((first, second)) => [
    change_taking(first, :fixture),
    change_taking(second, :setting),
  ]))
}

pub fn minute_beats(gap: Gap, setters: SetterCount? = none) -> Pacing {
  Pacing { gap, beat_seconds: 60, setters }
}

// Plays the rest of a rehearsal, and returns the stations that each setter goes to.
pub fn play(edit log: Journal) -> List<List<Size>> {
  var run = log.replay()
  var visited = run.roster.places.map(_ => List<Size>())
  while crew.next_entry(log) is some(entry) {
    expect journal.apply(edit run, entry)
    log.entries.push(entry)
    for setter, place in run.roster.places {
      if place is some(station) and visited[setter].last() != station {
        visited[setter].push(station)
      }
    }
  }

  expect run.is_finished()
  visited
}

// The numbers are small so that setters often finish together, or exactly on a beat.
pub type FewSeconds = Int where 0 <= it <= 4
pub type Few = Int where 1 <= it <= 4

pub data SmallLine {
  work: List<List<(FewSeconds, Kind)>>,
  gap: Few,
  beat_seconds: Few,
  setters: Few,
}

pub fn SmallLine.plan(self) -> Plan {
  plan_of(@work[..min(@work.size, 8)].map(changes => {
    changes[..min(changes.size, 3)].map(((seconds, kind)) => change_taking(seconds, kind))
  }))
}

pub fn SmallLine.pacing(self) -> Pacing {
  Pacing { gap: @gap, beat_seconds: @beat_seconds, setters: @setters }
}
