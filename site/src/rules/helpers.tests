import ./plan { Step }
import ./setups { Kind, Name, Setups, WorkSeconds }

fn add(
  edit setups: Setups,
  station: Int,
  kind: Kind,
  name: Name,
  from: Str,
  to: Str,
  seconds: WorkSeconds,
) {
  setups.add_item(station, kind, name, seconds, [(setups.outgoing, from), (setups.incoming, to)])
}

// Drum has 150 seconds of work, Wiring has none, and Door has 70.
pub fn three_stations() -> Setups {
  var setups = Setups("Old", "New")
  drum = setups.add_station("Drum")
  add(edit setups, drum, :fixture, "Cradle", "C1", "C2", 120)
  add(edit setups, drum, :part, "Springs", "S1", "S1", 500)
  add(edit setups, drum, :setting, "Torque", "12", "14", 30)
  wiring = setups.add_station("Wiring")
  add(edit setups, wiring, :part, "Harness", "H1", "H1", 40)
  door = setups.add_station("Door")
  add(edit setups, door, :fixture, "Jig", "J1", "", 50)
  add(edit setups, door, :part, "Trim", "", "Chrome", 20)
  setups
}

// These are all the steps of `three_stations`.
pub const fetch_cradle = Step { station: 0, change: 0, phase: :fetch }
pub const swap_cradle = Step { station: 0, change: 0, phase: :fit }
pub const set_torque = Step { station: 0, change: 1, phase: :fit }
pub const remove_jig = Step { station: 2, change: 0, phase: :fit }
pub const fetch_trim = Step { station: 2, change: 1, phase: :fetch }
pub const stock_trim = Step { station: 2, change: 1, phase: :fit }
