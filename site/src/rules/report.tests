import ./helpers {
  fetch_cradle, fetch_trim, remove_jig, set_torque, stock_trim, swap_cradle, three_stations,
}
import ./journal { Entry, Pacing }

fn report_of(entries: List<Entry>) -> Report {
  Report(Journal {
    plan: plan.derive(three_stations()),
    pacing: Pacing { gap: 2, beat_seconds: 60 },
    entries,
  })
}

const drum_holds_once: List<Entry> = [
  :tick(fetch_cradle),
  :beat,
  :tick(swap_cradle),
  :beat,
  :beat,
  :tick(set_torque),
  :beat,
  :beat,
]

const door_holds_twice: List<Entry> = [
  :beat,
  :tick(fetch_trim),
  :tick(remove_jig),
  :beat,
  :tick(stock_trim),
  :beat,
  :beat,
]

test "each held beat is charged to the station that wasn't ready" {
  report = report_of(drum_holds_once + door_holds_twice)
  expect (report.beats, report.held, report.units_lost(), report.is_finished) == (9, 3, 5, true)
  expect report.headline() == "Door held up the line longest"
  expect report.stations.map(station => station.spans) == [
    Spans { running_old: 0, empty: 2, holding: 1, running_new: 6 },
    Spans { running_old: 1, empty: 3, holding: 0, running_new: 5 },
    Spans { running_old: 3, empty: 2, holding: 2, running_new: 2 },
  ]
  expect report.to_csv().lines()[1..] == [
    "Drum,1,1,Set Torque (1 beat)",
    "Wiring,0,0,",
    `"Door","2","0","Stock Trim (2 beats); Fetch Trim (1 beat); Remove Jig (1 beat)"`,
  ]
}

test "a report partway through counts only what has happened" {
  expect report_of([:beat]).units_lost() == 1
  expect report_of([]).headline() == "No station held up the line"
  expect report_of(drum_holds_once).headline() == "Drum held up the line"
  expect report_of(drum_holds_once + [:beat]).headline() == "Drum and Door held up the line"
}

test "the stations' figures add up, whatever the supervisor does" (choices: List<u8>) {
  entries = drum_holds_once + door_holds_twice
  report = report_of(choices.map(choice => entries[choice % entries.size]) + entries)
  expect report.stations.sum(station => station.spans.holding) == report.held
  for station in report.stations {
    expect station.spans.empty >= 0
    expect station.delays.is_empty() == (station.spans.holding == 0)
  }
}

test "a tie among three stations is counted, and not spelled out" {
  var report = report_of(drum_holds_once)
  for edit station in report.stations { station.spans.holding = 1 }
  expect report.headline() == "3 stations tied for the longest hold"
  expect report.culprits().map(station => station.name) == ["Drum", "Wiring", "Door"]
}
