// Works out which stations held up the line, and what they were waiting for.
import ./changeover { Changeover, Hold }
import ./forecast
import ./journal { Journal }
import ./plan { Change, Step }
import ./spreadsheet
import ./wording

// A step that was still open during this many held beats.
pub data Delay { step: Step, change: Change, beats: Int }

// How a station spent the changeover. It goes through these in order, and each is a count of beats.
pub data Spans { running_old: Int, empty: Int, holding: Int, running_new: Int }

pub data StationReport {
  key station: Size,
  name: Text,
  spans: Spans,
  expected: Int,
  delays: List<Delay>,
}

pub data Report {
  beats: Int,
  held: Int,
  empty_slots: Int,
  is_finished: Bool,
  stations: List<StationReport>,
}

fn spans_at(run: Changeover, station: Size) -> Spans {
  running_old = run.beats.count(beat => beat.moves <= station)
  running_new = run.beats.count(beat => beat.moves > station + run.belt.gap)
  holding = run.beats.count(beat => beat.hold?.station == station)
  Spans {
    running_old,
    empty: run.beats.size - running_old - holding - running_new,
    holding,
    running_new,
  }
}

fn holds_at(run: Changeover, station: Size) -> List<Hold> {
  run.beats.filter_map(beat => beat.hold).filter(hold => hold.station == station)
}

// The step that was open for longest comes first.
fn delays_at(run: Changeover, station: Size) -> List<Delay> {
  var beats_open = Map<Step, Int>()
  for hold in holds_at(run, station) {
    for step in hold.open { beats_open.get_or_insert(step, 0) += 1 }
  }

  delays = beats_open.map((step, beats) => Delay { step, change: run.plan.change(step), beats })
  delays.sorted_by(delay => -delay.beats)
}

pub fn Report.new(log: Journal) -> Report {
  // Each station is blamed for just the beats that it held.
  claim result.stations.size == log.plan.stations.size
  claim every at, station in result.stations {
    station.name == log.plan.stations[at].name
      and station.spans.holding == log.replay().beats.count(beat => beat.hold?.station == at)
  }

  run = log.replay()
  expected = forecast.holds(log.plan, log.pacing)
  Report {
    beats: run.beats.size,
    held: run.beats_held(),
    empty_slots: min(run.belt.moves, run.belt.gap),
    is_finished: run.is_finished(),
    stations: List.filled_by(log.plan.stations.size, station => StationReport {
      station,
      name: log.plan.stations[station].name,
      spans: spans_at(run, station),
      expected: expected[station],
      delays: delays_at(run, station),
    }),
  }
}

pub fn Report.units_lost(self) -> Int { @empty_slots + @held }

// Returns the stations that held up the line, with the worst first. Ties stay in the line's order.
pub fn Report.culprits(self) -> List<StationReport> {
  claim is_permutation(result, @stations.filter(station => station.spans.holding > 0))
  claim every at in 1..result.size { result[at - 1].spans.holding >= result[at].spans.holding }

  @stations
    .filter(station => station.spans.holding > 0)
    .sorted_by(station => -station.spans.holding)
}

pub fn Report.headline(self) -> Text {
  culprits = @culprits()
  longest = culprits.first()?.spans.holding else return "No station held up the line"
  names = culprits.filter(station => station.spans.holding == longest).map(station => station.name)
  if names.size > 2 { return "{names.size} stations tied for the longest hold" }
  "{names.join(" and ")} held up the line{if names.size < culprits.size { " longest" } else { "" }}"
}

pub fn Delay.text(self) -> Text {
  "{wording.instruction(@change, @step.phase).title} ({wording.beats(@beats)})"
}

pub fn Report.to_csv(self) -> Text {
  var rows: List<List<Text>> = [["Station", "Beats held", "Beats forecast", "Steps still open"]]
  for station in @stations {
    delays = station.delays.map(delay => delay.text()).join("; ")
    rows.push([station.name, "{station.spans.holding}", "{station.expected}", delays])
  }

  spreadsheet.to_csv(rows)
}
