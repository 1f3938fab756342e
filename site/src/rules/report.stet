// Works out which stations held up the line, and what they were waiting for.
import ./changeover { Beat, Changeover, Hold }
import ./forecast
import ./journal { Journal }
import ./plan { Change, Plan, Step }
import ./rulebook { Call, Progress }
import ./spreadsheet
import ./wording

part proofs/report

// A step that was still open during this many held beats.
pub data Delay { step: Step, change: Change, beats: Int }

// How a station spent the changeover. It goes through these in order, and each is a count of beats.
pub data Spans { running_old: Int, empty: Int, holding: Int, running_new: Int }

// `waits` has the beats that left it waiting for a setter, counting from 0.
pub data StationReport {
  key station: Size,
  name: Text,
  spans: Spans,
  expected: Int,
  delays: List<Delay>,
  waits: List<Size>,
}

pub data Report {
  beats: Int,
  held: Int,
  empty_slots: Int,
  is_finished: Bool,
  has_setters: Bool,
  stations: List<StationReport>,
}

fn spans_at(run: Changeover, station: Size) -> Spans {
  claim every progress: Progress {
    if progress.describes(run) { are_spans_at(result, progress, station) }
  } by {
    (calls, gap) = (progress.calls, progress.gap)
    counts_agree(run.beats, calls, beat => beat.moves <= station, call => call.moves <= station)
    counts_agree(
      run.beats,
      calls,
      beat => beat.moves > station + gap,
      call => call.moves > station + gap,
    )
    counts_agree(
      run.beats,
      calls,
      beat => beat.hold?.station == station,
      call => call.held_by == station,
    )
  }

  running_old = run.beats.count(beat => beat.moves <= station)
  running_new = run.beats.count(beat => beat.moves > station + run.belt.gap)
  holding = run.beats.count(beat => beat.hold?.station == station)
  Spans {
    running_old,
    empty: run.beats.size - running_old - holding - running_new,
    holding,
    running_new,
  }
}

fn holds_at(run: Changeover, station: Size) -> List<Hold> {
  run.beats.filter_map(beat => beat.hold).filter(hold => hold.station == station)
}

spec fn times_open(holds: [Hold], step: Step) -> Int { holds.sum(hold => hold.open.count_of(step)) }

fn beats_open(holds: [Hold]) -> Map<Step, Int> {
  claim every step: Step { (result.get(step) else 0) == times_open(holds, step) }
  claim every _, beats in result { beats > 0 }

  var counts = Map<Step, Int>()
  for at, hold in holds {
    invariant every other: Step { (counts.get(other) else 0) == times_open(holds[..at], other) }
    invariant every _, beats in counts { beats > 0 }

    for within, step in hold.open {
      invariant every other: Step {
        (counts.get(other) else 0)
          == times_open(holds[..at], other) + hold.open[..within].count_of(other)
      }

      invariant every _, beats in counts { beats > 0 }

      counts.get_or_insert(step, 0) += 1
    }
  }

  counts
}

spec fn beats_waited(progress: Progress, station: Int, step: Step) -> Int {
  progress.calls.count(call => step.station == station and call.waited_for(step, progress.plan))
}

// Just the steps that the line waited for are listed, once each, and the longest wait comes first.
spec fn are_delays_at(delays: [Delay], progress: Progress, station: Int) -> Bool {
  are_true = every delay in delays {
    delay.beats > 0
      and delay.beats == beats_waited(progress, station, delay.step)
      and progress.plan.stations.get(delay.step.station)?.changes.get(delay.step.change)
        == delay.change
  }

  are_all = every step: Step {
    if beats_waited(progress, station, step) > 0 {
      any delay in delays { delay.step == step }
    }
  }

  are_true and are_all and every later in 0..delays.size {
    every earlier in 0..later {
      delays[earlier].step != delays[later].step and delays[earlier].beats >= delays[later].beats
    }
  }
}

fn delays_at(run: Changeover, station: Size) -> List<Delay> {
  claim every progress: Progress {
    if progress.describes(run) { are_delays_at(result, progress, station) }
  } by {
    prove every step: Step {
      times_open(holds_at(run, station), step) == beats_waited(progress, station, step)
    } by {
      waits_agree(run.beats, progress.calls, progress.plan, station, step)
    }
  }

  counts = beats_open(holds_at(run, station))
  delays = counts.map((step, beats) => Delay { step, change: run.plan.change(step), beats })
  delays.sorted_by(delay => -delay.beats)
}

// Just the beats that left the station waiting are listed, once each and in order.
spec fn are_waits_at(waits: [Size], progress: Progress, station: Int) -> Bool {
  (every at in 1..waits.size { waits[at - 1] < waits[at] }) and every beat: Size {
    waits.has(beat) == (beat < progress.calls.size and progress.calls[beat].waiting.has(station))
  }
}

fn waits_at(run: Changeover, station: Size) -> List<Size> {
  claim every progress: Progress {
    if progress.describes(run) { are_waits_at(result, progress, station) }
  }

  var waits = List<Size>()
  for at, beat in run.beats {
    invariant every other: Size {
      waits.has(other) == (other < at and run.beats[other].waiting.has(station))
    }

    if beat.waiting.has(station) { waits.push(at) }
  }

  waits
}

// Each beat counts once for a station, by what was in it afterward or by its holding the line.
spec fn are_spans_at(spans: Spans, progress: Progress, station: Int) -> Bool {
  (calls, gap) = (progress.calls, progress.gap)
  spans.running_old == calls.count(call => call.moves <= station)
    and spans.running_new == calls.count(call => call.moves > station + gap)
    and spans.holding == calls.count(call => call.held_by == station)
    and spans.empty
      == calls.count(call => station < call.moves <= station + gap and call.held_by != station)
}

pub fn Report.new(log: Journal) -> Report {
  spec progress = log.progress()
  claim result.beats == progress.calls.size and result.is_finished == progress.is_complete()
  claim result.held == progress.calls.count(call => call.held_by is not none)
  claim result.empty_slots == min(progress.moves, log.pacing.gap)

  // A unit of output is lost in each beat that feeds no new unit into the line.
  claim result.units_lost() == progress.calls.size - max(0, progress.moves - log.pacing.gap)

  // No held beat goes without blame, and none is blamed twice.
  claim result.held == result.stations.sum(station => station.spans.holding)

  // Each station is blamed for just the beats that it held.
  claim result.stations.size == log.plan.stations.size
  claim every at, station in result.stations {
    station.station == at
      and station.name == log.plan.stations[at].name
      and are_spans_at(station.spans, progress, at)
      and are_delays_at(station.delays, progress, at)
      and are_waits_at(station.waits, progress, at)
  }

  run = log.replay()
  expected = forecast.holds(log.plan, log.pacing)
  stations = List.filled_by(log.plan.stations.size, station => StationReport {
    station,
    name: log.plan.stations[station].name,
    spans: spans_at(run, station),
    expected: expected[station],
    delays: delays_at(run, station),
    waits: waits_at(run, station),
  })

  proof holds_add_up(stations, progress.calls)
  Report {
    beats: run.beats.size,
    held: run.beats_held(),
    empty_slots: min(run.belt.moves, run.belt.gap),
    is_finished: run.is_finished(),
    has_setters: run.roster.has_setters(),
    stations,
  }
}

pub fn Report.units_lost(self) -> Int { @empty_slots + @held }

// Returns the stations that held up the line, with the worst first. Ties stay in the line's order.
pub fn Report.culprits(self) -> List<StationReport> {
  claim is_permutation(result, @stations.filter(station => station.spans.holding > 0))
  claim every at in 1..result.size { result[at - 1].spans.holding >= result[at].spans.holding }

  @stations
    .filter(station => station.spans.holding > 0)
    .sorted_by(station => -station.spans.holding)
}

// Returns the stations that waited for a setter, in the line's order.
pub fn Report.kept_waiting(self) -> List<StationReport> {
  @stations.filter(station => not station.waits.is_empty())
}

pub fn Report.headline(self) -> Text {
  culprits = @culprits()
  longest = culprits.first()?.spans.holding else return "No station held up the line"
  names = culprits.filter(station => station.spans.holding == longest).map(station => station.name)
  if names.size > 2 { return "{names.size} stations tied for the longest hold" }
  "{names.join(" and ")} held up the line{if names.size < culprits.size { " longest" } else { "" }}"
}

pub fn Delay.text(self) -> Text {
  "{wording.instruction(@change, @step.phase).title} ({wording.beats(@beats)})"
}

pub fn Report.to_csv(self) -> Text {
  var rows: List<List<Text>> = [["Station", "Beats held", "Beats forecast", "Steps still open"]]
  for station in @stations {
    delays = station.delays.map(delay => delay.text()).join("; ")
    rows.push([station.name, "{station.spans.holding}", "{station.expected}", delays])
  }

  if @has_setters {
    rows[0].push("Beats waiting")
    for at, station in @stations { rows[at + 1].push("{station.waits.size}") }
  }

  spreadsheet.to_csv(rows)
}
