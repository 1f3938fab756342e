part of report

proof fn counts_agree(
  beats: [Beat],
  calls: [Call],
  of_beat: fn(Beat) -> Bool,
  of_call: fn(Call) -> Bool,
) {
  require beats.size == calls.size
  require every at, call in calls { of_beat(beats[at]) == of_call(call) }
  claim beats.count(of_beat) == calls.count(of_call)

  if calls.size > 0 {
    counts_agree(beats[..beats.size - 1], calls[..calls.size - 1], of_beat, of_call)
  }
}

// Counting the holds a station at a time counts each of them once.
proof fn holds_add_up(stations: [StationReport], calls: [Call]) {
  require every at, station in stations {
    station.spans.holding == calls.count(call => call.held_by == at)
  }

  claim stations.sum(station => station.spans.holding)
    == calls.count(call => call.held_by is some(at) and 0 <= at < stations.size)

  if stations.size > 0 { holds_add_up(stations[..stations.size - 1], calls) }
}

proof fn waits_agree(beats: [Beat], calls: [Call], work: Plan, station: Size, step: Step) {
  require beats.size == calls.size
  require every at, call in calls { call.describes(beats[at], work) }
  claim times_open(
    beats.filter_map(beat => beat.hold).filter(hold => hold.station == station),
    step,
  ) == calls.count(call => step.station == station and call.waited_for(step, work))

  if calls.size > 0 {
    waits_agree(beats[..beats.size - 1], calls[..calls.size - 1], work, station, step)
  }
}
