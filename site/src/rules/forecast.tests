import ./helpers {
  ShortJob, SmallLine, fixture_and_setting_taking, minute_beats, play, settings_taking,
  three_stations,
}
import ./journal { Journal }

test "a wider gap means fewer holds" {
  derived = plan.derive(three_stations())
  expect holds(derived, minute_beats(1)) == [2, 0, 1]
  expect holds(derived, minute_beats(2)) == [1, 0, 0]
  expect holds(derived, minute_beats(3)) == [0, 0, 0]
  expect smallest_smooth_gap(derived, minute_beats(1)) == 3
  expect smallest_smooth_gap(derived, Pacing { gap: 1, beat_seconds: 1 }) is none
}

type SmallGap = Int where 1 <= it <= 5

test "the forecast is what happens when the crew keeps to time" (
  jobs: List<(ShortJob, ShortJob)>,
  gap: SmallGap,
) {
  line = fixture_and_setting_taking(jobs[..min(jobs.size, 10)])
  var log = Journal { plan: line, pacing: minute_beats(gap) }
  _ = play(edit log)
  run = log.replay()
  held = List.filled_by(line.stations.size, at => run.beats.count(beat => beat.hold?.station == at))
  expect holds(line, log.pacing) == held
}

test "the suggested gap has no holds, and a smaller one has some" (
  jobs: List<(ShortJob, ShortJob)>,
) {
  line = fixture_and_setting_taking(jobs)
  gap = smallest_smooth_gap(line, minute_beats(1)) else panic("these jobs are short")
  expect holds(line, minute_beats(gap)).sum() == 0
  if gap > 1 { expect holds(line, minute_beats(gap - 1)).sum() > 0 }
}

fn route_times(line: Plan, pacing: Pacing) -> List<List<(Int, Int, Int)>> {
  routes(line, pacing).map(route => route.map(job => (Int(job.station), job.start, job.end)))
}

test "a change that takes no time still waits for a setter" {
  line = settings_taking([[180], [180], [180], [0]])
  pacing = minute_beats(3, setters: 2)
  expect route_times(line, pacing) == [[(0, 0, 180), (2, 180, 360)], [(1, 60, 240), (3, 240, 240)]]
  expect holds(line, pacing) == [0, 0, 1, 0]
  expect smallest_smooth_gap(line, pacing) == 4 and fewest_setters(line, pacing) == 3
}

test "twenty setters can be just enough, or too few" {
  pacing = minute_beats(30, setters: 1)
  expect fewest_setters(settings_taking(List.filled(20, [1800])), pacing) == 20
  expect fewest_setters(settings_taking(List.filled(21, [1800])), pacing) is none
  expect fewest_setters(settings_taking([]), pacing) == 1
}

test "the widest gap can be just enough for a setter, or too narrow" {
  expect smallest_smooth_gap(settings_taking([[3000], [3000]]), minute_beats(1, setters: 1)) == 99
  expect smallest_smooth_gap(settings_taking([[3000], [3001]]), minute_beats(1, setters: 1)) is none
}

// A plain model, which goes through the changeover a second at a time.
fn by_the_second(line: Plan, pacing: Pacing) -> (List<List<(Int, Int, Int)>>, List<Int>) {
  count = line.stations.size
  var walked = List.filled(pacing.setters else 0, List<(Int, Int, Int)>())
  var held = List.filled(count, 0), ends = Map<Int, Int>(), moves = 0, now = 0
  while moves <= count + pacing.gap {
    // Work is begun both before a beat and after it.
    for is_after_beat in [false, true] {
      if is_after_beat and now % pacing.beat_seconds == 0 {
        next = moves - pacing.gap
        has_work = 0 <= next < count and not line.stations[next].changes.is_empty()
        is_done = ends.get(next) is some(end) and end <= now
        if has_work and not is_done { held[next] += 1 } else { moves += 1 }
      }

      for at, station in line.stations {
        if at >= moves or station.changes.is_empty() or ends.has(at) { continue }
        setter = walked.find_where(route => route.all(stop => stop.2 <= now)) else continue
        end = now + station.changes.sum(change => change.seconds)
        ends[at] = end
        walked[setter].push((at, now, end))
      }
    }

    now += 1
  }

  (walked, held)
}

test "the routes, holds and advice agree with a plain model" (small: SmallLine) {
  (line, pacing) = (small.plan(), small.pacing())
  expect (route_times(line, pacing), holds(line, pacing)) == by_the_second(line, pacing)

  smooth = smallest_smooth_gap(line, pacing) else panic("these jobs are short")
  for gap in 1..=smooth {
    expect (by_the_second(line, Pacing { ..pacing, gap }).1.sum() == 0) == (gap == smooth)
  }

  // On so short a line, that many setters are a crew at every station.
  with_crews = by_the_second(line, Pacing { ..pacing, setters: 20 }).1
  expect holds(line, Pacing { ..pacing, setters: none }) == with_crews
  fewest = fewest_setters(line, pacing) else panic("this line is short")
  for count in 1..=fewest {
    held = by_the_second(line, Pacing { ..pacing, setters: count }).1
    expect (held.sum() <= with_crews.sum()) == (count == fewest)
  }
}
