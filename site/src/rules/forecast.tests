import ./changeover { Changeover }
import ./crew
import ./helpers { three_stations }
import ./plan { Change }

test "a wider gap means fewer holds" {
  derived = plan.derive(three_stations())
  expect holds(derived, Pacing { gap: 1, beat_seconds: 60 }) == [2, 0, 1]
  expect holds(derived, Pacing { gap: 2, beat_seconds: 60 }) == [1, 0, 0]
  expect holds(derived, Pacing { gap: 3, beat_seconds: 60 }) == [0, 0, 0]
  expect smallest_smooth_gap(derived, 60) == 3
  expect smallest_smooth_gap(derived, 1) is none
}

type ShortJob = Int where 0 <= it <= 200
type SmallGap = Int where 1 <= it <= 5

fn line_of(jobs: [(ShortJob, ShortJob)]) -> Plan {
  stations = jobs.map(((first, second)) => StationPlan {
    name: "Station",
    changes: [
      Change { kind: :fixture, name: "Jig", from: "A", to: "B", seconds: first },
      Change { kind: :setting, name: "Torque", from: "1", to: "2", seconds: second },
    ],
  })

  Plan { outgoing: "Old", incoming: "New", stations }
}

test "the forecast is what happens when the crew keeps to time" (
  jobs: List<(ShortJob, ShortJob)>,
  gap: SmallGap,
) {
  line = line_of(jobs[..min(jobs.size, 10)])
  var run = Changeover(line, gap)
  while not run.is_finished() { expect journal.apply(edit run, crew.next_entry(run, 60)) }
  held = List.filled_by(line.stations.size, at => run.beats.count(beat => beat.hold?.station == at))
  expect holds(line, Pacing { gap, beat_seconds: 60 }) == held
}

test "the suggested gap has no holds, and a smaller one has some" (
  jobs: List<(ShortJob, ShortJob)>,
) {
  line = line_of(jobs)
  gap = smallest_smooth_gap(line, 60) else panic("these jobs are short")
  expect holds(line, Pacing { gap, beat_seconds: 60 }).sum() == 0
  if gap > 1 {
    expect holds(line, Pacing { gap: gap - 1, beat_seconds: 60 }).sum() > 0
  }
}
