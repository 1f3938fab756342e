import random
import ./helpers { SmallLine, fetch_cradle, fetch_trim, swap_cradle, three_stations }

fn begin() -> Journal {
  Journal { plan: plan.derive(three_stations()), pacing: Pacing { gap: 1, beat_seconds: 60 } }
}

test "what's refused or repeated isn't recorded" {
  var journal = begin()
  for entry in [
    Entry.tick(swap_cradle),
    :untick(fetch_cradle),
    :tick(fetch_cradle),
    :tick(fetch_cradle),
  ] {
    journal.record(entry)
  }

  expect journal.entries == [:tick(fetch_cradle)]
}

test "undo takes back a fixture's change before the beat that emptied its station" {
  var journal = begin()
  for entry in [Entry.tick(fetch_cradle), :beat, :tick(swap_cradle)] { journal.record(entry) }
  journal.undo()
  expect journal.replay().belt.moves == 1 and not journal.replay().done.has(swap_cradle)
  journal.undo()
  expect journal.replay().belt.moves == 0 and journal.replay().done.has(fetch_cradle)
}

test "a journal that was edited by hand can't skip the rules" {
  nowhere = Step { station: 7, change: 7, phase: :fit }
  run = Journal { ..begin(), entries: [:tick(swap_cradle), :tick(nowhere), :beat, :beat] }.replay()
  expect run.done.size == 0 and run.belt.moves == 1
}

test "undo does nothing when there's nothing to take back" {
  var journal = begin()
  journal.undo()
  expect journal == begin() and undo_takes_back(journal, :beat) == journal
}

test "a setter can be sent only to a waiting station, and undo brings them back" {
  var journal = Journal { ..begin(), pacing: Pacing { gap: 3, beat_seconds: 60, setters: 1 } }
  for entry in [Entry.beat, :send(0, 2), :beat, :beat, :send(0, 0), :send(0, 1), :send(1, 2)] {
    journal.record(entry)
  }

  expect journal.entries == [:beat, :beat, :beat]
  journal.record(:send(0, 2))
  expect journal.replay().roster.places == [2] and journal.replay().roster.waiting == [0]
  journal.undo()
  expect journal.replay().roster.places == [0] and journal.replay().roster.waiting == [2]
}

test "nobody can be sent where every station has its own crew" {
  var journal = begin()
  for entry in [Entry.beat, :send(0, 0)] { journal.record(entry) }
  expect journal.entries == [:beat]
}

test "All done ticks only the fetching until the last old unit has left" {
  var journal = begin()
  for _ in 0..2 { journal.record(:tick_all(0)) }
  expect journal.entries == [:tick_all(0)] and journal.replay().done.keys() == [fetch_cradle]
  for entry in [Entry.beat, :tick_all(0)] { journal.record(entry) }
  expect journal.replay().status(0) == :ready and journal.replay().done.size == 3
}

test "All done ticks only the fetching at a station that's waiting, and moves no setter" {
  var journal = Journal { ..begin(), pacing: Pacing { gap: 3, beat_seconds: 60, setters: 1 } }
  for entry in [Entry.beat, :beat, :beat, :tick_all(2)] { journal.record(entry) }
  expect journal.replay().done.keys() == [fetch_trim]
  expect journal.replay().roster.places == [0] and journal.replay().roster.waiting == [2]
}

test "All done isn't recorded for a station that has no steps, or isn't on the line" {
  var journal = begin()
  journal.record(:tick_all(each(1, 3, Size.largest())))
  expect journal == begin()
}

test "All done is the same as trying each of the station's boxes, and one Undo takes it back" (
  small: SmallLine,
  has_setters: Bool,
  seed: u16,
) {
  var journal = Journal { plan: small.plan(), pacing: small.pacing() }
  if not has_setters { journal.pacing.setters = none }
  var choices = random.new(seed)
  steps = journal.plan.steps(:fetch) + journal.plan.steps(:fit)
  if steps.is_empty() { return }
  for _ in 0..30 {
    step = steps[choices.below(steps.size)]
    journal.record(match choices.below(6) {
      0 => :tick(step)
      1 => :untick(step)
      2 => :send(choices.below(small.setters), step.station)
      3 => :tick_all(step.station)
      else => :beat
    })

    var pressed = copy journal, by_hand = copy journal
    pressed.record(:tick_all(step.station))
    for own in steps.filter(other => other.station == step.station) { by_hand.record(:tick(own)) }
    expect pressed.replay() == by_hand.replay()
    if by_hand != journal { pressed.undo() }
    expect pressed == journal
  }
}
