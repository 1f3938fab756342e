import random
import ./forecast
import ./helpers { SmallLine, minute_beats, play, settings_taking }

test "a rehearsal that's left alone follows the routes, and holds as forecast" (small: SmallLine) {
  var log = Journal { plan: small.plan(), pacing: small.pacing() }
  routes = forecast.routes(log.plan, log.pacing)
  expect play(edit log) == routes.map(route => route.map(job => job.station))
  beats = log.replay().beats
  for job in forecast.schedule(log.plan, log.pacing) {
    expect beats.count(beat => beat.hold?.station == job.station) == job.held
    for at, beat in beats {
      is_early = job.setter is not none and at * log.pacing.beat_seconds < job.start
      expect beat.waiting.has(job.station) == (beat.moves > job.station and is_early)
    }
  }
}

test "the crew completes a rehearsal, whatever was done by hand" (small: SmallLine, seed: u16) {
  var log = Journal { plan: small.plan(), pacing: small.pacing() }
  var choices = random.new(seed)
  steps = log.plan.steps(:fetch) + log.plan.steps(:fit)
  for _ in 0..choices.below(60) {
    step = steps.get(choices.below(steps.size + 1)) else {
      log.record(:beat)
      continue
    }

    log.record(match choices.below(6) {
      0 => :tick(step)
      1 => :untick(step)
      2 => :send(choices.below(small.setters), step.station)
      3 => :beat
      4 => :tick_all(step.station)
      else => next_entry(log) else break
    })
  }

  _ = play(edit log)
}

test "a setter who's been sent elsewhere starts there at once, and takes the time allowed" {
  var log = Journal {
    plan: settings_taking([[600], [120]]),
    pacing: minute_beats(2, setters: 1),
    entries: [:beat, :beat, :send(0, 1)],
  }

  expect play(edit log) == [[1, 0]]

  // They work from 1:00 to 3:00 and then to 13:00, and the first station was due at 2:00.
  expect log.replay().beats_held() == 11
}

test "after All done, the crew go on as if each step had been ticked by hand" (
  small: SmallLine,
  turns: u8,
) {
  var pressed = Journal { plan: small.plan(), pacing: small.pacing() }
  for _ in 0..turns % 16 { pressed.record(next_entry(pressed) else return) }
  station = pressed.replay().roster.places[0] else return
  var by_hand = copy pressed
  for step in pressed.replay().open_steps(station) { by_hand.record(:tick(step)) }
  pressed.record(:tick_all(station))
  expect play(edit pressed) == play(edit by_hand)
  expect pressed.replay() == by_hand.replay()
}

test "a setter who's freed by All done starts the next station when the last was due to end" {
  var log = Journal {
    plan: settings_taking([[40, 50], [100]]),
    pacing: minute_beats(2, setters: 1),
    entries: [:beat, :beat, :tick_all(0)],
  }

  _ = play(edit log)

  // They work from 1:30 to 3:10, and the second station was due at 3:00.
  expect log.replay().beats_held() == 1
}
