part of changeover

proof fn can_fetch_or_fit(run: Changeover, step: Step) {
  require step.phase == :fit and run.plan.calls_for(step) and not run.done.has(step)
  require run.belt.first_new_place() < step.station < run.belt.last_old_place()
  claim if not run.roster.waiting.has(step.station) {
    any next: Step { not run.done.has(next) and run.lock(next) is none }
  }
}

proof fn first_setter_has_work(run: Changeover) {
  require not run.roster.waiting.is_empty()
  claim any next: Step { not run.done.has(next) and run.lock(next) is none }

  prove run.roster.places[0] is not none

  if run.roster.places[0] is some(station) {
    prove run.roster.covers(station) and not run.roster.waiting.has(station)
    prove run.needs_setter(station)
    prove every step: Step {
      if step.station == station
          and step.phase == :fit
          and run.plan.calls_for(step)
          and not run.done.has(step) {
        any next: Step { not run.done.has(next) and run.lock(next) is none }
      }
    } by {
      can_fetch_or_fit(run, step)
    }
  }
}
