part of rulebook

// The roster keeps its own list of what's waiting, which the rulebook works out afresh.
proof fn waiting_agrees(now: Progress, roster: Roster) {
  require now.places == roster.places
  require every station: Size { roster.covers(station) == now.needs_setter(station) }
  claim every station: Size { roster.waiting.has(station) == now.is_waiting(station) }
  claim every station: Size { roster.waiting.has(station) == now.waiting().has(station) }
}

proof fn places_agree(now: Progress, before: Roster, after: Roster) {
  require now.places == before.places and after.follows_unsent(before)
  require every station: Size { after.covers(station) == now.needs_setter(station) }
  claim now.next_places() == after.places

  kept = now.places_kept()
  stations = range_list(0, now.plan.stations.size)
  mover = range_list(0, kept.size).find_where(at => after.places.get(at) != before.places.get(at))
  if mover is some(setter) {
    prove after.places[setter] != before.places[setter]
    prove kept[setter] is none
    prove every other in 0..kept.size { other == setter or kept[other] == after.places[other] }
    prove every other: Size {
      if now.is_waiting(other) { after.waiting.has(other) or after.places[setter] == other }
    }

    if after.places[setter] is some(station) {
      prove kept.find(none) == setter
      prove now.is_waiting(station)
      prove stations[station] == station
      prove stations.find_where(at => now.is_waiting(at)) == station
      prove now.next_places() == moved(kept, setter, station)
    } else {
      prove after.waiting.is_empty()
    }
  }
}

// Whether the two agree on all that decides which stations need a setter.
spec fn Progress.has_same_work(self, run: Changeover) -> Bool {
  run.plan == @plan
    and run.belt.gap == @gap
    and run.belt.moves == @moves
    and run.roster.places.size == @places.size
    and every step: Step { run.done.has(step) == @done.has(step) }
}

// If a run agrees with the rulebook on the belt and the ticks, it does on the setters too.
pub proof fn setters_agree(was: Progress, entry: Entry, before: Changeover, after: Changeover) {
  require was.describes(before)
  claim every station: Size {
    before.roster.waiting.has(station) == was.is_waiting(station)
  }

  claim if entry is not :send(_, _)
      and was.after(entry).has_same_work(after)
      and after.roster.follows_unsent(before.roster) {
    was.after(entry).places == after.roster.places and every station: Size {
      after.roster.waiting.has(station) == was.after(entry).waiting().has(station)
    }
  }

  next = was.after(entry)
  if entry is not :send(_, _)
      and next.has_same_work(after)
      and after.roster.follows_unsent(before.roster) {
    undispatched = Progress { ..was, moves: next.moves, done: next.done }
    places_agree(undispatched, before.roster, after.roster)
    waiting_agrees(next, after.roster)
  }
}

// So a complete changeover has had a beat, and is kept.
pub proof fn only_beats_move(plan: Plan, pacing: Pacing, entries: [Entry]) {
  claim entries.has(:beat) or progress(plan, pacing, entries).moves == 0

  if entries.size > 0 { only_beats_move(plan, pacing, entries[..entries.size - 1]) }
}
