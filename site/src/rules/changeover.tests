import ./helpers {
  fetch_cradle, fetch_trim, remove_jig, set_torque, settings_taking, stock_trim, swap_cradle,
  three_stations,
}

fn begin(gap: Gap) -> Changeover { Changeover(plan.derive(three_stations()), gap, none) }

fn tick(edit run: Changeover, steps: [Step]) {
  for step in steps { expect run.mark(step, true) }
}

fn statuses(run: Changeover) -> List<Status> { List.filled_by(3, station => run.status(station)) }

test "a fixture can be fetched at once, but isn't changed until the last old unit has left" {
  var run = begin(2)
  tick(edit run, [fetch_cradle])
  expect not run.mark(swap_cradle, true)
  expect run.lock(swap_cradle) == :old_unit_to_come
  expect run.advance()
  tick(edit run, [swap_cradle])
  expect run.lock(fetch_cradle) == :already_fitted
}

test "a fixture has to be fetched before it's fitted" {
  var run = begin(2)
  expect run.advance()
  expect run.lock(swap_cradle) == :not_fetched
  expect run.lock(set_torque) is none
}

test "the line is held until the station in front of the first new unit is done" {
  var run = begin(2)
  expect run.advance()
  expect statuses(run) == [:changing, :running_old, :running_old]
  expect run.advance()
  expect statuses(run) == [:blocking, :ready, :running_old]
  tick(edit run, [set_torque])
  expect run.advance()
  expect run.beats[2]
    == Beat { moves: 2, hold: Hold { station: 0, open: [fetch_cradle, swap_cradle] } }
  tick(edit run, [fetch_cradle, swap_cradle])
  expect run.advance()
  expect statuses(run) == [:running_new, :ready, :changing]
  expect run.lock(swap_cradle) == :new_unit_entered
}

test "it ends when the first new unit rolls off the line" {
  var run = begin(3)
  for _ in 0..3 { expect run.advance() }
  tick(edit run, [fetch_cradle, swap_cradle, set_torque, remove_jig, fetch_trim, stock_trim])
  for _ in 0..4 { expect run.advance() }
  expect run.is_finished() and run.belt.slot(3) == :new_unit(1)
  expect not run.advance()
}

// Returns a changeover in which every station has just been emptied.
fn emptied(line: Plan, setter_count: SetterCount) -> Changeover {
  var run = Changeover(line, 9, setter_count)
  for _ in line.stations { expect run.advance() }
  run
}

fn change_at(station: Size) -> Step { Step { station, change: 0, phase: :fit } }

test "a change needs a setter, which is the last reason to be given" {
  var run = emptied(plan.derive(three_stations()), 1)
  expect run.roster.places == [0] and run.roster.waiting == [2]
  expect run.lock(stock_trim) == :not_fetched
  tick(edit run, [fetch_trim])
  expect run.lock(stock_trim) == :no_setter and not run.mark(stock_trim, true)
  tick(edit run, [fetch_cradle, swap_cradle, set_torque, stock_trim])
  expect run.roster.places == [2] and run.roster.waiting.is_empty()
}

test "a station that's reopened waits, and is served before later ones that have waited longer" {
  var run = emptied(settings_taking([[5], [5], [5]]), 1)
  tick(edit run, [change_at(0)])
  expect run.mark(change_at(0), false)
  expect run.roster.places == [1] and run.lock(change_at(0)) == :no_setter
  tick(edit run, [change_at(1)])
  expect run.roster.places == [0] and run.roster.waiting == [2]
}

test "the lowest-numbered free setter goes, whoever had the station before" {
  var run = emptied(settings_taking([[5], [5], [5]]), 3)
  tick(edit run, [change_at(2), change_at(1)])
  expect run.mark(change_at(2), false)
  expect run.roster.places == [0, 2, none]
}
