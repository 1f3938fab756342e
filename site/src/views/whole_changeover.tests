// No claim covers the handlers or what's drawn. So this works two tabs at random, and compares the
// page with a plain model, whose belt is a list of units. The model uses none of the page's code.
import random
import test_tabs { BrowserTab, css, open_tab }
import ./helpers { enter, import_csv, open_screen, tally }

with test_tabs

const setups_csv = """
  Station,Kind,Item,Seconds,A,B
  Drum,Fixture,Cradle,120,C1,C2
  Drum,Part,Springs,30,S1,S1
  Drum,Setting,Torque,30,12,14
  Wiring,Part,Harness,40,H1,H1
  Door,Fixture,Jig,50,J1,
  Door,Part,Trim,20,,Chrome
  """

const stations: List<Text> = ["Drum", "Wiring", "Door"]

table Job      | station: Int | title: Str     | is_early: Bool {
  fetch_cradle | 0            | "Fetch Cradle" | true
  swap_cradle  | 0            | "Swap Cradle"  | false
  set_torque   | 0            | "Set Torque"   | false
  fetch_trim   | 2            | "Fetch Trim"   | true
  remove_jig   | 2            | "Remove Jig"   | false
  stock_trim   | 2            | "Stock Trim"   | false
}

const fetch_then_fit: List<(Job, Job)> = [(:fetch_cradle, :swap_cradle), (:fetch_trim, :stock_trim)]

fn Job.label(self) -> Text { "{@title} at {stations[@station]}" }

// `belt` has what's in each station and then what has just left the line. `queue` is yet to enter.
// `holds` has the jobs that each held beat waited for. `setters` has each one's station, and
// `waits` has a station once for each beat that left it waiting.
data Line {
  queue: List<Text>,
  belt: List<Text> = ["Last old", "Old", "Old", "Old"],
  done: Set<Job> = Set(),
  beats: Int = 0,
  holds: List<List<Job>> = [],
  setters: List<Int?>,
  waits: List<Int> = [],
}

fn Line.is_complete(self) -> Bool { @belt.last() == "First new" }

fn Line.needs_setter(self, station: Int) -> Bool {
  not @setters.is_empty()
    and @belt[station] == "Gap"
    and Job.all.any(job => job.station == station and not job.is_early and not @done.has(job))
}

fn Line.waiting(self) -> List<Int> {
  List
    .filled_by(stations.size, at => Int(at))
    .filter(at => @needs_setter(at) and not @setters.has(at))
}

fn Line.move_setters(edit self) {
  for setter in 0..@setters.size {
    if @setters[setter] is some(at) and not @needs_setter(at) { @setters[setter] = none }
  }

  for setter in 0..@setters.size {
    if @setters[setter] is none { @setters[setter] = @waiting().first() }
  }
}

fn Line.can_toggle(self, job: Job) -> Bool {
  if not job.is_early and not @done.has(job) and @waiting().has(job.station) { return false }
  for (fetch, fit) in fetch_then_fit {
    if (job == fetch and @done.has(fit)) or (job == fit and not @done.has(fetch)) { return false }
  }

  unit = @belt[job.station]
  unit == "Gap" or (job.is_early and unit is "Old" | "Last old")
}

fn Line.toggle(edit self, job: Job) {
  if not @done.add(job) { _ = @done.swap_remove(job) }
  @move_setters()
}

fn Line.jobs_left(self, station: Int) -> List<Job> {
  Job.all.filter(job => job.station == station and not @done.has(job))
}

fn Line.can_tick_at(self, station: Int) -> Bool { @jobs_left(station).any(job => @can_toggle(job)) }

// A station's fetching is listed before its changes.
fn Line.all_done(edit self, station: Int) {
  for job in @jobs_left(station) {
    if @can_toggle(job) { @toggle(job) }
  }
}

fn Line.beat(edit self) {
  @beats += 1
  moved: List<Text> = [@queue[0]] + @belt[..stations.size]
  open = Job.all.filter(job => moved[job.station] == "First new" and not @done.has(job))
  if open.is_empty() {
    @belt = moved
    @queue = @queue[1..] + ["New"]
  } else {
    @holds.push(open)
  }

  @move_setters()
  @waits += @waiting()
}

fn expect_line(tab: BrowserTab, line: Line) {
  expect tab.texts(css(".unit"))[1..6] == [line.queue[0]] + line.belt
  expect tally(tab) == ["{line.beats}", "{line.holds.size}", "{line.done.size} of 6"]
  expect tab.is_visible("Changeover complete") == line.is_complete()
  for job in Job.all {
    is_shown = tab.is_visible(job.label())
    expect (is_shown and not tab.is_disabled(job.label())) == line.can_toggle(job)
    if is_shown { expect tab.is_checked(job.label()) == line.done.has(job) }
  }

  for at, name in stations {
    is_shown = tab.is_visible("All done at {name}")
    expect is_shown == not line.jobs_left(at).is_empty()
    if is_shown {
      expect tab.is_disabled("All done at {name}") == not line.can_tick_at(at)
    }
  }

  if line.setters.is_empty() { return }
  expect tab.texts(css(".post")) == List.filled_by(stations.size, at => {
    if line.setters.find(at) is some(setter) { return "Setter {setter + 1}" }
    if line.waiting().has(at) { "Waiting" } else { "" }
  })
}

fn expect_report(tab: BrowserTab, line: Line, gap: Int) {
  held = List.filled_by(stations.size, at => (at, line.holds.count(open => open[0].station == at)))
  var ranking = List<Text>(), waits = List<Text>()
  for (at, beats) in held.sorted_by(((_, beats)) => -beats) {
    if beats > 0 { ranking += [stations[at], "{beats}"] }
  }

  for job in Job.all {
    beats = line.holds.count(open => open.has(job))
    badge = if job.is_early { " Could have been done early" } else { "" }
    if beats > 0 {
      waits.push("{job.title} ({beats.with_noun("beat", "beats")}){badge}")
    }
  }

  var kept_waiting = List<Text>()
  for at, name in stations {
    if line.waits.has(at) {
      kept_waiting += [name, "{line.waits.count(other => other == at)}"]
    }
  }

  expect tab.texts(css(".waits td")) == kept_waiting
  expect tab.texts(css("tbody strong")) == ranking
  expect tab.texts(css(".delays li")).sorted() == waits.sorted()
  expect tab.texts(css(".figure")) == [
    "{line.beats} beats",
    line.holds.size.with_noun("beat", "beats"),
    (gap + line.holds.size).with_noun("unit", "units"),
  ]
}

test "a whole changeover agrees with a plain model, across two tabs, reloads and Undo" {
  set_time_limit(480s)

  // All done makes a changeover short, so most runs go without it.
  (gap, setters, uses_all_done) = each(
    (1, 0, false),
    (2, 0, false),
    (3, 0, false),
    (5, 0, false),
    (3, 1, false),
    (4, 1, false),
    (3, 2, false),
    (1, 0, true),
    (3, 1, true),
    (3, 2, true),
  )
  var choices = random.new(gap)
  first = open_screen("Setups")
  import_csv(first, setups_csv)
  first.click("Plan")
  enter(first, "Empty slots", "{gap}")
  if setters > 0 { enter(first, "Setters", "{setters}") }
  for button in ["Line", "Start changeover"] { first.click(button) }
  tabs = [first, open_tab("/")]

  var line = Line {
    queue: List.filled(gap, "Gap") + ["First new"],
    setters: List.filled(setters, none),
  }

  var earlier = List<Line>(), sends = 0, presses = 0

  // Setters begin with every station empty, so that two need one at once.
  while setters > 0 and line.beats < stations.size {
    earlier.push(line)
    line.beat()
    first.press("n")
  }

  while not line.is_complete() {
    tab = tabs[choices.below(2)]
    job = Job.all[choices.below(Job.all.size)]
    match choices.below(16) {
      0 => tab.reload()
      1..=2 => {
        line = earlier.pop() else continue
        tab.click("Undo")
      }
      3..=7 => {
        earlier.push(line)
        line.beat()
        tab.click(css("#next-beat"))
      }
      8..=9 if not line.waiting().is_empty() => {
        earlier.push(line)
        (setter, station) = (choices.below(setters), line.waiting()[0])
        from = line.setters[setter] else panic("a station waits while a setter is free")
        line.setters[setter] = station
        tab.click("Send a setter to {stations[station]}")
        tab.click("Setter {setter + 1}, from {stations[from]}")
        sends += 1
      }
      10..=11 if uses_all_done and line.can_tick_at(job.station) => {
        earlier.push(line)
        line.all_done(job.station)
        tab.click("All done at {stations[job.station]}")
        presses += 1
      }
      else => {
        // Most ticks stay, so that the changeover gets to its end.
        if not line.can_toggle(job) or (line.done.has(job) and choices.below(4) > 0) { continue }
        earlier.push(line)
        line.toggle(job)
        tab.click(job.label())
      }
    }

    for watching in tabs { expect_line(watching, line) }
  }

  expect (sends > 0) == (setters == 1)
  expect (presses > 0) == uses_all_done
  first.click("See the report")
  expect_report(first, line, gap)
}
