// No claim covers the handlers or what's drawn. So this works two tabs at random, and compares the
// page with a plain model, whose belt is a list of units. The model uses none of the page's code.
import random
import test_tabs { BrowserTab, css, open_tab }
import ./helpers { enter, import_csv, open_screen, tally }

with test_tabs

const setups_csv = """
  Station,Kind,Item,Seconds,A,B
  Drum,Fixture,Cradle,120,C1,C2
  Drum,Part,Springs,30,S1,S1
  Drum,Setting,Torque,30,12,14
  Wiring,Part,Harness,40,H1,H1
  Door,Fixture,Jig,50,J1,
  Door,Part,Trim,20,,Chrome
  """

const stations: List<Text> = ["Drum", "Wiring", "Door"]

table Job      | station: Int | title: Str     | is_early: Bool {
  fetch_cradle | 0            | "Fetch Cradle" | true
  swap_cradle  | 0            | "Swap Cradle"  | false
  set_torque   | 0            | "Set Torque"   | false
  fetch_trim   | 2            | "Fetch Trim"   | true
  remove_jig   | 2            | "Remove Jig"   | false
  stock_trim   | 2            | "Stock Trim"   | false
}

const fetch_then_fit: List<(Job, Job)> = [(:fetch_cradle, :swap_cradle), (:fetch_trim, :stock_trim)]

fn Job.label(self) -> Text { "{@title} at {stations[@station]}" }

// `belt` has what's in each station and then what has just left the line. `queue` is yet to enter.
// `holds` has the jobs that each held beat waited for.
data Line {
  queue: List<Text>,
  belt: List<Text> = ["Last old", "Old", "Old", "Old"],
  done: Set<Job> = Set(),
  beats: Int = 0,
  holds: List<List<Job>> = [],
}

fn Line.is_complete(self) -> Bool { @belt.last() == "First new" }

fn Line.can_toggle(self, job: Job) -> Bool {
  for (fetch, fit) in fetch_then_fit {
    if (job == fetch and @done.has(fit)) or (job == fit and not @done.has(fetch)) { return false }
  }

  unit = @belt[job.station]
  unit == "Gap" or (job.is_early and unit is "Old" | "Last old")
}

fn Line.toggle(edit self, job: Job) {
  if not @done.add(job) { _ = @done.swap_remove(job) }
}

fn Line.beat(edit self) {
  @beats += 1
  moved: List<Text> = [@queue[0]] + @belt[..stations.size]
  open = Job.all.filter(job => moved[job.station] == "First new" and not @done.has(job))
  if not open.is_empty() { return @holds.push(open) }
  @belt = moved
  @queue = @queue[1..] + ["New"]
}

fn expect_line(tab: BrowserTab, line: Line) {
  expect tab.texts(css(".unit"))[1..6] == [line.queue[0]] + line.belt
  expect tally(tab) == ["{line.beats}", "{line.holds.size}", "{line.done.size} of 6"]
  expect tab.is_visible("Changeover complete") == line.is_complete()
  for job in Job.all {
    is_shown = tab.is_visible(job.label())
    expect (is_shown and not tab.is_disabled(job.label())) == line.can_toggle(job)
    if is_shown { expect tab.is_checked(job.label()) == line.done.has(job) }
  }
}

fn expect_report(tab: BrowserTab, line: Line, gap: Int) {
  held = List.filled_by(stations.size, at => (at, line.holds.count(open => open[0].station == at)))
  var ranking = List<Text>(), waits = List<Text>()
  for (at, beats) in held.sorted_by(((_, beats)) => -beats) {
    if beats > 0 { ranking += [stations[at], "{beats}"] }
  }

  for job in Job.all {
    beats = line.holds.count(open => open.has(job))
    badge = if job.is_early { " Could have been done early" } else { "" }
    if beats > 0 {
      waits.push("{job.title} ({beats.with_noun("beat", "beats")}){badge}")
    }
  }

  expect tab.texts(css("tbody strong")) == ranking
  expect tab.texts(css(".delays li")).sorted() == waits.sorted()
  expect tab.texts(css(".figure")) == [
    "{line.beats} beats",
    line.holds.size.with_noun("beat", "beats"),
    (gap + line.holds.size).with_noun("unit", "units"),
  ]
}

test "a whole changeover agrees with a plain model, across two tabs, reloads and Undo" {
  set_time_limit(120s)
  gap = each(1, 2, 3, 5)
  var choices = random.new(gap)
  first = open_screen("Setups")
  import_csv(first, setups_csv)
  first.click("Plan")
  enter(first, "Empty slots", "{gap}")
  for button in ["Line", "Start changeover"] { first.click(button) }
  tabs = [first, open_tab("/")]

  var line = Line { queue: List.filled(gap, "Gap") + ["First new"] }
  var earlier = List<Line>()
  while not line.is_complete() {
    tab = tabs[choices.below(2)]
    job = Job.all[choices.below(Job.all.size)]
    match choices.below(16) {
      0 => tab.reload()
      1..=2 => {
        line = earlier.pop() else continue
        tab.click("Undo")
      }
      3..=7 => {
        earlier.push(line)
        line.beat()
        tab.click(css("#next-beat"))
      }
      else => {
        // Most ticks stay, so that the changeover gets to its end.
        if not line.can_toggle(job) or (line.done.has(job) and choices.below(4) > 0) { continue }
        earlier.push(line)
        line.toggle(job)
        tab.click(job.label())
      }
    }

    for watching in tabs { expect_line(watching, line) }
  }

  first.click("See the report")
  expect_report(first, line, gap)
}
