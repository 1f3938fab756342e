// How steps, times and the state of the line are put into words.
import ./changeover { Changeover, Lock }
import ./plan { Change, Phase }
import ./setters { Roster }
import ./setups { Kind }

// `values` has the old one and then the new, or just the one that the step is about.
pub data Instruction { title: Text, values: List<Text> }

pub data Prompt { title: Text, detail: Text }

table verb(kind: Kind, had_one: Bool, needs_one: Bool) -> Str {
  :fixture or :part | true  | true  => "Swap"
  :fixture          | false | true  => "Mount"
  :fixture          | _     | false => "Remove"
  :part             | false | true  => "Stock"
  :part             | _     | false => "Clear out"
  :setting          | _     | true  => "Set"
  :setting          | _     | false => "Turn off"
}

pub fn instruction(change: Change, phase: Phase) -> Instruction {
  if phase == :fetch {
    return Instruction { title: "Fetch {change.name}", values: [change.to] }
  }

  values = [change.from, change.to].filter(value => not value.is_empty())
  action = verb(change.kind, not change.from.is_empty(), not change.to.is_empty())
  Instruction { title: "{action} {change.name}", values }
}

// Tells the supervisor what the next beat will do.
pub fn prompt(run: Changeover) -> Prompt {
  first_new = "The first {run.plan.incoming}"
  if run.is_finished() {
    return Prompt { title: "Changeover complete", detail: "{first_new} is off the line." }
  }

  if run.next_hold() is some(hold) {
    state = if run.roster.waiting.has(hold.station) {
      "is waiting for a setter"
    } else {
      "has {hold.open.size.with_noun("step", "steps")} left"
    }

    return Prompt {
      title: "{run.plan.stations[hold.station].name} {state}",
      detail: "{first_new} can't enter yet, so a beat now holds the line.",
    }
  }

  entry = run.belt.next_entry()
  detail = if entry < 0 {
    "The next beat feeds in an empty slot behind the last {run.plan.outgoing}."
  } else if run.plan.stations.get(entry) is some(station) {
    "{first_new} enters {station.name} on the next beat."
  } else {
    "{first_new} rolls off the line on the next beat."
  }

  Prompt { title: "Clear to move", detail }
}

// Says why All done leaves a station's changes alone.
pub fn all_done_tip(lock: Lock, has_fetching: Bool) -> Text {
  if has_fetching { "Ticks only the fetching. {lock.reason}" } else { lock.reason }
}

pub fn value(text: Str) -> Text {
  if text.is_empty() { "Not used" } else { text }
}

pub fn duration(seconds: Int) -> Text {
  parts = [(seconds / 3600, "h"), (seconds / 60 % 60, "min"), (seconds % 60, "s")]
  shown = parts.filter(((count, _)) => count > 0).map(((count, unit)) => "{count} {unit}")
  if shown.is_empty() { "0 s" } else { shown.join(" ") }
}

pub fn beats(count: Int) -> Text { count.with_noun("beat", "beats") }

pub fn setter(index: Size) -> Text { "Setter {index + 1}" }

pub fn free_setters(roster: Roster) -> Text {
  var numbers = List<Text>()
  for index, place in roster.places {
    if place is none { numbers.push("{index + 1}") }
  }

  last = numbers.pop() else return "No setter is free"
  if numbers.is_empty() { return "Setter {last} is free" }
  "Setters {numbers.join(", ")} and {last} are free"
}

expect [0, 45, 60, 150, 3605].map(duration) == ["0 s", "45 s", "1 min", "2 min 30 s", "1 h 5 s"]
