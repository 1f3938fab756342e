import test_tabs { BrowserTab, css }
import ./helpers { enter, import_csv, open_screen, plan_with }

with test_tabs

fn routes(tab: BrowserTab) -> List<Text> { tab.texts(css(".routes :is(strong, li, .badge)")) }

fn holds(tab: BrowserTab) -> List<Text> {
  tab.texts(css("tr:has(.time .badge) :is(td:first-child strong, .time .badge)"))
}

fn fewest(tab: BrowserTab) -> List<Text> { tab.texts(css(".fewest strong")) }

test "one setter goes down the whole line, and holds it where crews wouldn't" {
  tab = plan_with(gap: 5, setters: 1)
  expect holds(tab) == ["6. Door", "Will hold 2 beats", "8. Final test", "Will hold 2 beats"]
  expect tab.is_visible("Expect the line to be held for 4 beats. A gap of 9 would keep it moving.")
  expect fewest(tab) == ["2 setters"]
  expect tab.texts(css(".bars strong")) == ["13", "9", "9", "9", "9", "9", "9", "9"]
  expect routes(tab) == [
    "Setter 1",
    "Cabinet 0 s to 1 min 40 s",
    "Suspension 1 min 40 s to 2 min 10 s",
    "Drum 2 min 10 s to 6 min 40 s",
    "Motor 6 min 40 s to 7 min 50 s",
    "Door 7 min 50 s to 11 min 20 s",
    "Controls 11 min 20 s to 12 min 50 s",
    "Final test 12 min 50 s to 15 min 20 s",
  ]
}

test "two setters share the line, and their routes are printed" {
  set_time_limit(120s)
  tab = plan_with(gap: 5, setters: 2)
  expect holds(tab).is_empty()
  tab.set_printing(true)
  expect routes(tab) == [
    "Setter 1",
    "Cabinet 0 s to 1 min 40 s",
    "Drum 2 min to 6 min 30 s",
    "Controls 6 min 30 s to 8 min",
    "Final test 8 min to 10 min 30 s",
    "Setter 2",
    "Suspension 1 min to 1 min 30 s",
    "Motor 3 min to 4 min 10 s",
    "Door 5 min to 8 min 30 s",
  ]
}

test "a setter with no work is spare" {
  shown = routes(plan_with(gap: 2, setters: 3))
  expect shown[shown.size - 2..] == ["Setter 3", "Spare"] and shown.find("Spare") == shown.size - 1
}

test "a station whose change takes no time is on a route" {
  tab = plan_with(gap: 3, setters: 2)
  tab.click("Setups")
  import_csv(tab, """
    Station,Kind,Item,Seconds,Old,New
    A,Setting,X,180,1,2
    B,Setting,X,180,1,2
    C,Setting,X,180,1,2
    D,Setting,X,0,1,2
    """)
  tab.click("Plan")
  expect routes(tab) == [
    "Setter 1", "A 0 s to 3 min", "C 3 min to 6 min", "Setter 2", "B 1 min to 4 min",
    "D 4 min to 4 min",
  ]
  expect holds(tab) == ["3. C", "Will hold 1 beat"] and fewest(tab) == ["3 setters"]
  expect tab.is_visible("Expect the line to be held for 1 beat. A gap of 4 would keep it moving.")
}

test "Plan says when 20 setters aren't enough, and follows another tab's setups" {
  tab = plan_with(gap: 30, setters: 20)
  other = open_screen("Setups")
  rows = List.filled_by(21, at => "\nS{at},Setting,X,1800,1,2")
  import_csv(other, "Station,Kind,Item,Seconds,Old,New{rows.join("")}")
  expect fewest(tab) == ["20 setters aren't enough"]
  import_csv(other, "Station,Kind,Item,Seconds,Old,New{rows[0]}")
  other.click("Plan")
  enter(other, "Setters", "2")
  expect fewest(tab) == ["1 setter"]
  expect routes(tab) == ["Setter 1", "S0 0 s to 30 min", "Setter 2", "Spare"]
}

test "Setters refuses anything but a whole number from 1 to 20, and keeps what was saved" {
  tab = open_screen("Plan")
  expect tab.value("Setters") == ""
  saved = each("", "3")
  enter(tab, "Setters", saved)
  for typed in ["0", "21", "1.5", "two"] {
    enter(tab, "Setters", typed)
    tab.reload()
    expect tab.value("Setters") == saved
  }
}

test "blanking Setters brings back a crew at every station" {
  tab = plan_with(gap: 2, setters: 1)
  enter(tab, "Setters", each("", " "))
  expect tab.texts(css(".bars strong")) == ["13", "8", "6", "5", "5", "6", "7", "8"]
  expect tab.count(css(".routes, .fewest")) == 0
}
