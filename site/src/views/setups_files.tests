import test_tabs { BrowserTab, css }
import ./helpers { choose_csv, import_csv, open_screen, planned_changes }

with test_tabs

const question = css("dialog")

test "an exported line comes back whole" {
  tab = open_screen("Setups")
  before = planned_changes(tab)
  for button in ["Setups", "Export CSV", "More", "Start an empty line", "Replace them"] {
    tab.click(button)
  }

  expect tab.is_visible("Add the line's first station to begin.")
  import_csv(tab, tab.downloads()[0].body)
  expect planned_changes(tab) == before
}

test "a file with a mistake changes nothing" {
  tab = open_screen("Setups")
  choose_csv(tab, "Station,Kind,Item,Seconds,A,B\nDrum,Part,Bolt,5,M6,M8\nDrum,Tool,Jig,5,1,2")
  expect tab.has_text(css(".toast"), "Row 3 needs a kind")
  expect tab.count(css(".station")) == 8 and not tab.is_visible(question)
}

fn tests_around(middle_row: Str) -> Text {
  "Station,Kind,Item,Seconds,A,B\nTest,Fixture,Probe,30,P1,P2\n{middle_row}\ntest,Fixture,Weight,30,W1,W2"
}

test "a file in which a station comes back after another is refused" {
  tab = open_screen("Setups")
  choose_csv(tab, tests_around("Drum,Fixture,Cradle,30,C1,C2"))
  expect tab.count(css(".station")) == 8 and not tab.is_visible(question)
  expect tab.has_text(css(".toast"), "Row 4 goes back to Test after another station.")
}

test "a blank row doesn't separate a station's rows" {
  tab = open_screen("Setups")
  import_csv(tab, tests_around(""))
  expect tab.texts(css(".station-name")) == ["Test"]
  expect planned_changes(tab) == ["Swap Probe P1 → P2", "Swap Weight W1 → W2"]
}

test "an empty line can't be started, and Undo brings the old one back" {
  tab = open_screen("Setups")
  for button in ["More", "Start an empty line", "Replace them", "Line"] { tab.click(button) }
  expect tab.has_text(css(".nothing"), "no stations") and not tab.is_visible("Start changeover")
  for button in ["Setups", "Undo", "Line"] { tab.click(button) }
  expect tab.is_visible("Start changeover")
}

table Replacement | stations: Int {
  file            | 1
  empty_line      | 0
  sample_line     | 8
}

fn ask_for(tab: BrowserTab, replacement: Replacement) {
  if replacement == :file { return choose_csv(tab, tests_around("")) }
  tab.click("More")
  tab.click(if replacement == :empty_line { "Start an empty line" } else { "Load the sample line" })
}

test "starting an empty line asks first, and can be undone" {
  tab = open_screen("Setups")
  ask_for(tab, :empty_line)
  expect tab.has_text(question, "8 stations will be replaced")
  tab.click("Cancel")
  expect tab.count(css(".station")) == 8 and tab.is_disabled("Undo")
  ask_for(tab, :empty_line)
  tab.click("Replace them")
  expect tab.count(css(".station")) == 0
  tab.click("Undo")
  expect tab.count(css(".station")) == 8
}

test "each way of replacing the setups counts the stations that go, and waits for a yes" {
  replacement = Replacement.all[each(0..Replacement.all.size)]
  tab = open_screen("Setups")
  tab.click("Remove station")
  before = tab.stored(:unsent, "draft")
  for is_by_key in [false, true] {
    ask_for(tab, replacement)
    expect tab.has_text(question, "7 stations will be replaced")
    tab.press("ctrl+z")
    if is_by_key { tab.press("escape") } else { tab.click("Cancel") }
    expect tab.stored(:unsent, "draft") == before
  }

  ask_for(tab, replacement)
  tab.click("Replace them")
  expect tab.count(css(".station")) == replacement.stations
  tab.click("Undo")
  expect tab.count(css(".station")) == 7
}

test "it asks again if another tab has changed the number of stations meanwhile" {
  tab = open_screen("Setups")
  tab.click("Remove station")
  seven_stations = tab.stored(:unsent, "draft")
  import_csv(tab, tests_around(""))
  ask_for(tab, :empty_line)
  expect tab.has_text(question, "1 station will be replaced")
  tab.store(:unsent, "draft", seven_stations, is_heard: each(true, false))
  tab.click("Replace them")
  expect tab.has_text(question, "7 stations will be replaced")
  tab.click("Cancel")
  expect tab.stored(:unsent, "draft") == seven_stations
}
