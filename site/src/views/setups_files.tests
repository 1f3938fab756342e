import test_tabs { css }
import ./helpers { import_csv, open_screen, planned_changes }

with test_tabs

test "an exported line comes back whole" {
  tab = open_screen("Setups")
  before = planned_changes(tab)
  for button in ["Setups", "Export CSV", "More", "Start an empty line"] { tab.click(button) }
  expect tab.is_visible("Add the line's first station to begin.")
  import_csv(tab, tab.downloads()[0].body)
  expect planned_changes(tab) == before
}

test "a file with a mistake changes nothing" {
  tab = open_screen("Setups")
  import_csv(tab, "Station,Kind,Item,Seconds,A,B\nDrum,Part,Bolt,5,M6,M8\nDrum,Tool,Jig,5,1,2")
  expect tab.has_text(css(".toast"), "Row 3 needs a kind")
  expect tab.count(css(".station")) == 8
}

fn tests_around(middle_row: Str) -> Text {
  "Station,Kind,Item,Seconds,A,B\nTest,Fixture,Probe,30,P1,P2\n{middle_row}\ntest,Fixture,Weight,30,W1,W2"
}

test "a file in which a station comes back after another is refused" {
  tab = open_screen("Setups")
  import_csv(tab, tests_around("Drum,Fixture,Cradle,30,C1,C2"))
  expect tab.count(css(".station")) == 8
  expect tab.has_text(css(".toast"), "Row 4 goes back to Test after another station.")
}

test "a blank row doesn't separate a station's rows" {
  tab = open_screen("Setups")
  import_csv(tab, tests_around(""))
  expect tab.texts(css(".station-name")) == ["Test"]
  expect planned_changes(tab) == ["Swap Probe P1 → P2", "Swap Weight W1 → W2"]
}

test "an empty line can't be started, and Undo brings the old one back" {
  tab = open_screen("Setups")
  for button in ["More", "Start an empty line", "Line"] { tab.click(button) }
  expect tab.has_text(css(".nothing"), "no stations") and not tab.is_visible("Start changeover")
  for button in ["Setups", "Undo", "Line"] { tab.click(button) }
  expect tab.is_visible("Start changeover")
}
