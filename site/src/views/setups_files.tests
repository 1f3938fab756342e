import test_tabs { css }
import ./helpers { import_csv, open_screen, planned_changes }

with test_tabs

test "an exported line comes back whole" {
  tab = open_screen("Setups")
  before = planned_changes(tab)
  for button in ["Setups", "Export CSV", "More", "Start an empty line"] { tab.click(button) }
  expect tab.is_visible("Add the line's first station to begin.")
  import_csv(tab, tab.downloads()[0].body)
  expect planned_changes(tab) == before
}

test "a file with a mistake changes nothing" {
  tab = open_screen("Setups")
  import_csv(tab, "Station,Kind,Item,Seconds,A,B\nDrum,Part,Bolt,5,M6,M8\nDrum,Tool,Jig,5,1,2")
  expect tab.has_text(css(".toast"), "Row 3 needs a kind")
  expect tab.count(css(".station")) == 8
}

test "an empty line can't be started, and Undo brings the old one back" {
  tab = open_screen("Setups")
  for button in ["More", "Start an empty line", "Line"] { tab.click(button) }
  expect tab.has_text(css(".nothing"), "no stations") and not tab.is_visible("Start changeover")
  for button in ["Setups", "Undo", "Line"] { tab.click(button) }
  expect tab.is_visible("Start changeover")
}
