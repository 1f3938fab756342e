// Each warning has its own way to find a changeover's models. These tests follow one renaming
// through them all.
import test_tabs { css }
import ./helpers {
  complete_and_close, planned_changes, rename_models, start, warning_items, warnings,
}

with test_tabs

const leaves_building = "The open changeover leaves the line building"

test "a new model that's renamed after Start is the same model to every warning" {
  set_time_limit(120s)
  tab = start()
  rename_models(tab, [("Cascade 9 kg", "Cascade X")])
  tab.type("Change to", "Brook 7 kg Eco")
  tab.click("Line")
  expect tab.texts(css("h1")) == ["Brook 7 kg → Cascade 9 kg"] and warnings(tab) == ""
  tab.click("Plan")
  expect warnings(tab).contains("{leaves_building} Cascade X,")

  complete_and_close(tab)
  expect planned_changes(tab).size == 17 and warnings(tab) == ""
  expect tab.texts(css("h1")) == ["Plan for Cascade X → Brook 7 kg Eco"]
  tab.click("Setups")
  tab.type("Change from", "Brook 7 kg")
  tab.click("Plan")
  expect warnings(tab)
    .starts_with("The last complete changeover left the line building Cascade 9 kg.")
}

test "a model that takes the removed new one's name stands in for it, except to Plan's warning" {
  set_time_limit(120s)
  tab = start()
  tab.click("Setups")
  tab.type("Change to", "Brook 7 kg Eco")
  for button in ["Add or rename models", "Remove model Cascade 9 kg", "Done"] { tab.click(button) }
  rename_models(tab, [("Brook 7 kg Eco", "Cascade 9 kg")])
  expect planned_changes(tab).size == 3
  expect warnings(tab).contains("{leaves_building} Cascade 9 kg,")
  tab.click("Line")
  listed = warning_items(tab)
  expect listed.size == 17 and listed[0] == "Cabinet, Base pallet nest: PN-540"

  complete_and_close(tab)
  expect planned_changes(tab).size == 3
  expect tab.texts(css("h1")) == ["Plan for Cascade 9 kg → Brook 7 kg"]
  expect warning_items(tab) == listed.map(line => "{line.cut(':').0}")
  expect not warnings(tab).contains("the line building")
}
