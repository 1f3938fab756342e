// Choosing, adding, renaming and removing models on Setups.
import test_tabs { css }
import ./helpers { enter, open_screen, planned_changes, tally }

with test_tabs

test "the plan follows the models that are chosen, in either direction" {
  tab = open_screen("Setups")
  tab.type("Change to", "Brook 7 kg Eco")
  tab.click("Swap the models")
  expect planned_changes(tab) == [
    "Swap Motor Inverter 450 W → Brushed 420 W",
    "Swap Inlet valve 3-way → 2-way",
    "Set Firmware BR 3.2 Eco → BR 3.2",
  ]
}

test "arrowing through the models to change from leaves the model to change to alone" {
  tab = open_screen("Setups")
  for _ in 0..2 { tab.press_in("Change from", "down") }
  for button in ["Line", "Start changeover"] { tab.click(button) }
  expect tab.texts(css("h1")) == ["Brook 7 kg Eco → Cascade 9 kg"] and tally(tab)[2] == "0 of 29"
}

test "the model to change from can't be chosen to change to, but the two can be swapped" {
  tab = open_screen("Setups")
  tab.press_in("Change to", "up")
  tab.click("Plan")
  expect tab.texts(css("h1")) == ["Plan for Brook 7 kg → Cascade 9 kg"]
  for button in ["Setups", "Swap the models", "Plan"] { tab.click(button) }
  expect tab.texts(css("h1")) == ["Plan for Cascade 9 kg → Brook 7 kg"]
}

test "a value that's half entered doesn't end up under another model" {
  tab = open_screen("Setups")
  tab.type("Brook 7 kg", "M6")
  tab.click("Swap the models")
  expect tab.value("Cascade 9 kg") == ""
}

test "models are added, renamed and removed" {
  tab = open_screen("Setups")
  tab.click("Add or rename models")
  enter(tab, "New model", "Delta")
  enter(tab, "Name of model Brook 7 kg", "Brook")
  tab.click("Remove model Brook 7 kg Eco")
  expect tab.count(css(".model-row")) == 3 and tab.is_disabled("Remove model Brook")
  tab.click("Done")
  tab.type("Change to", "Delta")
  expect planned_changes(tab).is_empty()
  expect tab.texts(css("h1")) == ["Plan for Brook → Delta"]
  expect tab.has_text(css(".nothing"), "There's nothing to change")
}

test "a model's long name leaves room for the items' names" {
  tab = open_screen("Setups")
  tab.click("Add or rename models")
  enter(tab, "Name of model Brook 7 kg", "Brook export edition ".repeat(5))
  tab.click("Done")
  expect tab.bounding_box("Name of Side panels").width > 120.0
}
