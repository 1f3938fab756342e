import test_tabs { css }
import ./helpers { enter, open_screen, planned_changes }

with test_tabs

test "the plan follows the models that are chosen, in either direction" {
  tab = open_screen("Setups")
  tab.type("Change to", "Brook 7 kg Eco")
  tab.click("Swap the models")
  expect planned_changes(tab) == [
    "Swap Motor Inverter 450 W → Brushed 420 W",
    "Swap Inlet valve 3-way → 2-way",
    "Set Firmware BR 3.2 Eco → BR 3.2",
  ]
}

test "a value that's half entered doesn't end up under another model" {
  tab = open_screen("Setups")
  tab.type("Brook 7 kg", "M6")
  tab.click("Swap the models")
  expect tab.value("Cascade 9 kg") == ""
}

test "models are added, renamed and removed" {
  tab = open_screen("Setups")
  tab.click("Add or rename models")
  enter(tab, "New model", "Delta")
  enter(tab, "Name of model Brook 7 kg", "Brook")
  tab.click("Remove model Brook 7 kg Eco")
  expect tab.count(css(".model-row")) == 3 and tab.is_disabled("Remove model Brook")
  tab.click("Done")
  tab.type("Change to", "Delta")
  expect planned_changes(tab).is_empty()
  expect tab.texts(css("h1")) == ["Plan for Brook → Delta"]
  expect tab.has_text(css(".nothing"), "There's nothing to change")
}

test "after a whole changeover, the next one starts from the model that's now running" {
  tab = open_screen("Setups")
  tab.type("Change to", "Brook 7 kg Eco")
  for button in [
    "Line",
    "Start changeover",
    "Fetch Motor at Motor",
    "Fetch Inlet valve at Plumbing",
  ] {
    tab.click(button)
  }

  for (beats, step) in [
    (4, "Swap Motor at Motor"),
    (1, "Swap Inlet valve at Plumbing"),
    (2, "Set Firmware at Controls"),
    (4, "Close changeover"),
  ] {
    for _ in 0..beats { tab.click("Next beat") }
    tab.click(step)
  }

  expect tab.texts(css("h1")) == ["Brook 7 kg Eco → Brook 7 kg"]
  tab.click("Report")
  expect tab.has_text(css("hgroup p"), "Brook 7 kg → Brook 7 kg Eco · Complete")
  expect tab.texts(css(".figure")) == ["11 beats", "0 beats", "2 units"]
}

test "a model's long name leaves room for the items' names" {
  tab = open_screen("Setups")
  tab.click("Add or rename models")
  enter(tab, "Name of model Brook 7 kg", "Brook export edition ".repeat(5))
  tab.click("Done")
  expect tab.bounding_box("Name of Side panels").width > 120.0
}
