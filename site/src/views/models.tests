import test_tabs { css }
import ./helpers {
  abandon, complete_and_close, damage_stored, edit_stored, enter, import_line, open_screen, packing,
  planned_changes, start_line, tally, unreadable,
}

with test_tabs

test "the plan follows the models that are chosen, in either direction" {
  tab = open_screen("Setups")
  tab.type("Change to", "Brook 7 kg Eco")
  tab.click("Swap the models")
  expect planned_changes(tab) == [
    "Swap Motor Inverter 450 W → Brushed 420 W",
    "Swap Inlet valve 3-way → 2-way",
    "Set Firmware BR 3.2 Eco → BR 3.2",
  ]
}

test "arrowing through the models to change from leaves the model to change to alone" {
  tab = open_screen("Setups")
  for _ in 0..2 { tab.press_in("Change from", "down") }
  for button in ["Line", "Start changeover"] { tab.click(button) }
  expect tab.texts(css("h1")) == ["Brook 7 kg Eco → Cascade 9 kg"] and tally(tab)[2] == "0 of 29"
}

test "the model to change from can't be chosen to change to, but the two can be swapped" {
  tab = open_screen("Setups")
  tab.press_in("Change to", "up")
  tab.click("Plan")
  expect tab.texts(css("h1")) == ["Plan for Brook 7 kg → Cascade 9 kg"]
  for button in ["Setups", "Swap the models", "Plan"] { tab.click(button) }
  expect tab.texts(css("h1")) == ["Plan for Cascade 9 kg → Brook 7 kg"]
}

test "a value that's half entered doesn't end up under another model" {
  tab = open_screen("Setups")
  tab.type("Brook 7 kg", "M6")
  tab.click("Swap the models")
  expect tab.value("Cascade 9 kg") == ""
}

test "models are added, renamed and removed" {
  tab = open_screen("Setups")
  tab.click("Add or rename models")
  enter(tab, "New model", "Delta")
  enter(tab, "Name of model Brook 7 kg", "Brook")
  tab.click("Remove model Brook 7 kg Eco")
  expect tab.count(css(".model-row")) == 3 and tab.is_disabled("Remove model Brook")
  tab.click("Done")
  tab.type("Change to", "Delta")
  expect planned_changes(tab).is_empty()
  expect tab.texts(css("h1")) == ["Plan for Brook → Delta"]
  expect tab.has_text(css(".nothing"), "There's nothing to change")
}

test "after a whole changeover, the next one starts from the model that's now running" {
  tab = open_screen("Setups")
  tab.type("Change to", "Brook 7 kg Eco")
  for button in [
    "Line",
    "Start changeover",
    "Fetch Motor at Motor",
    "Fetch Inlet valve at Plumbing",
  ] {
    tab.click(button)
  }

  for (beats, step) in [
    (4, "Swap Motor at Motor"),
    (1, "Swap Inlet valve at Plumbing"),
    (2, "Set Firmware at Controls"),
    (4, "Close changeover"),
  ] {
    for _ in 0..beats { tab.click("Next beat") }
    tab.click(step)
  }

  expect tab.texts(css("h1")) == ["Brook 7 kg Eco → Brook 7 kg"]
  tab.click("Report")
  expect tab.texts(css("hgroup p"))[0].starts_with("Brook 7 kg → Brook 7 kg Eco · Complete")
  expect tab.texts(css(".figure")) == ["11 beats", "0 beats", "2 units"]
}

test "a model's long name leaves room for the items' names" {
  tab = open_screen("Setups")
  tab.click("Add or rename models")
  enter(tab, "Name of model Brook 7 kg", "Brook export edition ".repeat(5))
  tab.click("Done")
  expect tab.bounding_box("Name of Side panels").width > 120.0
}

test "the next changeover starts from the new model, even if another has taken its name" {
  tab = start_line("A,B,C", packing)
  for button in ["Setups", "Add or rename models"] { tab.click(button) }
  enter(tab, "Name of model B", "B 2027")
  if each(false, true) { enter(tab, "Name of model C", "B") }
  tab.click("Done")
  complete_and_close(tab)
  expect tab.texts(css("h1")) == ["B 2027 → A"]
}

test "the next changeover starts from the new model, even if it's been imported in another column" {
  tab = start_line("A,B,C", packing)
  if each(false, true) { import_line(tab, "X,Y", packing) }
  import_line(tab, "A,C,B", packing)
  complete_and_close(tab)
  expect tab.texts(css("h1")) == ["B → C"]
}

test "if the new model has gone from the setups, no other is mistaken for it" {
  tab = start_line("A,B,C", packing)
  tab.click("Setups")
  if each(false, true) { tab.click("Undo") }
  import_line(tab, "X,Y,Z", packing)
  complete_and_close(tab)
  expect tab.texts(css("h1")) == ["X → Y"]
  expect tab.is_visible("The line now builds B, which is no longer in the setups.")
}

test "an abandoned changeover leaves the models as they were" {
  tab = start_line("A,B,C", packing)
  abandon(tab, after: ["Next beat"])
  expect tab.texts(css("h1")) == ["A → B"] and tab.is_visible("Start changeover")
}

test "a changeover that was saved without its model's id still finds that by name" {
  tab = start_line("A,B,C", packing)
  edit_stored(tab, "logbook", "incoming_id", "unknown")
  tab.reload()
  complete_and_close(tab)
  expect tab.texts(css("h1")) == ["B → A"]
}

test "closing a changeover doesn't put the sample in place of setups that can't be read" {
  tab = start_line("A,Cascade 9 kg", packing)
  damage_stored(tab, "draft")
  tab.reload()
  complete_and_close(tab)
  expect tab.stored(:unsent, "draft") == unreadable
}
