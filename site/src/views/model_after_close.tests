// Which model the next changeover starts from, once one has been closed.
import test_tabs { css }
import ./helpers {
  abandon, complete_and_close, damage_stored, edit_stored, import_line, open_screen, packing,
  rename_models, start_line, unreadable,
}

with test_tabs

test "after a whole changeover, the next one starts from the model that's now running" {
  tab = open_screen("Setups")
  tab.type("Change to", "Brook 7 kg Eco")
  for button in [
    "Line",
    "Start changeover",
    "Fetch Motor at Motor",
    "Fetch Inlet valve at Plumbing",
  ] {
    tab.click(button)
  }

  for (beats, step) in [
    (4, "Swap Motor at Motor"),
    (1, "Swap Inlet valve at Plumbing"),
    (2, "Set Firmware at Controls"),
    (4, "Close changeover"),
  ] {
    for _ in 0..beats { tab.click("Next beat") }
    tab.click(step)
  }

  expect tab.texts(css("h1")) == ["Brook 7 kg Eco → Brook 7 kg"]
  tab.click("Report")
  expect tab.texts(css("hgroup p"))[0].starts_with("Brook 7 kg → Brook 7 kg Eco · Complete")
  expect tab.texts(css(".figure")) == ["11 beats", "0 beats", "2 units"]
}

test "the next changeover starts from the new model, even if another has taken its name" {
  tab = start_line("A,B,C", packing)
  rename_models(tab, [("B", "B 2027")])
  if each(false, true) { rename_models(tab, [("C", "B")]) }
  complete_and_close(tab)
  expect tab.texts(css("h1")) == ["B 2027 → A"]
}

test "the next changeover starts from the new model, even if it's been imported in another column" {
  tab = start_line("A,B,C", packing)
  if each(false, true) { import_line(tab, "X,Y", packing) }
  import_line(tab, "A,C,B", packing)
  complete_and_close(tab)
  expect tab.texts(css("h1")) == ["B → C"]
}

test "if the new model has gone from the setups, no other is mistaken for it" {
  tab = start_line("A,B,C", packing)
  tab.click("Setups")
  if each(false, true) { tab.click("Undo") }
  import_line(tab, "X,Y,Z", packing)
  complete_and_close(tab)
  expect tab.texts(css("h1")) == ["X → Y"]
  expect tab.is_visible("The line now builds B, which is no longer in the setups.")
}

test "an abandoned changeover leaves the models as they were" {
  tab = start_line("A,B,C", packing)
  abandon(tab, after: ["Next beat"])
  expect tab.texts(css("h1")) == ["A → B"] and tab.is_visible("Start changeover")
}

test "a changeover that was saved without its model's id still finds that by name" {
  tab = start_line("A,B,C", packing)
  edit_stored(tab, "logbook", "incoming_id", "unknown")
  tab.reload()
  complete_and_close(tab)
  expect tab.texts(css("h1")) == ["B → A"]
}

test "closing a changeover doesn't put the sample in place of setups that can't be read" {
  tab = start_line("A,Cascade 9 kg", packing)
  damage_stored(tab, "draft")
  tab.reload()
  complete_and_close(tab)
  expect tab.stored(:unsent, "draft") == unreadable
}
