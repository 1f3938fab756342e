import test_tabs { BrowserTab, css }
import ./helpers { edit_stored, enter, import_csv, open_screen, planned_changes, start }

with test_tabs

test "an item makes steps only while its values differ" {
  tab = open_screen("Setups")
  expect tab.count(css(".differs")) == 4
  enter(tab, "Base pallet nest for Cascade 9 kg", " PN-540 ")
  expect tab.count(css(".differs")) == 2
  expect tab.texts(css(".station small"))[..5]
    == ["1 differs", "1 differs", "3 differ", "2 differ", "same"]
  enter(tab, "Side panels for Cascade 9 kg", "")

  // This one is left without pressing Enter.
  tab.type("Clinch force for Cascade 9 kg", "35 kN")
  expect planned_changes(tab)[..2]
    == ["Clear out Side panels 540 mm white", "Set Clinch force 32 kN → 35 kN"]
}

fn shim_steps(tab: BrowserTab) -> List<Text> {
  tab.click("Plan")
  tab.texts(css(".words")).filter(step => step.contains("Hinge shim"))
}

test "Not used is a value if it's typed, unlike a blank" {
  tab = open_screen("Setups")
  tab.click("Edit Door")
  enter(tab, "Hinge shim for Cascade 9 kg", "Not used")
  expect shim_steps(tab) == ["Fetch Hinge shim Not used", "Swap Hinge shim HS-2 → Not used"]
  for button in ["Setups", "Undo"] { tab.click(button) }
  expect shim_steps(tab) == ["Remove Hinge shim HS-2"]
}

test "an item's name, kind and time all reach the plan" {
  tab = open_screen("Setups")
  enter(tab, "Name of Base pallet nest", "Nest")
  tab.type("Kind of Nest", "Setting")
  enter(tab, "Seconds to change Nest", "600")
  tab.click("Remove Side panels")
  expect planned_changes(tab)[0] == "Set Nest PN-540 → PN-600"
  expect tab.texts(css(".time small"))[0] == "10 min of work"
}

test "a new station and its item outlast a reload" {
  tab = open_screen("Setups")
  enter(tab, "New station", "Packing")
  expect tab.is_disabled("Add item")
  tab.type("New item", "Carton guide")
  tab.type("Cascade 9 kg", "CG-6")
  tab.click("Add item")
  expect tab.value("New item") == "" and tab.is_focused("New item")
  tab.reload()
  expect planned_changes(tab).last() == "Mount Carton guide CG-6"
}

fn add_fixture(tab: BrowserTab, name: Str, from: Str, to: Str) {
  tab.type("New item", name)
  tab.type("Brook 7 kg", from)
  tab.type("Cascade 9 kg", to)
  tab.click("Add item")
}

test "a new item makes no step for a model that was off screen" {
  tab = open_screen("Setups")
  add_fixture(tab, "Guard", "G-1", "G-1")
  add_fixture(tab, "Antenna", "", "A-1")
  expect tab.value("Antenna for Cascade 9 kg") == "A-1"
  tab.type("Change to", "Brook 7 kg Eco")
  expect planned_changes(tab) == [
    "Swap Motor Brushed 420 W → Inverter 450 W",
    "Swap Inlet valve 2-way → 3-way",
    "Set Firmware BR 3.2 → BR 3.2 Eco",
  ]
  tab.click("Setups")
  expect tab.value("Guard for Brook 7 kg Eco") == "G-1"
  expect tab.value("Antenna for Brook 7 kg Eco") == ""
}

test "the form says what the other models get, if there are any" {
  tab = open_screen("Setups")
  tab.click("Swap the models")
  expect tab.texts(css("form small"))
    == ["Models that aren't on screen get the value entered for Cascade 9 kg, even a blank."]
  for button in ["Add or rename models", "Remove model Brook 7 kg Eco", "Done"] {
    tab.click(button)
  }

  expect tab.count(css("form small")) == 0
}

test "a blank or repeated name is turned down" {
  tab = open_screen("Setups")
  enter(tab, "Station name", " ")
  expect tab.is_visible("A name can't be blank.")
  enter(tab, "Station name", "DRUM")
  expect tab.value("Station name") == "Cabinet"
  enter(tab, "New station", "door")
  expect tab.value("New station") == "door"
  enter(tab, "New item", "Side panels")
  expect tab.is_visible("The name Side panels is already in use.") and tab.is_disabled("Undo")
}

test "a half-filled item doesn't follow the planner to another station" {
  tab = open_screen("Setups")
  tab.type("New item", "Clamp")
  tab.click("Edit Drum")
  expect tab.value("New item") == "" and tab.value("Station name") == "Drum"
}

test "a station can be moved down the line" {
  tab = open_screen("Setups")
  tab.focus("Move Cabinet")
  for key in ["space", "down", "space"] { tab.press(key) }
  tab.click("Line")
  expect tab.texts(css(".gantry strong"))[..3] == ["Suspension", "Cabinet", "Drum"]
}

test "a removal can be undone and redone, but Undo never erases another tab's work" {
  tab = open_screen("Setups")
  tab.click("Remove station")
  tab.click("Undo")
  expect tab.value("Station name") == "Cabinet"
  tab.click("Redo")
  expect tab.value("Station name") == "Suspension"
  enter(open_screen("Setups"), "Station name", "Springs")
  expect tab.value("Station name") == "Springs" and tab.is_disabled("Undo")
}

test "editing the setups leaves a changeover that's under way alone" {
  tab = start()
  for button in ["Setups", "Remove station", "Line"] { tab.click(button) }
  expect tab.texts(css(".gantry strong"))[0] == "Cabinet"
}

test "extra spaces inside a name don't make it a new one" {
  tab = open_screen("Setups")
  typed = each("Final  test", "Final\u{a0}test")
  enter(tab, "New station", typed)
  expect tab.is_visible("There's already a station with that name.")
  enter(tab, "Station name", typed)
  expect tab.value("Station name") == "Cabinet" and tab.count(css(".station")) == 8
}

test "a name that an earlier version saved with a doubled space is still taken" {
  tab = open_screen("Setups")
  tab.click("Remove station")
  edit_stored(tab, "draft", "Final test", "Final  test")
  enter(tab, "Station name", "Final test")
  expect tab.value("Station name") == "Suspension"
}

test "however untidy the saved names are, just the edits that would repeat one are refused" {
  space = each("  ", "\u{a0}", " \u{200b}")
  tab = open_screen("Setups")
  import_csv(tab, """
    Station,Kind,Item,Seconds,A,X#1
    Drum,Part,Bolt,5
    Drum,Part,X#1,5
    X#1
    Twin 1
    Twin#1
    """)
  edit_stored(tab, "draft", "#", space)
  for field in ["Station name", "Name of Bolt", "Name of model A"] {
    if field == "Name of model A" { tab.click("Add or rename models") }
    before = tab.stored(:unsent, "draft")
    enter(tab, field, "x 1")
    expect tab.stored(:unsent, "draft") == before
    enter(tab, field, "X 2")
    expect tab.stored(:unsent, "draft") != before
  }
}
