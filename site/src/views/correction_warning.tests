// What Line says of setups that have been corrected while a changeover is open.
import test_tabs { css, open_tab }
import ./helpers {
  damage_stored, drum, edit_stored, enter, import_line, open_screen, rename_models, start,
  start_line, tally, warning_items, warnings,
}

with test_tabs

test "Line names each correction, for as long as the setups have it" {
  (line, setups) = (start(), open_screen("Setups"))
  setups.click("Edit Drum")
  enter(setups, "Bolt torque for Cascade 9 kg", "32 Nm")
  setups.click("Edit Cabinet")
  enter(setups, "Clinch force for Cascade 9 kg", "36 kN")
  for _ in 0..2 {
    expect warning_items(line) == ["Cabinet, Clinch force: 36 kN", "Drum, Bolt torque: 32 Nm"]
    expect warnings(line).contains("Cascade 9 kg now needs") and tally(line)[2] == "0 of 27"
    line.reload()
  }

  enter(setups, "Clinch force for Cascade 9 kg", "32 kN")
  setups.click("Edit Drum")
  enter(setups, "Bolt torque for Cascade 9 kg", "30 Nm")
  expect warnings(line) == ""
  setups.click("Edit Controls")
  enter(setups, "Wi-Fi module for Cascade 9 kg", "")
  expect warning_items(line) == ["Controls, Wi-Fi module: Not used"]
}

test "a model's name, seconds, the gap and other models raise nothing, but a removed model does" {
  set_time_limit(120s)
  (line, setups) = (start(), open_screen("Plan"))
  enter(setups, "Empty slots", "4")
  for button in ["Setups", "Edit Drum", "Add or rename models"] { setups.click(button) }
  enter(setups, "Name of model Cascade 9 kg", "Cascade")
  enter(setups, "Name of model Brook 7 kg", each("Brook 7 kg", "Brook", "Cascade 9 kg"))
  setups.click("Done")
  enter(setups, "Seconds to change Tub cradle", "200")
  setups.type("Change to", "Brook 7 kg Eco")
  setups.click("Edit Controls")
  enter(setups, "Firmware for Brook 7 kg Eco", "BR 4")
  expect warnings(line) == ""
  setups.click("Swap the models")
  expect warnings(line) == ""
  for button in ["Add or rename models", "Remove model Cascade"] { setups.click(button) }
  expect warnings(line).starts_with("Cascade 9 kg is gone from the setups")
    and warning_items(line).is_empty()
}

test "models that are gone are named, and are found again if they're imported" {
  tab = start_line("A,B", drum)
  for (models, subject) in [("X,B", "A is"), ("A,X", "B is"), ("X,Y", "A and B are")] {
    import_line(tab, models, ["Drum,Setting,Torque,5,7,8"])
    expect warnings(tab).starts_with("{subject} gone from the setups")
      and warning_items(tab).is_empty()
  }

  import_line(tab, "X,B,A", ["Drum,Setting,Torque,5,7,2,1"])
  expect warnings(tab) == ""
}

test "the old model is still gone if the new one takes its name" {
  tab = start_line("A,B", drum)
  import_line(tab, "X,B", drum)
  rename_models(tab, [("B", "A")])
  tab.click("Line")
  expect warnings(tab).starts_with("A is gone from the setups")
}

test "the steps stay as planned and beats go on, with the warning up until it's closed" {
  tab = start_line("A,B", drum)
  import_line(tab, "A,B", ["Drum,Setting,Torque,5,1,3"])
  tab.click("Next beat")
  expect tab.texts(css(".words")) == ["Set Torque 1 → 2"]
  for button in ["Set Torque at Drum", "Next beat", "Next beat", "Next beat", "Close changeover"] {
    expect warning_items(tab) == ["Drum, Torque: 3"]
    tab.click(button)
  }

  expect warning_items(tab) == ["Drum, Torque"]
}

test "a changeover that was saved without the old model's id finds that by name" {
  tab = start_line("A,B", drum)
  edit_stored(tab, "logbook", "outgoing_id", "unknown")
  tab.reload()
  expect warnings(tab) == ""
  import_line(tab, "B,A", ["Drum,Setting,Torque,5,3,1"])
  expect warning_items(tab) == ["Drum, Torque: 3"]
}

test "the sample's values aren't given as corrections when the setups can't be read" {
  tab = start_line("Brook 7 kg,Cascade 9 kg", drum)
  damage_stored(tab, "draft")
  tab.reload()
  expect warnings(tab) == "The saved setups couldn't be read, so this is the sample line."
}

test "a rehearsal isn't shown the corrections to another tab's real changeover" {
  practice = open_tab("/")
  practice.click("Watch a rehearsal")
  import_line(start_line("A,B", drum), "A,B", ["Drum,Setting,Torque,5,1,3"])
  expect warnings(practice) == ""
  practice.click("End rehearsal")
  expect warning_items(practice) == ["Drum, Torque: 3"]
}
