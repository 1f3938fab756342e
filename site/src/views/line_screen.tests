import test_tabs { css, open_tab, wait }
import ./helpers { abandon, ready_cabinet, start, tally }

with test_tabs

test "a fixture is fetched early, and changed only once its station is empty" {
  tab = start()
  expect not tab.is_visible("Swap Base pallet nest at Cabinet")
  expect tab.texts(css(".ahead .badge"))[..2] == ["Empty in 1 move", "Empty in 2 moves"]
  tab.click("Fetch Base pallet nest at Cabinet")
  tab.click("Next beat")
  expect tab.texts(css(".in-gap .badge")) == ["New unit in 2 moves"]
  expect tab.is_disabled("Swap Side panels at Cabinet")
  tab.click("Swap Base pallet nest at Cabinet")
  expect tab.is_disabled("Fetch Base pallet nest at Cabinet")
  expect tally(tab) == ["1", "0", "2 of 27"]
}

test "the first new unit waits outside a station until it's ready" {
  tab = start()
  for _ in 0..2 { tab.click("Next beat") }
  tab.click("Hold a beat")
  expect tab.texts(css(".prompt strong")) == ["Cabinet has 4 steps left"]
  expect tab.texts(css(".unit"))[1..6] == ["First new", "Gap", "Gap", "Last old", "Old"]
  expect tab.texts(css(".gantry.blocking strong")) == ["Cabinet"]
  ready_cabinet(tab)
  expect tab.texts(css(".gantry small"))[..3] == ["Ready", "2 steps left", "3 changes"]
  tab.click("Next beat")
  expect tab.texts(css(".unit"))[1..6] == ["New", "First new", "Gap", "Gap", "Last old"]
  expect tab.texts(css(".in-gap h3")) == ["Suspension", "Drum"]
  expect tally(tab) == ["4", "1", "4 of 27"]
}

test "taking back a tick closes the station again, and Undo takes back a beat" {
  tab = start()
  expect tab.is_disabled("Undo")
  for _ in 0..2 { tab.click("Next beat") }
  ready_cabinet(tab)
  tab.click("Swap Side panels at Cabinet")
  tab.click("Hold a beat")
  expect tally(tab) == ["3", "1", "3 of 27"]
  for _ in 0..2 { tab.click("Undo") }
  expect tally(tab) == ["2", "0", "4 of 27"]
}

test "two tabs work on one changeover, which outlasts a reload" {
  first = start()
  second = open_tab("/")
  first.click("Next beat")
  second.click("Fetch Side panels at Cabinet")
  first.click("Swap Side panels at Cabinet")
  second.click("Next beat")
  first.reload()
  expect tally(first) == ["2", "0", "2 of 27"] and tally(second) == tally(first)
}

test "abandoning asks first" {
  tab = start()
  tab.click("Next beat")
  tab.click("Abandon")
  tab.click("Cancel")
  expect tally(tab)[0] == "1"
  tab.click("Abandon")
  tab.click("Abandon it")
  expect tab.texts(css(".briefing h2"))[..2]
    == ["11 things to fetch early", "16 changes in the gap"]
}

test "a double click on Start doesn't move the line" {
  tab = open_tab("/")
  tab.double_click("Start changeover")
  expect tally(tab)[0] == "0"
}

test "a rehearsal plays out as the plan forecast, and leaves no report behind" {
  tab = open_tab("/")
  tab.click("Watch a rehearsal")
  wait(1m)
  expect tally(tab) == ["17", "6", "27 of 27"]
  tab.click("See the report")
  expect tab.texts(css("tbody strong")) == ["Drum", "3", "Door", "2", "Final test", "1"]
  expect tab.texts(css(".expected")) == ["3", "2", "1"]
  for button in ["Line", "End rehearsal", "Report"] { tab.click(button) }
  expect tab.has_text(css(".nothing"), "Start a changeover")
}

test "calling a beat by hand takes over a rehearsal, until it's played again" {
  tab = open_tab("/")
  tab.click("Watch a rehearsal")
  tab.click("Next beat")
  wait(1m)
  expect tally(tab) == ["1", "0", "0 of 27"]
  tab.click("Play")
  wait(1m)
  expect tab.is_visible("Changeover complete")
}

test "a late answer doesn't abandon a changeover that another tab has started since" {
  first = start()
  first.click("Abandon")
  wait(1m)
  second = open_tab("/")
  abandon(second)
  for button in ["Start changeover", "Next beat"] { second.click(button) }
  first.click("Abandon it")
  expect tally(second)[0] == "1"
}

test "the prompt says what the next beat does, and only the new model's washers are drawn as new" {
  tab = start()
  expect tab.is_visible("The next beat feeds in an empty slot behind the last Brook 7 kg.")
  for _ in 0..2 { tab.click("Next beat") }
  ready_cabinet(tab)
  expect tab.is_visible("The first Cascade 9 kg enters Cabinet on the next beat.")
  expect tab.count(css(".first-new .washer.new")) == 1 and tab.count(css(".washer.new")) == 2
}

test "nothing that's done in a rehearsal reaches another tab's real changeover" {
  practice = open_tab("/")
  practice.click("Watch a rehearsal")
  real = start()
  real.click("Next beat")
  saved = real.stored(:unsent, "logbook")
  expect saved is not none
  for button in ["Next beat", "Next beat", "Undo", "Fetch Tub cradle at Drum"] {
    practice.click(button)
    expect real.stored(:unsent, "logbook") == saved
  }

  expect tally(practice) == ["1", "0", "1 of 27"]
  practice.click("Play")
  wait(1m)
  practice.click("End rehearsal")
  expect real.stored(:unsent, "logbook") == saved and tally(practice) == ["1", "0", "0 of 27"]
}

test "the keys leave the line alone while a question is up" {
  tab = start()
  for button in ["Next beat", "Abandon"] { tab.click(button) }
  tab.press(each("n", "ctrl+z"))
  tab.click("Cancel")
  expect tally(tab)[0] == "1"
}

test "a beat that can't be saved is reported, and is saved with the next" {
  tab = start()
  tab.set_storage_full(true)
  tab.click("Next beat")
  expect tab.is_visible("Your changes couldn't be saved on this device.")
  tab.set_storage_full(false)
  tab.click("Next beat")
  tab.reload()
  expect tally(tab)[0] == "2"
}

test "an edit that couldn't be saved isn't taken for another tab's at Start" {
  tab = open_tab("/")
  tab.set_storage_full(true)
  for button in ["Setups", "Remove station", "Line", "Start changeover"] { tab.click(button) }
  expect tally(tab) == ["0", "0", "0 of 23"]
}
