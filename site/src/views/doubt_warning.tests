// When Plan and Line doubt that every station is set up for the model to change from, and what
// they say. Corrections are one more reason, which corrections_at_close.tests has.
import test_tabs { css }
import ./helpers {
  abandon, abandon_with_nest_swapped, confirmation, enter, has_started, import_line, ready_cabinet,
  start, start_line, warning_items, warnings,
}

with test_tabs

test "a station that an abandoned changeover has changed isn't passed over in silence" {
  tab = start()
  tab.click("Next beat")
  ready_cabinet(tab)
  abandon(tab)
  tab.click("Setups")
  tab.type("Change to", "Brook 7 kg Eco")
  tab.click("Line")
  expect tab.texts(css(".gantry small"))[0] == "No changes"
  expect tab.texts(css(".alert :is(p, li)")) == [
    "An abandoned changeover made changes at Cabinet. This plan is right only if every station is set up for Brook 7 kg, so check that first.",
    "Cabinet, Base pallet nest: PN-540 → PN-600",
    "Cabinet, Side panels: 540 mm white → 600 mm graphite",
  ]
}

const two_stations: List<Text> = ["Drum,Setting,Torque,5,a,b,c", "Door,Setting,Force,5,a,b,c"]

const whole_changeover: List<Text> = [
  "Next beat", "Set Torque at Drum", "Next beat", "Set Force at Door", "Next beat", "Next beat",
  "Next beat",
]

type Afterward = nothing | undo | swap | choose_third | import_again

test "there's a warning to confirm whenever the line isn't as the plan takes it to be" {
  presses = whole_changeover[..each(1, 2, 6, 7)]
  afterward = each(Afterward.nothing, :undo, :swap, :choose_third, :import_again)
  is_complete = presses == whole_changeover
  tab = start_line("A,B,C", two_stations)
  for button in presses { tab.click(button) }
  if is_complete { tab.click("Close changeover") } else { abandon(tab) }
  tab.click("Setups")
  match afterward {
    :nothing => {}
    :undo => tab.click("Undo")
    :swap => tab.click("Swap the models")
    :choose_third => tab.type("Change from", "C")
    :import_again => import_line(tab, "A,B,C", two_stations)
  }

  // These stations are now set up for B. An abandoned changeover's always have to be checked.
  changed = ["Drum", "Door"].filter(station => presses.any(press => press.ends_with(station)))
  tab.click("Line")
  is_from_b = tab.texts(css("h1"))[0].starts_with("B →")
  is_in_doubt = not changed.is_empty() and not (is_complete and is_from_b)
  for screen in ["Plan", "Line"] {
    tab.click(screen)
    warning = warnings(tab)
    expect warning.is_empty() == not is_in_doubt
    expect warning.contains("left the line building B.") == (is_in_doubt and is_complete)
    expect warning.contains("changes at {changed.join(", ")}.") == (is_in_doubt and not is_complete)
  }

  expect tab.is_visible(confirmation) == is_in_doubt
  tab.click("Start changeover")
  expect has_started(tab) == not is_in_doubt
  if is_in_doubt {
    for button in [confirmation, "Start changeover"] { tab.click(button) }
    expect has_started(tab)
  }
}

test "the warning lists what was changed, and not what was only fetched" {
  tab = abandon_with_nest_swapped()
  tab.click("Setups")
  tab.type("Change to", "Brook 7 kg Eco")
  for screen in ["Plan", "Line"] {
    tab.click(screen)
    expect warning_items(tab) == ["Cabinet, Base pallet nest: PN-540 → PN-600"]
  }
}

test "changes are listed as their plans had them, oldest changeover first, in the line's order" {
  tab = start_line("A,B", ["Drum,Setting,Torque,5,,b", "Door,Setting,Force,5,a,"])
  abandon(tab, after: ["Next beat", "Next beat", "Turn off Force at Door", "Set Torque at Drum"])
  tab.click("Setups")
  enter(tab, "Torque for B", "c")
  enter(tab, "Station name", "Tub")
  tab.click("Line")

  // The second of these changeovers has its tick taken back.
  for ticks in [1, 2, 1] {
    for button in ["Every station is set up for A", "Start changeover"] { tab.click(button) }
    abandon(tab, after: ["Next beat"] + List.filled(ticks, "Set Torque at Tub"))
  }

  expect warning_items(tab) == [
    "Drum, Torque: Not used → b",
    "Door, Force: a → Not used",
    "Tub, Torque: Not used → c",
    "Tub, Torque: Not used → c",
  ]
}

test "an abandoned changeover's changes are listed while it's among the ten that are kept" {
  set_time_limit(120s)
  tab = start()
  abandon(tab, after: ["Next beat", "All done at Cabinet"])
  for _ in 0..10 {
    expect warning_items(tab) == [
      "Cabinet, Base pallet nest: PN-540 → PN-600",
      "Cabinet, Side panels: 540 mm white → 600 mm graphite",
    ]
    tab.click(confirmation)
    abandon(tab, after: ["Start changeover", "Next beat"])
  }

  expect warnings(tab) == "" and not tab.is_visible(confirmation)
  tab.click("Report")
  expect tab.count(css("option")) == 10
}
