// A plan is right only if every station is set up for the model that it changes from.
import test_tabs { BrowserTab, css }
import ./helpers {
  abandon, complete_and_close, confirmation, enter, import_line, open_screen, ready_cabinet, start,
  start_line, tally, warning_items, warnings,
}

with test_tabs

test "a station that an abandoned changeover has changed isn't passed over in silence" {
  tab = start()
  tab.click("Next beat")
  ready_cabinet(tab)
  abandon(tab)
  tab.click("Setups")
  tab.type("Change to", "Brook 7 kg Eco")
  tab.click("Line")
  expect tab.texts(css(".gantry small"))[0] == "No changes"
  expect tab.texts(css(".alert :is(p, li)")) == [
    "An abandoned changeover made changes at Cabinet. This plan is right only if every station is set up for Brook 7 kg, so check that first.",
    "Cabinet, Base pallet nest: PN-540 → PN-600",
    "Cabinet, Side panels: 540 mm white → 600 mm graphite",
  ]
}

const two_stations: List<Text> = ["Drum,Setting,Torque,5,a,b,c", "Door,Setting,Force,5,a,b,c"]

const whole_changeover: List<Text> = [
  "Next beat", "Set Torque at Drum", "Next beat", "Set Force at Door", "Next beat", "Next beat",
  "Next beat",
]

type Afterward = nothing | undo | swap | choose_third | import_again

fn has_started(tab: BrowserTab) -> Bool { tab.is_visible("Abandon") }

test "there's a warning to confirm whenever the line isn't as the plan takes it to be" {
  presses = whole_changeover[..each(1, 2, 6, 7)]
  afterward = each(Afterward.nothing, :undo, :swap, :choose_third, :import_again)
  is_complete = presses == whole_changeover
  tab = start_line("A,B,C", two_stations)
  for button in presses { tab.click(button) }
  if is_complete { tab.click("Close changeover") } else { abandon(tab) }
  tab.click("Setups")
  match afterward {
    :nothing => {}
    :undo => tab.click("Undo")
    :swap => tab.click("Swap the models")
    :choose_third => tab.type("Change from", "C")
    :import_again => import_line(tab, "A,B,C", two_stations)
  }

  // These stations are now set up for B. An abandoned changeover's always have to be checked.
  changed = ["Drum", "Door"].filter(station => presses.any(press => press.ends_with(station)))
  tab.click("Line")
  is_from_b = tab.texts(css("h1"))[0].starts_with("B →")
  is_in_doubt = not changed.is_empty() and not (is_complete and is_from_b)
  for screen in ["Plan", "Line"] {
    tab.click(screen)
    warning = warnings(tab)
    expect warning.is_empty() == not is_in_doubt
    expect warning.contains("left the line building B.") == (is_in_doubt and is_complete)
    expect warning.contains("changes at {changed.join(", ")}.") == (is_in_doubt and not is_complete)
  }

  expect tab.is_visible(confirmation) == is_in_doubt
  tab.click("Start changeover")
  expect has_started(tab) == not is_in_doubt
  if is_in_doubt {
    for button in [confirmation, "Start changeover"] { tab.click(button) }
    expect has_started(tab)
  }
}

// The side panels are fetched too, but not swapped.
fn abandon_with_nest_swapped() -> BrowserTab {
  tab = start()
  abandon(tab, after: [
    "Fetch Base pallet nest at Cabinet",
    "Fetch Side panels at Cabinet",
    "Next beat",
    "Swap Base pallet nest at Cabinet",
  ])
  tab
}

test "the warning lists what was changed, and not what was only fetched" {
  tab = abandon_with_nest_swapped()
  tab.click("Setups")
  tab.type("Change to", "Brook 7 kg Eco")
  for screen in ["Plan", "Line"] {
    tab.click(screen)
    expect warning_items(tab) == ["Cabinet, Base pallet nest: PN-540 → PN-600"]
  }
}

test "changes are listed as their plans had them, oldest changeover first, in the line's order" {
  tab = start_line("A,B", ["Drum,Setting,Torque,5,,b", "Door,Setting,Force,5,a,"])
  abandon(tab, after: ["Next beat", "Next beat", "Turn off Force at Door", "Set Torque at Drum"])
  tab.click("Setups")
  enter(tab, "Torque for B", "c")
  enter(tab, "Station name", "Tub")
  tab.click("Line")

  // The second of these changeovers has its tick taken back.
  for ticks in [1, 2, 1] {
    for button in ["Every station is set up for A", "Start changeover"] { tab.click(button) }
    abandon(tab, after: ["Next beat"] + List.filled(ticks, "Set Torque at Tub"))
  }

  expect warning_items(tab) == [
    "Drum, Torque: Not used → b",
    "Door, Force: a → Not used",
    "Tub, Torque: Not used → c",
    "Tub, Torque: Not used → c",
  ]
}

const brook_box = "Every station is set up for Brook 7 kg"

test "a rehearsal needs no tick, and each Start needs its own" {
  tab = abandon_with_nest_swapped()
  tab.click("Setups")
  tab.type("Change to", "Brook 7 kg Eco")
  for button in ["Line", "Watch a rehearsal", "End rehearsal", "Start changeover"] {
    tab.click(button)
  }

  expect not has_started(tab)
  for button in [brook_box, brook_box, "Start changeover"] { tab.click(button) }
  expect not has_started(tab)
  for button in [brook_box, "Start changeover"] { tab.click(button) }
  expect tally(tab)[2] == "0 of 5" and tab.count(css(".alert")) == 0
  abandon(tab)
  expect tab.count(css(".alert li")) == 1 and not tab.is_checked(brook_box)
}

test "after a complete changeover, only another model needs the tick, which is for that one alone" {
  set_time_limit(120s)
  tab = start()
  complete_and_close(tab)
  expect tab.count(css(".alert")) == 0 and not tab.is_visible(confirmation)
  other = open_screen("Setups")
  other.click("Swap the models")
  for button in ["Start changeover", brook_box] { tab.click(button) }
  other.type("Change from", "Brook 7 kg Eco")
  expect not tab.is_checked("Every station is set up for Brook 7 kg Eco")
  other.type("Change from", "Brook 7 kg")
  tab.click("Start changeover")
  expect not tab.is_checked(brook_box) and not has_started(tab)
}

test "the tick outlasts another tab's change of the new model, but not its Start" {
  tab = abandon_with_nest_swapped()
  tab.click(brook_box)
  other = open_screen("Setups")
  other.type("Change to", "Brook 7 kg Eco")
  expect tab.is_checked(brook_box)
  abandon(other, after: ["Line", brook_box, "Start changeover"])
  expect not tab.is_checked(brook_box)
}

test "a tick doesn't count if the tab has missed another model or another changeover" {
  missed = each("draft", "logbook")
  tab = abandon_with_nest_swapped()
  shown = tab.stored(:unsent, missed)
  if missed == "draft" {
    open_screen("Setups").type("Change from", "Brook 7 kg Eco")
  } else {
    abandon(tab, after: [brook_box, "Start changeover", "Next beat"])
  }

  unseen = tab.stored(:unsent, missed)
  tab.store(:unsent, missed, shown)
  tab.click(brook_box)
  tab.store(:unsent, missed, unseen, is_heard: false)
  for _ in 0..2 { tab.click("Start changeover") }
  expect not has_started(tab) and not tab.is_checked(confirmation)
  expect tab.has_text(css(".toast"), "Another tab")
}
