// A plan is right only if every station is set up for the model that it changes from.
import test_tabs { css }
import ./helpers { import_csv, open_screen, ready_cabinet, start }

with test_tabs

test "a station that an abandoned changeover has changed isn't passed over in silence" {
  tab = start()
  tab.click("Next beat")
  ready_cabinet(tab)
  for button in ["Abandon", "Abandon it", "Setups"] { tab.click(button) }
  tab.type("Change to", "Brook 7 kg Eco")
  tab.click("Line")
  expect tab.texts(css(".gantry small"))[0] == "No changes"
  expect tab.texts(css(".alert")) == [
    "An abandoned changeover made changes at Cabinet. This plan is right only if every station is set up for Brook 7 kg, so check that first.",
  ]
}

const setups_csv = """
  Station,Kind,Item,Seconds,A,B,C
  Drum,Setting,Torque,5,a,b,c
  Door,Setting,Force,5,a,b,c
  """

const whole_changeover: List<Text> = [
  "Next beat", "Set Torque at Drum", "Next beat", "Set Force at Door", "Next beat", "Next beat",
  "Next beat",
]

type Afterward = nothing | undo | swap | choose_third | import_again

test "there's a warning whenever the line isn't as the plan takes it to be" {
  presses = whole_changeover[..each(1, 2, 6, 7)]
  afterward = each(Afterward.nothing, :undo, :swap, :choose_third, :import_again)
  is_complete = presses == whole_changeover
  tab = open_screen("Setups")
  import_csv(tab, setups_csv)
  for button in ["Line", "Start changeover"] { tab.click(button) }
  for button in presses { tab.click(button) }
  ending: List<Text> = if is_complete { ["Close changeover"] } else { ["Abandon", "Abandon it"] }
  for button in ending + ["Setups"] { tab.click(button) }
  match afterward {
    :nothing => {}
    :undo => tab.click("Undo")
    :swap => tab.click("Swap the models")
    :choose_third => tab.type("Change from", "C")
    :import_again => import_csv(tab, setups_csv)
  }

  // These stations are now set up for B. An abandoned changeover's always have to be checked.
  changed = ["Drum", "Door"].filter(station => presses.any(press => press.ends_with(station)))
  tab.click("Line")
  is_from_b = tab.texts(css("h1"))[0].starts_with("B →")
  is_in_doubt = not changed.is_empty() and not (is_complete and is_from_b)
  for screen in ["Plan", "Line"] {
    tab.click(screen)
    warning = tab.texts(css(".alert")).join("")
    expect warning.is_empty() == not is_in_doubt
    expect warning.contains("left the line building B.") == (is_in_doubt and is_complete)
    expect warning.contains("changes at {changed.join(", ")}.") == (is_in_doubt and not is_complete)
  }
}
