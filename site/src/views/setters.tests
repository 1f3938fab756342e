// Setters on Line.
import test_tabs { BrowserTab, css, open_tab, wait }
import ./helpers {
  complete, enter, places, plan_with, planned_changes, ready_cabinet, send_first_setter, start_with,
  tally,
}

with test_tabs

fn lock_reason(tab: BrowserTab, step: Str) -> Text? {
  expect tab.is_disabled(step)
  tab.attribute(css("label:has([aria-label='{step}'])"), "data-tip")
}

test "a setter goes on to the earliest waiting station, and Undo brings them back" {
  tab = start_with(gap: 5, setters: 1, beats: 3)
  expect places(tab) == "Cabinet Setter 1 Suspension Waiting Drum Waiting"
  expect lock_reason(tab, "Swap Dampers at Suspension") == "Fetch it first."
  tab.click("Fetch Dampers at Suspension")
  expect lock_reason(tab, "Swap Dampers at Suspension") == "This station is waiting for a setter."
  ready_cabinet(tab)
  expect places(tab) == "Suspension Setter 1 Drum Waiting"
  tab.click("Undo")
  expect places(tab) == "Cabinet Setter 1 Suspension Waiting Drum Waiting"
  tab.reload()
  expect places(tab) == "Cabinet Setter 1 Suspension Waiting Drum Waiting"
  tab.click("Plan")
  enter(tab, "Setters", "3")
  expect tab.has_text(css(".alert"), "keeps the plan it started with")
  tab.click("Line")
  expect places(tab) == "Cabinet Setter 1 Suspension Waiting Drum Waiting"
}

test "the station that a setter is sent from keeps its ticks and waits, and the prompt says so" {
  tab = start_with(gap: 2, setters: 1, beats: 2)
  for verb in ["Fetch", "Swap"] { tab.click("{verb} Base pallet nest at Cabinet") }
  expect tab.texts(css(".prompt strong")) == ["Cabinet has 2 steps left"]
  send_first_setter(tab, "Cabinet", "Suspension")
  expect places(open_tab("/")) == "Cabinet Waiting Suspension Setter 1"
  expect tally(tab)[2] == "2 of 27"
  expect tab.texts(css(".prompt strong")) == ["Cabinet is waiting for a setter"]
  expect not tab.is_disabled("Swap Base pallet nest at Cabinet")
  tab.click("Hold a beat")
  for verb in ["Fetch", "Swap"] { tab.click("{verb} Dampers at Suspension") }
  expect places(tab) == "Cabinet Setter 1"
}

test "an untick takes nobody off their work, and Undo takes back just a send" {
  tab = start_with(gap: 5, setters: 1, beats: 2)
  ready_cabinet(tab)
  tab.click("Swap Side panels at Cabinet")
  expect places(tab) == "Cabinet Waiting Suspension Setter 1"
  expect lock_reason(tab, "Swap Side panels at Cabinet") == "This station is waiting for a setter."
  send_first_setter(tab, "Suspension", "Cabinet")
  expect places(tab) == "Cabinet Setter 1 Suspension Waiting"
  tab.click("Undo")
  expect places(tab) == "Cabinet Waiting Suspension Setter 1"
  expect not tab.is_checked("Swap Side panels at Cabinet")
}

test "an untick takes a free setter straight back" {
  tab = start_with(gap: 5, setters: 2, beats: 2)
  ready_cabinet(tab)
  expect tab.texts(css(".free")) == ["Setter 1 is free", "Setter 1 is free"]
  tab.click("Swap Side panels at Cabinet")
  expect places(tab) == "Cabinet Setter 1 Suspension Setter 2"
  expect tab.texts(css(".free"))[0] == "No setter is free"
}

test "every setter is free until the first beat" {
  tab = start_with(gap: 2, setters: 3)
  expect places(tab) == "" and tab.texts(css(".free"))[0] == "Setters 1, 2 and 3 are free"
}

test "a changeover with nothing to change keeps its setters, who never make a station wait" {
  tab = plan_with(setters: 2)
  for button in ["Setups", "Add or rename models"] { tab.click(button) }
  enter(tab, "New model", "Delta")
  tab.click("Done")
  tab.type("Change to", "Delta")
  expect planned_changes(tab).is_empty() and not tab.is_visible("Setters")
  for button in ["Line", "Start changeover"] { tab.click(button) }
  expect tab.texts(css(".free"))[0] == "Setters 1 and 2 are free"
  complete(tab)
  expect tally(tab) == ["11", "0", "0 of 0"]
  tab.click("See the report")
  expect tab.texts(css(".figure")) == ["11 beats", "0 beats", "2 units"]
  expect tab.is_visible("No beat left a station waiting.")
}

test "a send takes over a rehearsal, and Play still completes it" {
  tab = plan_with(gap: 5, setters: 1)
  for button in ["Line", "Watch a rehearsal"] { tab.click(button) }
  for _ in 0..3 { tab.click("Next beat") }
  tab.click("Play")
  send_first_setter(tab, "Cabinet", "Drum")
  wait(1m)
  expect places(tab) == "Cabinet Waiting Suspension Waiting Drum Setter 1"
  tab.click("Play")
  wait(1m)
  expect tab.is_visible("Changeover complete") and tab.stored(:unsent, "logbook") is none
}

test "a send isn't recorded by a tab that has missed another's save" {
  tab = start_with(gap: 5, setters: 1, beats: 3)
  unseen = tab.stored(:unsent, "logbook")
  tab.click("Undo")
  tab.store(:unsent, "logbook", unseen, is_heard: false)
  send_first_setter(tab, "Cabinet", "Suspension")
  expect places(tab) == "Cabinet Setter 1 Suspension Waiting Drum Waiting"
}

test "the keyboard can send a setter, and keeps its place" {
  tab = start_with(gap: 5, setters: 2, beats: 3)
  tab.press_in("Send a setter to Drum", "enter")
  for key in ["n", "down", "enter"] { tab.press(key) }
  expect places(tab) == "Cabinet Setter 1 Suspension Waiting Drum Setter 2"
  for control in ["All done at Drum", "Fetch Tub cradle at Drum"] {
    tab.press("tab")
    expect tab.is_focused(control)
  }
}

test "on a phone, every screen fits, and the beat's button stays put when a station has to wait" {
  set_time_limit(120s)
  tab = start_with(gap: 2, setters: 1, beats: 3)
  tab.resize(360, 1600)
  top = tab.bounding_box("Hold a beat").y
  send_first_setter(tab, "Cabinet", "Suspension")
  expect tab.bounding_box("Hold a beat").y == top
  for screen in ["Line", "Report", "Plan"] {
    tab.click(screen)
    expect not tab.overflows_horizontally(css("html, td"))
  }
}
