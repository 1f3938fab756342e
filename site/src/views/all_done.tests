// Ticking off a whole station in one press.
import test_tabs { BrowserTab, css, open_tab, wait }
import ./helpers { abandon, places, plan_with, start_with, tally, warning_items }

with test_tabs

fn ready_stations(tab: BrowserTab) -> List<Text> {
  tab.texts(css("article:has(.badge.success) h3"))
}

test "one press ticks off a station, and nothing else" {
  tab = start_with(gap: 5, beats: 1)
  tab.click("All done at Cabinet")
  expect tally(tab) == ["1", "0", "4 of 27"]
  expect ready_stations(tab) == ["Cabinet"] and not tab.is_visible("All done at Cabinet")
  expect not tab.is_checked("Fetch Dampers at Suspension")
}

test "one Undo takes back the press and leaves earlier ticks, after a reload or in another tab" {
  first = start_with(gap: 5)
  first.click("Fetch Tub cradle at Drum")
  for _ in 0..3 { first.press("n") }
  for button in ["Swap Tub cradle at Drum", "All done at Drum"] { first.click(button) }
  expect tally(first)[2] == "5 of 27"
  first.reload()
  tab = if each(true, false) { first } else { open_tab("/") }
  tab.click("Undo")
  expect tally(first)[2] == "2 of 27"
  expect tab.is_checked("Fetch Tub cradle at Drum") and tab.is_checked("Swap Tub cradle at Drum")
  tab.click("Undo")
  expect tally(first)[2] == "1 of 27"
}

test "a step from the press can be unticked by itself, which brings the button back" {
  tab = start_with(gap: 5, beats: 1)
  for button in ["All done at Cabinet", "Swap Side panels at Cabinet"] { tab.click(button) }
  expect tally(tab)[2] == "3 of 27"
  tab.click("All done at Cabinet")
  expect tally(tab)[2] == "4 of 27"
  for done in [3, 4, 0] {
    tab.click("Undo")
    expect tally(tab) == ["1", "0", "{done} of 27"]
  }
}

test "a press frees a held line, and the beat that was held stays in the report" {
  tab = start_with(gap: 1, beats: 2)
  tab.click("All done at Cabinet")
  expect tab.texts(css(".prompt strong")) == ["Clear to move"]
  tab.click("Next beat")
  expect tab.texts(css(".unit"))[1..4] == ["New", "First new", "Gap"]
  tab.click("Report")
  expect tab.texts(css("tbody strong")) == ["Cabinet", "1"]
  expect tab.texts(css(".delays li")) == [
    "Fetch Base pallet nest (1 beat) Could have been done early",
    "Fetch Side panels (1 beat) Could have been done early",
    "Swap Base pallet nest (1 beat)",
    "Swap Side panels (1 beat)",
  ]
}

test "a setter moves on after a press, and Undo brings them back" {
  tab = start_with(gap: 5, setters: 1, beats: 3)
  tab.click("All done at Cabinet")
  expect places(tab) == "Suspension Setter 1 Drum Waiting"
  tab.click("All done at Suspension")
  expect places(tab) == "Drum Setter 1" and tally(tab)[2] == "6 of 27"
  tab.click("Undo")
  expect places(tab) == "Suspension Setter 1 Drum Waiting" and tally(tab)[2] == "4 of 27"
}

test "seven presses and 11 beats complete the sample" {
  tab = start_with(gap: 2)
  for station in [
    "Cabinet", "Suspension", "Drum", "Motor", "Plumbing", "Door", "Controls", "Final test",
  ] {
    tab.click("Next beat")
    expect tab.is_visible("All done at {station}") == (station != "Plumbing")
    if station != "Plumbing" { tab.click("All done at {station}") }
  }

  for _ in 0..3 { tab.click("Next beat") }
  expect tally(tab) == ["11", "0", "27 of 27"]
  tab.click("See the report")
  expect tab.texts(css(".figure")) == ["11 beats", "0 beats", "2 units"]
}

test "the keyboard keeps its place on the card, and an abandoned press is warned of" {
  tab = start_with(gap: 5, beats: 1)
  tab.press_in("All done at Cabinet", each("enter", "space"))
  expect tab.texts(css("article:focus h3")) == ["Cabinet"]
  abandon(tab)
  expect warning_items(tab) == [
    "Cabinet, Base pallet nest: PN-540 → PN-600",
    "Cabinet, Side panels: 540 mm white → 600 mm graphite",
  ]
}

test "a press takes over a rehearsal, and Play still completes it" {
  tab = plan_with(gap: 5, setters: 1)
  for button in ["Line", "Watch a rehearsal"] { tab.click(button) }
  while tally(tab)[0] == "0" { wait(100ms) }
  tab.click("All done at Cabinet")
  wait(1m)
  expect tally(tab) == ["1", "0", "5 of 27"] and ready_stations(tab) == ["Cabinet"]
  expect tab.texts(css(".free"))[0] == "Setter 1 is free"
  tab.click("Play")
  wait(1m)
  expect tab.is_visible("Changeover complete") and tab.stored(:unsent, "logbook") is none
}

test "at a station with an old unit or no setter, a press ticks just the fetching, and says why" {
  (beats, reason) =
    each((2, "The last old unit hasn't left yet."), (3, "This station is waiting for a setter."))

  tab = start_with(gap: 5, setters: 1, beats: beats)
  (button, before) = ("All done at Drum", places(tab))
  expect tab.attribute(button, "data-tip") == "Ticks only the fetching. {reason}"
  tab.press_in(button, "enter")
  expect tally(tab)[2] == "2 of 27" and places(tab) == before
  expect tab.is_checked("Fetch Tub cradle at Drum")
  expect tab.is_checked("Fetch Counterweights at Drum")
  expect tab.is_focused(button) and tab.is_disabled(button)
  expect tab.attribute(button, "data-tip") == reason
  tab.press("enter")
  tab.click("Undo")
  expect tally(tab) == ["{beats}", "0", "0 of 27"]
}

test "a dimmed button doesn't take over a rehearsal" {
  tab = open_tab("/")
  tab.click("Watch a rehearsal")
  while not tab.is_disabled("All done at Cabinet") { wait(100ms) }
  tab.focus("All done at Cabinet")
  tab.press("enter")
  expect tab.is_visible("Pause")
}

test "on a phone the button fits, and a press moves no other card" {
  set_time_limit(120s)
  tab = start_with(gap: 5, beats: 3)
  tab.resize(each(320, 360), 2400)
  expect not tab.overflows_horizontally(css("html, article"))
  next = tab.bounding_box("All done at Drum")
  expect tab.bounding_box(css("h3", text: "Suspension")).height < 30.0  // It's on one line.
  tab.double_click("All done at Suspension")
  expect tally(tab)[2] == "2 of 27" and tab.bounding_box("All done at Drum") == next
}
