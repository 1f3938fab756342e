import test_tabs { css, open_tab, wait }
import ./views/helpers {
  damage_stored, drum, enter, import_csv, open_screen, start, start_line, tally,
}

with test_tabs

test "the first visit shows the sample line, and how much changes at each station" {
  tab = open_tab("/")
  expect tab.texts(css(".gantry strong"))
    == ["Cabinet", "Suspension", "Drum", "Motor", "Plumbing", "Door", "Controls", "Final test"]
  expect tab.texts(css(".gantry small")).join(", ")
    == "2 changes, 1 change, 3 changes, 2 changes, No changes, 3 changes, 3 changes, 2 changes"
}

// Keep this in step with "A first changeover" in README.md.
test "the README's first changeover runs as it's shown" {
  set_time_limit(120s)
  tab = open_screen("Setups")
  import_csv(tab, """
    Station,Kind,Item,Seconds,Alpha,Beta
    Drum,Fixture,Cradle,150,C-1,C-2
    Drum,Part,Bearing,30,BK-6,BK-6
    Door,Setting,Torque,30,24 Nm,30 Nm
    """)
  tab.click("Plan")
  expect tab.texts(css(".words .title")) == ["Fetch Cradle", "Swap Cradle", "Set Torque"]
  expect tab.is_visible("Expect the line to be held for 1 beat. A gap of 3 would keep it moving.")

  for button in ["Line", "Start changeover", "Fetch Cradle at Drum"] { tab.click(button) }
  for button in ["Next beat", "Next beat", "Set Torque at Door"] { tab.click(button) }
  expect tab.is_visible("Drum has 1 step left")
  for button in ["Hold a beat", "Swap Cradle at Drum"] { tab.click(button) }
  for _ in 0..3 { tab.click("Next beat") }
  expect tab.is_visible("Changeover complete")

  tab.click("See the report")
  expect tab.texts(css("h1")) == ["Drum held up the line"]
  expect tab.texts(css(".figure")) == ["6 beats", "1 beat", "3 units"]
  expect tab.texts(css(".delays li")) == ["Swap Cradle (1 beat)"]
  expect tab.is_visible("2 to the gap and 1 to holds")
  for button in ["Line", "Close changeover"] { tab.click(button) }
  expect tab.texts(css("h1")) == ["Beta → Alpha"]
}

test "N calls one beat however long it's held, and each screen has its own Undo" {
  tab = start()
  tab.key_down("n")
  tab.key_repeat("n")
  tab.key_up("n")
  for button in ["Setups", "Remove station"] { tab.click(button) }
  for key in ["n", "ctrl+z"] { tab.press(key) }
  expect tab.count(css(".station")) == 8
  tab.click("Line")
  expect tally(tab)[0] == "1"
  tab.press("ctrl+z")
  expect tally(tab)[0] == "0"
}

test "every screen fits a phone, where the line scrolls to follow the gap" {
  set_time_limit(120s)
  tab = open_tab("/")
  tab.set_reduced_motion(true)
  tab.resize(360, 740)
  tab.click("Watch a rehearsal")
  wait(20s)
  expect 0.0 <= tab.bounding_box(css(".first-new")).x < 100.0
  for screen in ["Line", "Report", "Plan", "Setups"] {
    tab.click(screen)
    expect not tab.overflows_horizontally(css("html"))
  }
}

test "damaged storage is reported, and the page still works" {
  tab = open_tab("/")
  damage_stored(tab, each("draft", "logbook"))
  tab.reload()
  expect tab.has_text(css(".alert"), "couldn't be read")
  tab.click("Start changeover")
  expect tally(tab) == ["0", "0", "0 of 27"]
}

test "nothing that the supervisor does replaces setups that can't be read" {
  tab = start_line("A,Cascade 9 kg", drum)
  saved = tab.stored(:unsent, "draft") else panic("it wasn't saved")
  damaged = each(saved.first_bytes(50), saved.replace("setting", "tool"), saved.replace("Drum", ""))
  tab.store(:unsent, "draft", damaged)
  tab.reload()
  for button in [
    "Next beat", "Undo", "Next beat", "Set Torque at Drum", "Next beat", "Next beat", "Next beat",
    "Close changeover", "Watch a rehearsal", "End rehearsal",
    "Every station is set up for Brook 7 kg", "Start changeover", "Abandon", "Abandon it",
  ] {
    tab.click(button)
    expect tab.stored(:unsent, "draft") == damaged
  }
}

const logbook_before_setters: Str = embed "logbook_before_setters.json"

test "a changeover that was left open before there were setters goes on with none" {
  tab = open_tab("/")
  tab.store(:unsent, "logbook", logbook_before_setters)
  tab.reload()
  tab.click("Plan")
  enter(tab, "Setters", "1")
  for button in ["Line", "Set Force at Door", "Hold a beat"] { tab.click(button) }
  expect tally(tab) == ["3", "1", "1 of 2"] and tab.count(css(".staffing, .post, .free")) == 0
  for button in ["Report", "Download"] { tab.click(button) }
  expect tab.count(css(".waits, .key-waiting")) == 0
  rows = tab.downloads()[0].text().lines()
  expect rows[0].ends_with("Station,Beats held,Beats forecast,Steps still open")
  expect rows[1..] == ["Drum,1,0,Set Torque (1 beat)", "Door,0,0,"]
}

test "a changeover that an earlier version left open has All done" {
  tab = open_tab("/")
  tab.store(:unsent, "logbook", logbook_before_setters)
  tab.reload()
  tab.click("All done at Drum")
  expect tally(tab) == ["2", "0", "1 of 2"]
}

test "random use never breaks the page" {
  set_time_limit(120s)
  tab = start()
  tab.click(each("Line", "Setups"))
  tab.run_random_steps(60)
}
