// A tab that's been frozen can miss what another has saved, and go on showing what it had.
import test_tabs { css, open_tab }
import ./helpers {
  drum, edit_stored, enter, has_started, import_line, open_screen, plan_with, start, tally,
}

with test_tabs

test "a tick meant for one changeover doesn't land in another" {
  tab = start()
  tab.click("Next beat")
  edit_stored(tab, "logbook", "Side panels", "Rear panel", is_heard: false)
  tab.click("Fetch Side panels at Cabinet")
  expect not tab.is_checked("Fetch Rear panel at Cabinet") and tally(tab)[2] == "0 of 27"
}

// Each of these saves something, and needs those before it.
const line_presses: List<List<Text>> = [
  ["Start changeover"],
  ["Abandon", "Abandon it"],
  ["Start changeover"],
  ["Next beat"],
  ["Undo"],
  ["Next beat"],
  ["All done at Drum"],
  ["Undo"],
  ["Set Torque at Drum"],
  ["Next beat"],
  ["Next beat"],
  ["Next beat"],
  ["Close changeover"],
]

test "no press changes a changeover that the tab wasn't showing" {
  at = each(0..line_presses.size)
  elsewhere = open_tab("/", browser: "elsewhere")
  for button in ["Start changeover", "Fetch Base pallet nest at Cabinet", "Next beat"] {
    elsewhere.click(button)
  }

  unseen = elsewhere.stored(:unsent, "logbook")

  tab = open_tab("/")
  import_line(tab, "A,B", drum)
  for button in line_presses[..at].flat_map(buttons => buttons) { tab.click(button) }
  draft = tab.stored(:unsent, "draft")
  tab.store(:unsent, "logbook", unseen, is_heard: false)
  for button in line_presses[at] { tab.click(button) }
  expect tab.stored(:unsent, "logbook") == unseen and tab.stored(:unsent, "draft") == draft
  expect tally(tab) == tally(elsewhere) and tab.has_text(css("body"), "Another tab")
}

test "Start goes by the gap that the tab was showing" {
  tab = plan_with(gap: 3)
  tab.click("Line")
  edit_stored(tab, "draft", `"gap":3`, `"gap":5`, is_heard: false)
  tab.click("Start changeover")
  expect has_started(tab) and tab.is_visible("Gap of 3")
}

test "no edit, Undo or Redo erases setups that the tab wasn't showing" {
  tab = open_screen("Setups")
  for button in ["Remove station", "Remove station", "Undo"] { tab.click(button) }
  edit_stored(tab, "draft", "Plumbing", "Pipes", is_heard: false)
  tab.click(each("Remove station", "Undo", "Redo"))
  expect tab.texts(css(".station-name")).has("Pipes")
}

test "a new item's values go by the models that the form showed" {
  elsewhere = open_tab("/", browser: "elsewhere")
  elsewhere.click("Setups")
  elsewhere.type(each("Change from", "Change to"), "Brook 7 kg Eco")

  tab = open_screen("Setups")
  tab.type("New item", "Guard")
  tab.type("Brook 7 kg", "G-1")
  tab.store(:unsent, "draft", elsewhere.stored(:unsent, "draft"), is_heard: false)
  tab.click("Add item")
  expect tab.value("Guard for Brook 7 kg Eco") == "G-1"
}

test "coming back to a field doesn't put its old value over another tab's" {
  tab = open_screen("Setups")
  enter(tab, "Clinch force for Cascade 9 kg", "35 kN")
  tab.hide()
  edit_stored(tab, "draft", "35 kN", "41 kN", is_heard: false)
  tab.show()
  expect open_screen("Setups").value("Clinch force for Cascade 9 kg") == "41 kN"
}
