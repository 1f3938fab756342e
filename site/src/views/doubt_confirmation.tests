// The box that confirms a doubtful line before Start, and when its tick clears.
import test_tabs { css }
import ./helpers {
  abandon, abandon_with_nest_swapped, complete_and_close, confirmation, has_started, open_screen,
  start, tally,
}

with test_tabs

const brook_box = "Every station is set up for Brook 7 kg"

test "a rehearsal needs no tick, and each Start needs its own" {
  tab = abandon_with_nest_swapped()
  tab.click("Setups")
  tab.type("Change to", "Brook 7 kg Eco")
  for button in ["Line", "Watch a rehearsal", "End rehearsal", "Start changeover"] {
    tab.click(button)
  }

  expect not has_started(tab)
  for button in [brook_box, brook_box, "Start changeover"] { tab.click(button) }
  expect not has_started(tab)
  for button in [brook_box, "Start changeover"] { tab.click(button) }
  expect tally(tab)[2] == "0 of 5" and tab.count(css(".alert")) == 0
  abandon(tab)
  expect tab.count(css(".alert li")) == 1 and not tab.is_checked(brook_box)
}

test "after a complete changeover, only another model needs the tick, which is for that one alone" {
  set_time_limit(120s)
  tab = start()
  complete_and_close(tab)
  expect tab.count(css(".alert")) == 0 and not tab.is_visible(confirmation)
  other = open_screen("Setups")
  other.click("Swap the models")
  for button in ["Start changeover", brook_box] { tab.click(button) }
  other.type("Change from", "Brook 7 kg Eco")
  expect not tab.is_checked("Every station is set up for Brook 7 kg Eco")
  other.type("Change from", "Brook 7 kg")
  tab.click("Start changeover")
  expect not tab.is_checked(brook_box) and not has_started(tab)
}

test "the tick outlasts another tab's change of the new model, but not its Start" {
  tab = abandon_with_nest_swapped()
  tab.click(brook_box)
  other = open_screen("Setups")
  other.type("Change to", "Brook 7 kg Eco")
  expect tab.is_checked(brook_box)
  abandon(other, after: ["Line", brook_box, "Start changeover"])
  expect not tab.is_checked(brook_box)
}

test "a tick doesn't count if the tab has missed another model or another changeover" {
  missed = each("draft", "logbook")
  tab = abandon_with_nest_swapped()
  shown = tab.stored(:unsent, missed)
  if missed == "draft" {
    open_screen("Setups").type("Change from", "Brook 7 kg Eco")
  } else {
    abandon(tab, after: [brook_box, "Start changeover", "Next beat"])
  }

  unseen = tab.stored(:unsent, missed)
  tab.store(:unsent, missed, shown)
  tab.click(brook_box)
  tab.store(:unsent, missed, unseen, is_heard: false)
  for _ in 0..2 { tab.click("Start changeover") }
  expect not has_started(tab) and not tab.is_checked(confirmation)
  expect tab.has_text(css(".toast"), "Another tab")
}

test "the tick clears on leaving Line, on a reload and after a rehearsal" {
  tab = start()
  abandon(tab, after: ["Next beat", "All done at Cabinet"])
  detours: List<List<Text>> = [["Plan", "Line"], [], ["Watch a rehearsal", "End rehearsal"]]
  for buttons in detours {
    tab.click(brook_box)
    expect tab.is_checked(brook_box)
    if buttons.is_empty() { tab.reload() }
    for button in buttons { tab.click(button) }
    expect not tab.is_checked(brook_box)
  }
}
