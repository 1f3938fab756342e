// The corrections that Close keeps. A changeover that's finished by its old steps leaves the line
// unlike the corrected setups, and so in doubt before the next Start.
import test_tabs { BrowserTab, css }
import ./helpers {
  abandon, complete, complete_and_close, confirmation, damage_stored, edit_stored, enter,
  import_line, planned_changes, start, start_line, warning_items, warnings,
}

with test_tabs

fn set_nest(tab: BrowserTab, value: Str) {
  tab.click("Setups")
  enter(tab, "Base pallet nest for Cascade 9 kg", value)
  tab.click("Line")
}

// With no items, there's no warning and no box. This ends on Line.
fn expect_named(tab: BrowserTab, items: [Text]) {
  for screen in ["Plan", "Line"] {
    tab.click(screen)
    expect warning_items(tab) == items
    expect tab.is_visible(css(".alert")) == not items.is_empty()
    expect tab.has_text(css("main"), "setups were corrected during") == not items.is_empty()
  }

  expect tab.is_visible(confirmation) == not items.is_empty()
  if items.is_empty() { return }
  tab.click("Start changeover")
  expect not tab.is_visible("Abandon")
}

const nest: List<Text> = ["Cabinet, Base pallet nest"]

test "a correction that's showing at Close is named before the next Start, whatever is edited" {
  set_time_limit(120s)
  tab = start()
  set_nest(tab, "PN-540")
  complete_and_close(tab)
  expect planned_changes(tab).size == 15
  expect tab.texts(css("h1")) == ["Plan for Cascade 9 kg → Brook 7 kg"]
  expect_named(tab, nest)
  tab.reload()
  expect_named(tab, nest)
  set_nest(tab, "PN-600")
  expect planned_changes(tab).size == 16
  expect_named(tab, nest)
}

test "the correction is named until another changeover is complete" {
  set_time_limit(120s)
  tab = start()
  set_nest(tab, "PN-540")
  complete_and_close(tab)
  tab.click(confirmation)
  abandon(tab, after: ["Start changeover", "Next beat"])
  expect_named(tab, nest)
  for button in [confirmation, "Start changeover"] { tab.click(button) }
  complete_and_close(tab)
  expect_named(tab, [])
}

test "a correction that's taken back before Close, or made after it, raises no doubt" {
  set_time_limit(120s)
  tab = start()
  for value in ["PN-540", "PN-600"] { set_nest(tab, value) }
  complete_and_close(tab)
  expect_named(tab, [])
  set_nest(tab, "PN-540")
  expect_named(tab, [])
}

const planned: List<Text> = ["Drum,Setting,Torque,5,1,2", "Door,Part,Trim,5,x,y"]

// The first two call for the plan's changes, and the rest don't.
const edited: List<List<Text>> = [
  planned,
  ["Door,Part,Trim,9,x,y", "Drum,Setting,Torque,5,1,2", "Drum,Part,Bolt,5,M6,M6"],
  ["Door,Part,Trim,5,z,y", "Drum,Setting,Torque,5,1,3"],
  ["Drum,Setting,Torque,5,2,2", "Drum,Part,Bolt,5,,M6"],
  ["Tub,Setting,Torque,5,1,2", "Door,Fixture,Trim,5,x,y"],
]

fn items_listed(tab: BrowserTab) -> List<Text> {
  warning_items(tab).map(line => "{line.cut(':').0}")
}

test "the next Start waits for just what Line listed as a complete changeover was closed" {
  set_time_limit(120s)
  at = each(0..edited.size)
  is_completed = each(true, false)
  tab = start_line("A,B", planned)
  if is_completed { complete(tab) } else { tab.press("n") }
  import_line(tab, "A,B", edited[at])
  listed = items_listed(tab)
  expect listed.is_empty() == (at < 2)
  if is_completed { tab.click("Close changeover") } else { abandon(tab) }

  // Whatever the setups say now has no part in it.
  import_line(tab, "B,A", edited[(at + 3) % edited.size])
  expect_named(tab, if is_completed { listed } else { [] })
}

test "a tab that's missed a correction, or its taking back, can't close by what it shows" {
  set_time_limit(120s)
  is_corrected = each(true, false)
  tab = start_line("A,B", planned)
  complete(tab)
  edit_stored(tab, "draft", `"y"`, `"z"`, is_heard: not is_corrected)
  if not is_corrected { edit_stored(tab, "draft", `"z"`, `"y"`, is_heard: false) }
  tab.click("Close changeover")
  expect tab.has_text(css(".toast"), "Another tab") and tab.is_visible("Close changeover")
  listed = items_listed(tab)
  expect listed.size == if is_corrected { 1 } else { 0 }
  tab.click("Close changeover")
  expect_named(tab, listed)
}

test "the corrected items show beside another model and an abandoned changeover's changes" {
  tab = start_line("A,B", planned)
  import_line(tab, "A,B", ["Drum,Setting,Torque,5,1,2", "Door,Part,Trim,5,x,z"])
  complete_and_close(tab)
  tab.click(confirmation)
  abandon(tab, after: ["Start changeover", "Next beat", "All done at Drum"])
  for button in ["Setups", "Swap the models", each("Plan", "Line")] { tab.click(button) }
  expect tab.texts(css(".alert :is(p, li)")) == [
    "The setups were corrected during the last complete changeover, at these items:",
    "Door, Trim",
    "The last complete changeover left the line building B. An abandoned changeover made changes at Drum. This plan is right only if every station is set up for A, so check that first.",
    "Drum, Torque: 2 → 1",
  ]
}

test "no correction is kept if Line listed none because the old model was gone" {
  tab = start_line("A,B", planned)
  import_line(tab, "X,B", ["Drum,Setting,Torque,5,7,8"])
  complete_and_close(tab)
  expect_named(tab, [])
}

test "the sample's values aren't kept as corrections when the setups can't be read" {
  tab = start_line("Brook 7 kg,Cascade 9 kg", planned)
  saved = tab.stored(:unsent, "draft")
  damage_stored(tab, "draft")
  complete_and_close(tab)
  tab.store(:unsent, "draft", saved)
  for button in ["Setups", "Swap the models"] { tab.click(button) }
  expect_named(tab, [])
}

test "a value that's corrected for both models calls for no change, and raises no doubt" {
  set_time_limit(120s)
  tab = start()
  for (model, is_listed) in [("Brook 7 kg", true), ("Cascade 9 kg", false)] {
    tab.click("Setups")
    enter(tab, "Clinch force for {model}", "35 kN")
    tab.click("Line")
    expect warning_items(tab) == if is_listed { ["Cabinet, Clinch force: 32 kN"] } else { [] }
  }

  expect warnings(tab) == ""
  complete_and_close(tab)
  expect_named(tab, [])
}
