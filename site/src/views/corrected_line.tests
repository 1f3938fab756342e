// A changeover that's finished by its old steps leaves the line unlike the corrected setups.
import test_tabs { BrowserTab, css }
import ./helpers { complete, enter, planned_changes, start }

with test_tabs

const box = css(".confirmation input")

fn set_nest(tab: BrowserTab, value: Str) {
  tab.click("Setups")
  enter(tab, "Base pallet nest for Cascade 9 kg", value)
  tab.click("Line")
}

fn finish(tab: BrowserTab) {
  complete(tab)
  tab.click("Close changeover")
}

// With no items, there's no warning and no box. This ends on Line.
fn expect_named(tab: BrowserTab, items: [Text]) {
  for screen in ["Plan", "Line"] {
    tab.click(screen)
    expect tab.texts(css(".alert li")) == items
    expect tab.is_visible(css(".alert")) == not items.is_empty()
    expect tab.has_text(css("main"), "setups were corrected during") == not items.is_empty()
  }

  expect tab.is_visible(box) == not items.is_empty()
  if items.is_empty() { return }
  tab.click("Start changeover")
  expect not tab.is_visible("Abandon")
}

const nest: List<Text> = ["Cabinet, Base pallet nest"]

test "a correction that's showing at Close is named before the next Start, whatever is edited" {
  set_time_limit(120s)
  tab = start()
  set_nest(tab, "PN-540")
  finish(tab)
  expect planned_changes(tab).size == 15
  expect tab.texts(css("h1")) == ["Plan for Cascade 9 kg → Brook 7 kg"]
  expect_named(tab, nest)
  tab.reload()
  expect_named(tab, nest)
  set_nest(tab, "PN-600")
  expect planned_changes(tab).size == 16
  expect_named(tab, nest)
}

test "the correction is named until another changeover is complete" {
  set_time_limit(120s)
  tab = start()
  set_nest(tab, "PN-540")
  finish(tab)
  for button in [box, "Start changeover", "Next beat", "Abandon", "Abandon it"] {
    tab.click(button)
  }

  expect_named(tab, nest)
  for button in [box, "Start changeover"] { tab.click(button) }
  finish(tab)
  expect_named(tab, [])
}

test "a correction that's taken back before Close, or made after it, raises no doubt" {
  set_time_limit(120s)
  tab = start()
  for value in ["PN-540", "PN-600"] { set_nest(tab, value) }
  finish(tab)
  expect_named(tab, [])
  set_nest(tab, "PN-540")
  expect_named(tab, [])
}
