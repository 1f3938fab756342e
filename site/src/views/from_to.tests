// The page's text can be in the right order and still be drawn backward, so these measure it.
import test_tabs { BrowserTab, css }
import ./helpers { import_csv, open_screen }

with test_tabs

fn expect_drawn(tab: BrowserTab, within: Str, from: Str, to: Str) {
  left = tab.bounding_box(css("{within} :not(:has(*))", text: from))
  right = tab.bounding_box(css("{within} :not(:has(*))", text: to))
  arrow = tab.bounding_boxes(css("{within} :not(:has(*))", text: "→"))
      .min_by(it => (it.y - left.y).abs())
    else panic("there's no arrow")
  expect left.x + left.width <= arrow.x + 0.5 and arrow.x + arrow.width <= right.x + 0.5
}

fn expect_values_drawn(tab: BrowserTab, within: Str) {
  expect_drawn(tab, within, "לבן", "שחור")
  expect_drawn(tab, within, "24 نيوتن", "30 نيوتن")
}

test "Hebrew and Arabic are drawn from old to new, and are exported as they came" {
  set_time_limit(120s)
  rows: List<Text> = [
    "Station,Kind,Item,Seconds,ישן,חדש",
    "Drum,Part,Panel,5,לבן,שחור",
    "Drum,Setting,Torque,5,24 نيوتن,30 نيوتن",
  ]
  tab = open_screen("Setups")
  import_csv(tab, rows.join("\n"))
  tab.click("Plan")
  expect_drawn(tab, "h1", "ישן", "חדש")
  expect_values_drawn(tab, ".fit")
  for button in ["Line", "Start changeover", "Next beat"] { tab.click(button) }
  expect_drawn(tab, "h1", "ישן", "חדש")
  expect_values_drawn(tab, ".phases > :last-child")
  for button in ["All done at Drum", "Abandon", "Abandon it"] { tab.click(button) }
  for screen in ["Line", "Plan"] {
    tab.click(screen)
    expect_values_drawn(tab, ".alert")
  }

  tab.click("Report")
  expect_drawn(tab, "hgroup", "ישן", "חדש")
  for button in ["Setups", "Export CSV"] { tab.click(button) }
  exported = tab.downloads()[0].text()
  expect (exported.strip_prefix("\u{feff}") else exported).lines().join("\n") == rows.join("\n")
}
