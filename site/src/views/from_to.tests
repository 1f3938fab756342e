// The page's text can be in the right order and still be drawn backward, so these measure it.
import test_tabs { BrowserTab, css }
import ./helpers { abandon, confirmation, import_csv, open_screen }

with test_tabs

fn expect_drawn(tab: BrowserTab, within: Str, from: Str, to: Str) {
  left = tab.bounding_box(css("{within} :not(:has(*))", text: from))
  right = tab.bounding_box(css("{within} :not(:has(*))", text: to))
  arrow = tab.bounding_boxes(css("{within} :not(:has(*))", text: "→"))
      .min_by(it => (it.y - left.y).abs())
    else panic("there's no arrow")
  expect left.x + left.width <= arrow.x + 0.5 and arrow.x + arrow.width <= right.x + 0.5
}

fn expect_values_drawn(tab: BrowserTab, within: Str) {
  expect_drawn(tab, within, "לבן", "שחור")
  expect_drawn(tab, within, "24 نيوتن", "30 نيوتن")
}

test "Hebrew and Arabic are drawn from old to new, and are exported as they came" {
  set_time_limit(120s)
  rows: List<Text> = [
    "Station,Kind,Item,Seconds,ישן,חדש",
    "Drum,Part,Panel,5,לבן,שחור",
    "Drum,Setting,Torque,5,24 نيوتن,30 نيوتن",
  ]
  tab = open_screen("Setups")
  import_csv(tab, rows.join("\n"))
  tab.click("Plan")
  expect_drawn(tab, "h1", "ישן", "חדש")
  expect_values_drawn(tab, ".fit")
  for button in ["Line", "Start changeover", "Next beat"] { tab.click(button) }
  expect_drawn(tab, "h1", "ישן", "חדש")
  expect_values_drawn(tab, ".phases > :last-child")
  abandon(tab, after: ["All done at Drum"])
  for screen in ["Line", "Plan"] {
    tab.click(screen)
    expect_values_drawn(tab, ".alert")
  }

  tab.click("Report")
  expect_drawn(tab, "hgroup", "ישן", "חדש")
  for button in ["Setups", "Export CSV"] { tab.click(button) }
  exported = tab.downloads()[0].text()
  expect (exported.strip_prefix("\u{feff}") else exported).lines().join("\n") == rows.join("\n")
}

// These begin and end with letters of both directions, numbers and signs. The last has to wrap.
const awkward: List<Text> = [
  "לבן",
  "24 نيوتن",
  "أسود 30",
  "(5) PN-6 אפור!",
  "7",
  "שחור מט עם ציפוי נגד שריטות, 600 mm graphite, أسود غير لامع",
]

// Measures every arrow on the screen, so that one that's added later is tested too.
fn expect_arrows(tab: BrowserTab, pairs: [(Text, Text)]) {
  expect tab.texts(css("main"))[0].split_text("→").size - 1 == pairs.size
  parts = css(".from-to > *")
  expect tab.texts(parts) == pairs.flat_map(((from, to)) => [from, "→", to])
  for three in tab.bounding_boxes(parts).chunks(3) {
    for at in 0..2 {
      (left, right) = (three[at], three[at + 1])
      expect left.x + left.width <= right.x + 0.5
      expect left.y < right.y + right.height and right.y < left.y + left.height
    }
  }

  expect not tab.overflows_horizontally(css("html, td"))
}

test "every arrow has all of the old on its left and all of the new on its right, at any width" {
  set_time_limit(120s)
  var pairs = List<(Text, Text)>()
  for from in awkward {
    for to in awkward {
      if from != to { pairs.push((from, to)) }
    }
  }

  (width, models) = each((360, (awkward[5], awkward[1])), (1280, (awkward[2], awkward[0])))
  var csv = "Station,Kind,Item,Seconds,\"{models.0}\",\"{models.1}\""
  for at, (from, to) in pairs { csv.add("\nתוף,Setting,פריט {at},5,\"{from}\",\"{to}\"") }
  tab = open_screen("Setups")
  import_csv(tab, csv)
  tab.resize(width, 900)
  for button in ["Line", "Start changeover", "Next beat"] { tab.click(button) }
  expect_arrows(tab, [models] + pairs)
  abandon(tab, after: ["All done at תוף"])
  expect_arrows(tab, [models] + pairs)
  tab.click("Plan")
  expect_arrows(tab, [models] + pairs + pairs)
  tab.click("Report")
  expect_arrows(tab, [models])

  // An option can't be measured. Unicode draws an isolate whole, and apart from what's round it.
  for button in ["Line", confirmation, "Start changeover", "Report"] { tab.click(button) }

  for number in 1..=2 {
    tab.type(css("select"), "{number}. \u{2066}{models.0}\u{2069} → \u{2066}{models.1}\u{2069}")
  }
}
