import test_tabs { BrowserTab, css }
import ./helpers { enter, open_screen, ready_cabinet, start }

with test_tabs

// Cabinet holds the line for one beat, and then Suspension for two.
fn run_with_holds() -> BrowserTab {
  tab = start()
  for button in ["Next beat", "Next beat", "Hold a beat"] { tab.click(button) }
  ready_cabinet(tab)
  for button in [
    "Next beat",
    "Hold a beat",
    "Fetch Dampers at Suspension",
    "Hold a beat",
    "Report",
  ] {
    tab.click(button)
  }

  tab
}

test "there's no report before the first changeover" {
  expect open_screen("Report").has_text(css(".nothing"), "Start a changeover")
}

test "the report ranks the stations that held up the line, and says why" {
  tab = run_with_holds()
  expect tab.texts(css("h1")) == ["Suspension held up the line longest"]
  expect tab.has_text(css("hgroup p"), "Under way")
  expect tab.texts(css(".figure")) == ["6 beats", "3 beats", "5 units"]
  expect tab.texts(css("dd.muted"))
    == ["6 min", "3 min, against a forecast of 6 min", "2 to the gap and 3 to holds"]
  expect tab.texts(css("tbody strong")) == ["Suspension", "2", "Cabinet", "1"]
  expect tab.texts(css(".delays li"))[..2]
    == ["Swap Dampers (2 beats)", "Fetch Dampers (1 beat) Could have been done early"]
  expect tab.texts(css(".expected")) == ["0", "0"]
  tab.click("Station")
  expect tab.texts(css("tbody strong")) == ["Cabinet", "1", "Suspension", "2"]
  tab.click("Download")
  expect tab.downloads()[0].text().lines()[3] == "Drum,0,3,"
}

test "the timeline draws each station's beats to scale" {
  set_time_limit(120s)
  tab = run_with_holds()
  beat = tab.bounding_boxes(css(".lane"))[0].width / 6.0
  expect tab.bounding_boxes(css(".lane span"))[..8].map(box => (box.width / beat).round())
    == [2.0, 1.0, 3.0, 1.0, 3.0, 2.0, 3.0, 3.0]
  left = tab.bounding_boxes(css(".lane"))[0].x
  expect tab.bounding_boxes(css(".lane .key-held")).map(box => ((box.x - left) / beat).round())
    == [2.0, 4.0]
}

test "an earlier changeover's report is kept" {
  tab = run_with_holds()
  for button in [
    "Line",
    "Abandon",
    "Abandon it",
    "Every station is set up for Brook 7 kg",
    "Start changeover",
    "Report",
  ] {
    tab.click(button)
  }

  expect tab.texts(css("h1")) == ["No station held up the line"]
  tab.type(css("select"), "1. Brook 7 kg → Cascade 9 kg")
  expect tab.texts(css("h1")) == ["Suspension held up the line longest"]
  expect tab.has_text(css("hgroup p"), "Abandoned")
}

test "a report's times go by the beat that its changeover started with" {
  tab = open_screen("Plan")
  enter(tab, "Seconds per beat", "100")
  for button in ["Line", "Start changeover", "Next beat", "Next beat", "Hold a beat", "Plan"] {
    tab.click(button)
  }

  enter(tab, "Seconds per beat", "7")
  tab.click("Report")
  expect tab.texts(css("dd.muted"))[..2]
    == ["5 min", "1 min 40 s, against a forecast of 3 min 20 s"]
}
