import test_tabs { BrowserTab, css, wait }
import ./helpers {
  abandon, enter, open_screen, plan_with, ready_cabinet, send_first_setter, start, start_with,
}

with test_tabs

// Cabinet holds the line for one beat, and then Suspension for two.
fn run_with_holds() -> BrowserTab {
  tab = start()
  for button in ["Next beat", "Next beat", "Hold a beat"] { tab.click(button) }
  ready_cabinet(tab)
  for button in [
    "Next beat",
    "Hold a beat",
    "Fetch Dampers at Suspension",
    "Hold a beat",
    "Report",
  ] {
    tab.click(button)
  }

  tab
}

test "there's no report before the first changeover" {
  expect open_screen("Report").has_text(css(".nothing"), "Start a changeover")
}

test "the report ranks the stations that held up the line, and says why" {
  tab = run_with_holds()
  expect tab.texts(css("h1")) == ["Suspension held up the line longest"]
  expect tab.has_text(css("hgroup p"), "Under way")
  expect tab.texts(css(".figure")) == ["6 beats", "3 beats", "5 units"]
  expect tab.texts(css("dd.muted"))
    == ["6 min", "3 min, against a forecast of 6 min", "2 to the gap and 3 to holds"]
  expect tab.texts(css("tbody strong")) == ["Suspension", "2", "Cabinet", "1"]
  expect tab.texts(css(".delays li"))[..2]
    == ["Swap Dampers (2 beats)", "Fetch Dampers (1 beat) Could have been done early"]
  expect tab.texts(css(".expected")) == ["0", "0"]
  tab.click("Station")
  expect tab.texts(css("tbody strong")) == ["Cabinet", "1", "Suspension", "2"]
  tab.click("Download")
  expect tab.downloads()[0].text().lines()[3] == "Drum,0,3,"
}

test "the timeline draws each station's beats to scale" {
  set_time_limit(120s)
  tab = run_with_holds()
  beat = tab.bounding_boxes(css(".lane"))[0].width / 6.0
  expect tab.bounding_boxes(css(".lane span"))[..8].map(box => (box.width / beat).round())
    == [2.0, 1.0, 3.0, 1.0, 3.0, 2.0, 3.0, 3.0]
  left = tab.bounding_boxes(css(".lane"))[0].x
  expect tab.bounding_boxes(css(".lane .key-held")).map(box => ((box.x - left) / beat).round())
    == [2.0, 4.0]
}

test "an earlier changeover's report is kept" {
  tab = run_with_holds()
  abandon(tab, after: ["Line"])
  for button in ["Every station is set up for Brook 7 kg", "Start changeover", "Report"] {
    tab.click(button)
  }

  expect tab.texts(css("h1")) == ["No station held up the line"]
  tab.type(css("select"), "1. Brook 7 kg → Cascade 9 kg")
  expect tab.texts(css("h1")) == ["Suspension held up the line longest"]
  expect tab.has_text(css("hgroup p"), "Abandoned")
}

test "a report's times go by the beat that its changeover started with" {
  tab = open_screen("Plan")
  enter(tab, "Seconds per beat", "100")
  for button in ["Line", "Start changeover", "Next beat", "Next beat", "Hold a beat", "Plan"] {
    tab.click(button)
  }

  enter(tab, "Seconds per beat", "7")
  tab.click("Report")
  expect tab.texts(css("dd.muted"))[..2]
    == ["5 min", "1 min 40 s, against a forecast of 3 min 20 s"]
}

fn waits(tab: BrowserTab) -> Text { tab.texts(css(".waits td")).join(" ") }

fn rehearse_with(setters: Int, gap: Int) -> BrowserTab {
  tab = plan_with(gap: gap, setters: setters)
  for button in ["Line", "Watch a rehearsal"] { tab.click(button) }
  wait(1m)
  tab.click("See the report")
  tab
}

test "one setter's rehearsal holds as forecast, and its waits are in the line's order" {
  tab = rehearse_with(1, 5)
  expect tab.texts(css(".figure")) == ["18 beats", "4 beats", "9 units"]
  expect tab.texts(css("tbody strong")) == ["Door", "2", "Final test", "2"]
  expect tab.texts(css(".expected")) == ["2", "2"]
  expect waits(tab) == "Suspension 1 Drum 1 Motor 4 Door 3 Controls 6 Final test 6"
}

test "waits are listed even if nothing was held" {
  tab = rehearse_with(2, 5)
  expect tab.texts(css("h1")) == ["No station held up the line"]
  expect waits(tab) == "Controls 1 Final test 1"
}

test "with setters, the report says so if nothing waited, and the download still has the column" {
  tab = start_with(gap: 2, setters: 3, beats: 2)
  for button in ["Report", "Download"] { tab.click(button) }
  expect tab.is_visible("No beat left a station waiting.")
  expect tab.downloads()[0].text().lines()[1] == "Cabinet,0,0,,0"
}

test "a station that was kept waiting is still charged with its hold" {
  tab = start_with(gap: 2, setters: 1, beats: 2)
  for verb in ["Fetch", "Swap"] { tab.click("{verb} Base pallet nest at Cabinet") }
  send_first_setter(tab, "Cabinet", "Suspension")
  tab.click("Hold a beat")
  for verb in ["Fetch", "Swap"] { tab.click("{verb} Dampers at Suspension") }
  for button in ["Report", "Download"] { tab.click(button) }
  expect tab.texts(css("tbody strong")) == ["Cabinet", "1"]
  expect waits(tab) == "Cabinet 1 Suspension 1"
  rows = tab.downloads()[0].text().lines()
  expect rows[0].ends_with("Station,Beats held,Beats forecast,Steps still open,Beats waiting")
  expect rows[1] == `"Cabinet","1","0","Fetch Side panels (1 beat); Swap Side panels (1 beat)","1"`
  expect rows[2] == "Suspension,0,0,,1"
  expect rows.size == 9 and rows[3..].all(row => row.ends_with(",,0"))
}

test "the timeline marks just the beats that left a station waiting" {
  set_time_limit(120s)
  tab = start_with(gap: 2, setters: 1, beats: 3)
  send_first_setter(tab, "Cabinet", "Suspension")
  tab.press("n")
  send_first_setter(tab, "Suspension", "Cabinet")
  tab.press("n")
  tab.click("Report")
  lane = tab.bounding_boxes(css(".lane"))[0]
  beat = lane.width / 5.0
  marks = tab.bounding_boxes(css(".lane .key-waiting"))
  expect marks.map(box => (((box.x - lane.x) / beat).round(), (box.width / beat).round()))
    == [(3.0, 1.0), (1.0, 2.0), (4.0, 1.0)]
  expect marks.map(box => box.overlaps(lane)) == [true, false, false]
  expect tab.attribute(css(".lane:first-of-type"), "aria-label")
    == "Empty for 2 beats. Holding up the line for 3 beats. Waiting for a setter for 1 beat."
}
