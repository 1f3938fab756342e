import test_tabs { BrowserTab, css, open_tab }

// This is the box that confirms a doubtful line before Start.
pub const confirmation = css(".confirmation input")

pub fn open_screen(name: Str) -> BrowserTab {
  tab = open_tab("/")
  tab.click(name)
  tab
}

pub fn start() -> BrowserTab {
  tab = open_tab("/")
  tab.click("Start changeover")
  tab
}

// Returns the beat, the beats held and the steps done.
pub fn tally(tab: BrowserTab) -> List<Text> { tab.texts(css(".tally dd")) }

pub fn has_started(tab: BrowserTab) -> Bool { tab.is_visible("Abandon") }

// Returns the text of all the warnings on the screen.
pub fn warnings(tab: BrowserTab) -> Text { tab.texts(css(".alert")).join(" ") }

pub fn warning_items(tab: BrowserTab) -> List<Text> { tab.texts(css(".alert li")) }

pub fn ready_cabinet(tab: BrowserTab) {
  for item in ["Base pallet nest", "Side panels"] {
    tab.click("Fetch {item} at Cabinet")
    tab.click("Swap {item} at Cabinet")
  }
}

pub fn enter(tab: BrowserTab, field: Str, text: Str) {
  tab.type(field, text)
  tab.press("enter")
}

// Opens the sample's Plan. With no number of setters, every station has its own crew.
pub fn plan_with(gap: Int = 2, setters: Int? = none) -> BrowserTab {
  tab = open_screen("Plan")
  if setters is some(count) { enter(tab, "Setters", "{count}") }
  enter(tab, "Empty slots", "{gap}")
  tab
}

pub fn start_with(gap: Int = 2, setters: Int? = none, beats: Int = 0) -> BrowserTab {
  tab = plan_with(gap: gap, setters: setters)
  for button in ["Line", "Start changeover"] { tab.click(button) }
  for _ in 0..beats { tab.press("n") }
  tab
}

// Returns each station that has a setter or is waiting, on which the cards and the belt agree.
pub fn places(tab: BrowserTab) -> Text {
  on_belt = tab.texts(css(".gantry:has(.post span) :is(strong, .post span)")).join(" ")
  on_cards = tab.texts(css("article:has(.staffing .badge) :is(h3, .staffing .badge)")).join(" ")
  expect on_cards == on_belt
  on_belt
}

pub fn send_first_setter(tab: BrowserTab, from: Str, to: Str) {
  tab.click("Send a setter to {to}")
  tab.click("Setter 1, from {from}")
}

pub fn planned_changes(tab: BrowserTab) -> List<Text> {
  tab.click("Plan")
  tab.texts(css(".fit .words"))
}

pub fn choose_csv(tab: BrowserTab, contents: [u8]) {
  tab.add_file("line.csv", "text/csv", contents)
  tab.type("Import CSV", "line.csv")
}

pub fn import_csv(tab: BrowserTab, contents: [u8]) {
  choose_csv(tab, contents)
  tab.click("Replace them")
}

// These are rows for `import_line`. Packing has nothing to change, and Drum has one setting.
pub const packing: List<Text> = ["Packing"]
pub const drum: List<Text> = ["Drum,Setting,Torque,5,1,2"]

// Replaces the setups, and goes to Line. `models` is the end of the first row, as in "A,B".
pub fn import_line(tab: BrowserTab, models: Str, rows: [Text]) {
  tab.click("Setups")
  import_csv(tab, "Station,Kind,Item,Seconds,{models}\n{rows.join("\n")}")
  tab.click("Line")
}

// Imports a line in a new tab, and starts to change over from its first model to its second.
pub fn start_line(models: Str, rows: [Text]) -> BrowserTab {
  tab = open_tab("/")
  import_line(tab, models, rows)
  tab.click("Start changeover")
  tab
}

pub fn rename_models(tab: BrowserTab, pairs: [(Str, Str)]) {
  for button in ["Setups", "Add or rename models"] { tab.click(button) }
  for (from, to) in pairs { enter(tab, "Name of model {from}", to) }
  tab.click("Done")
}

// Takes the open changeover to its end with no held beat, and leaves it open.
pub fn complete(tab: BrowserTab) {
  all_done = css(".blocking header button")
  while not tab.is_visible("Close changeover") {
    if tab.is_visible(all_done) { tab.click(all_done) } else { tab.press("n") }
  }
}

pub fn complete_and_close(tab: BrowserTab) {
  tab.click("Line")
  complete(tab)
  tab.click("Close changeover")
}

pub fn abandon(tab: BrowserTab, after: [Text] = []) {
  for button in after + ["Abandon", "Abandon it"] { tab.click(button) }
}

// Abandons the sample with the nest swapped, and the side panels only fetched.
pub fn abandon_with_nest_swapped() -> BrowserTab {
  tab = start()
  abandon(tab, after: [
    "Fetch Base pallet nest at Cabinet",
    "Fetch Side panels at Cabinet",
    "Next beat",
    "Swap Base pallet nest at Cabinet",
  ])
  tab
}

// Edits the text in storage, as another tab or an earlier version might have written it. "draft"
// has the setups, and "logbook" has the changeovers.
pub fn edit_stored(tab: BrowserTab, key: Str, from: Str, to: Str, is_heard: Bool = true) {
  saved = tab.stored(:unsent, key) else panic("it wasn't saved")
  expect saved.contains(from)
  tab.store(:unsent, key, saved.replace(from, to), is_heard: is_heard)
}

pub const unreadable = "[oops"

pub fn damage_stored(tab: BrowserTab, key: Str) { tab.store(:unsent, key, unreadable) }
