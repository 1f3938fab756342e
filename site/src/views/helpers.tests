import test_tabs { BrowserTab, css, open_tab }

pub fn open_screen(name: Str) -> BrowserTab {
  tab = open_tab("/")
  tab.click(name)
  tab
}

pub fn start() -> BrowserTab {
  tab = open_tab("/")
  tab.click("Start changeover")
  tab
}

// Returns the beat, the beats held and the steps done.
pub fn tally(tab: BrowserTab) -> List<Text> { tab.texts(css(".tally dd")) }

pub fn ready_cabinet(tab: BrowserTab) {
  for item in ["Base pallet nest", "Side panels"] {
    tab.click("Fetch {item} at Cabinet")
    tab.click("Swap {item} at Cabinet")
  }
}

pub fn enter(tab: BrowserTab, field: Str, text: Str) {
  tab.type(field, text)
  tab.press("enter")
}

pub fn plan_with(setters: Int, gap: Int) -> BrowserTab {
  tab = open_screen("Plan")
  enter(tab, "Setters", "{setters}")
  enter(tab, "Empty slots", "{gap}")
  tab
}

pub fn start_with(setters: Int, gap: Int, beats: Int = 0) -> BrowserTab {
  tab = plan_with(setters, gap)
  for button in ["Line", "Start changeover"] { tab.click(button) }
  for _ in 0..beats { tab.press("n") }
  tab
}

// Returns each station that has a setter or is waiting, on which the cards and the belt agree.
pub fn places(tab: BrowserTab) -> Text {
  on_belt = tab.texts(css(".gantry:has(.post span) :is(strong, .post span)")).join(" ")
  on_cards = tab.texts(css("article:has(.staffing .badge) :is(h3, .staffing .badge)")).join(" ")
  expect on_cards == on_belt
  on_belt
}

pub fn send_first_setter(tab: BrowserTab, from: Str, to: Str) {
  tab.click("Send a setter to {to}")
  tab.click("Setter 1, from {from}")
}

pub fn planned_changes(tab: BrowserTab) -> List<Text> {
  tab.click("Plan")
  tab.texts(css(".fit .words"))
}

pub fn choose_csv(tab: BrowserTab, contents: [u8]) {
  tab.add_file("line.csv", "text/csv", contents)
  tab.type("Import CSV", "line.csv")
}

pub fn import_csv(tab: BrowserTab, contents: [u8]) {
  choose_csv(tab, contents)
  tab.click("Replace them")
}

// Takes the open changeover to its end with no held beat, and leaves it open.
pub fn complete(tab: BrowserTab) {
  all_done = css(".blocking header button")
  while not tab.is_visible("Close changeover") {
    if tab.is_visible(all_done) { tab.click(all_done) } else { tab.press("n") }
  }
}
