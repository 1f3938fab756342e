// A field saves when it's left, and a lot can happen before that.
import test_tabs { BrowserTab, css, role }
import ./helpers { enter, import_csv, open_screen, planned_changes }

with test_tabs

test "a value that's typed outlasts a reload, even without Enter" {
  tab = open_screen("Setups")
  tab.type("Clinch force for Cascade 9 kg", "35 kN")
  tab.reload()
  expect tab.value("Clinch force for Cascade 9 kg") == "35 kN"
}

fn open_fields(buttons: [Text]) -> BrowserTab {
  tab = open_screen(buttons[0])
  for button in buttons[1..] { tab.click(button) }
  tab
}

// Finds each field that saves by itself, with no button to press, so that a new one is tested too.
fn self_saving_fields(tab: BrowserTab) -> List<Text> {
  labels = tab.screen().split('<').list()[1..].map(field => "{field.cut(':').0}")
  labels.filter(label => {
    is_behind_dialog =
      tab.is_visible(role(:dialog)) and not tab.is_visible(css("dialog [aria-label=\"{label}\"]"))
    if is_behind_dialog { return false }
    tab.focus(role(:field, label))
    tab.count(css("input:focus")) == 1 and tab.count(css("form input:focus")) == 0
  })
}

const ways_to_fields: List<List<Text>> = [["Setups"], ["Setups", "Add or rename models"], ["Plan"]]

type Leaving = reload | close | hide

test "every field keeps what's typed in it, however the page is left" {
  set_time_limit(120s)
  buttons = ways_to_fields[each(0..ways_to_fields.size)]
  leaving = each(Leaving.reload, :close, :hide)
  witness = open_screen("Setups")
  import_csv(witness, "Station,Kind,Item,Seconds,A,B\nDrum,Part,Bolt,5,M6,M8")
  for button in buttons { witness.click(button) }
  count = self_saving_fields(witness).size
  expect count >= 2
  for at in 0..count {
    tab = open_fields(buttons)
    tab.type(self_saving_fields(tab)[at], "{10 + at}")
    match leaving {
      :reload => tab.reload()
      :close => tab.close()
      :hide => tab.hide()  // A phone may then discard it, with no further event.
    }

    expect witness.value(self_saving_fields(witness)[at]) == "{10 + at}"
  }
}

test "a value that's half typed isn't saved for the other model after a swap" {
  (tab, other) = (open_screen("Setups"), open_screen("Setups"))
  tab.type("Clinch force for Cascade 9 kg", "35 kN")
  other.click("Swap the models")
  tab.press("enter")
  expect other.value("Clinch force for Brook 7 kg") == "32 kN"
}

type Interruption = swap | choose_third | import_another

fn interrupt(tab: BrowserTab, interruption: Interruption) {
  match interruption {
    :swap => tab.click("Swap the models")
    :choose_third => tab.type("Change to", "C")
    :import_another => import_csv(tab, "Station,Kind,Item,Seconds,A,B,C\nDoor,Part,Nut,5,M6,M6,M6")
  }
}

fn exported(tab: BrowserTab) -> Text {
  tab.click("Export CSV")
  tab.downloads().last()?.text() else panic("nothing was exported")
}

test "what's typed goes where it was typed or nowhere, whatever another tab does meanwhile" {
  set_time_limit(120s)
  interruption = each(Interruption.swap, :choose_third, :import_another)
  original = "Station,Kind,Item,Seconds,A,B,C\nDrum,Part,Bolt,5,M6,M6,M6"
  other = open_screen("Setups")
  import_csv(other, original)
  for field in self_saving_fields(other) {
    import_csv(other, original)
    enter(other, field, "77")
    interrupt(other, interruption)
    if_in_time = exported(other)

    import_csv(other, original)
    tab = open_screen("Setups")
    tab.type(field, "77")
    interrupt(other, interruption)
    if_dropped = exported(other)
    tab.press("enter")
    expect [if_in_time, if_dropped].has(exported(other))
    tab.close()
  }
}

test "a field that was left with the focus doesn't bring back its old text over another tab's" {
  (tab, other) = (open_screen("Setups"), open_screen("Setups"))
  field = each("Clinch force for Cascade 9 kg", "Seconds to change Clinch force", "Station name")
  if each(false, true) { tab.type(field, "35") } else { tab.focus(field) }
  tab.hide()
  enter(other, field, "40")
  tab.show()
  expect other.value(field) == "40"
  tab.reload()
  expect other.value(field) == "40" and tab.value(field) == "40"
}

fn look_away(tab: BrowserTab) {
  tab.hide()
  tab.show()
}

test "a slip that's put right after the page was hidden doesn't stay saved" {
  tab = open_fields(["Setups", "Edit Drum"])
  tab.type("Bolt torque for Cascade 9 kg", "330 Nm")
  look_away(tab)
  enter(tab, "Bolt torque for Cascade 9 kg", "30 Nm")
  expect planned_changes(open_screen("Plan")).has("Set Bolt torque 24 Nm → 30 Nm")
  tab.reload()
  expect planned_changes(tab).has("Set Bolt torque 24 Nm → 30 Nm")
}

test "a value that's cleared, and typed back after the page was hidden, isn't cleared out" {
  tab = open_screen("Setups")
  tab.type("Side panels for Cascade 9 kg", "")
  look_away(tab)
  tab.type("Side panels for Cascade 9 kg", "600 mm graphite")
  expect planned_changes(tab).filter(step => step.contains("Side panels"))
    == ["Swap Side panels 540 mm white → 600 mm graphite"]
}

test "Start takes the gap that was typed last" {
  is_put_back = each(true, false)
  tab = open_screen("Plan")
  tab.type("Empty slots", "5")
  if is_put_back {
    look_away(tab)
    enter(tab, "Empty slots", "2")
  } else {
    tab.reload()
  }

  for button in ["Line", "Start changeover"] { tab.click(button) }
  expect tab.is_visible(if is_put_back { "Gap of 2" } else { "Gap of 5" })
}

// Each list has what's typed in one visit to a field, with the page hidden in between. 0 is the
// text that the visit began with, and the other numbers are other texts.
const visits: List<List<Int>> = [[0], [1], [1, 0], [1, 1], [1, 2], [1, 2, 0], [1, 0, 1]]

test "after Enter or leaving it, every field shows and has saved what was typed last" {
  set_time_limit(240s)
  buttons = ways_to_fields[each(0..ways_to_fields.size)]
  key = each("enter", "tab")
  tab = open_screen("Setups")
  import_csv(tab, "Station,Kind,Item,Seconds,A,B\nDrum,Part,Bolt,5,M6,M8")
  for button in buttons { tab.click(button) }
  witness = open_fields(buttons)

  // Labels change with the names, and ids don't.
  ids = self_saving_fields(tab).map(label => tab.attribute(role(:field, label), "id"))
  for at, id in ids {
    field = css("#{id else panic("a field has no id")}")
    for visit in visits {
      first = tab.value(field)
      texts = [first] + List.filled_by(3, n => "{3 * at + n + 1}").filter(text => text != first)
      for count, pick in visit {
        if count > 0 { look_away(tab) }
        tab.type(field, texts[pick])
      }

      tab.press(key)
      last = texts[visit[visit.size - 1]]
      expect (tab.value(field), witness.value(field)) == (last, last)
    }
  }
}

test "passing through a field saves nothing, so it can't erase what the tab has missed" {
  set_time_limit(120s)
  tab = open_fields(ways_to_fields[each(0..ways_to_fields.size)])
  tab.store(:unsent, "draft", "[written by a later version", is_heard: false)
  expect self_saving_fields(tab).size >= 2
  tab.press("enter")
  expect tab.stored(:unsent, "draft") == "[written by a later version"
}

test "no field that only has the focus overwrites a save that the tab has missed" {
  set_time_limit(120s)
  buttons = ways_to_fields[each(0..ways_to_fields.size)]
  tab = open_screen("Setups")
  import_csv(tab, "Station,Kind,Item,Seconds,A,B\nDrum,Part,Bolt,5,M6,M8")
  for button in buttons { tab.click(button) }
  shown = tab.stored(:unsent, "draft")
  for label in self_saving_fields(tab) {
    enter(tab, label, "17")
    unseen = tab.stored(:unsent, "draft")
    for key in ["enter", "tab"] {
      tab.store(:unsent, "draft", shown)
      tab.focus(role(:field, label))
      tab.store(:unsent, "draft", unseen, is_heard: false)
      look_away(tab)
      tab.press(key)
      expect tab.stored(:unsent, "draft") == unseen
    }

    tab.store(:unsent, "draft", shown)
  }
}

test "a name that's turned down is turned down once" {
  tab = open_screen("Setups")
  tab.type("Station name", each("", "Door"))
  for key in ["enter", "tab"] { tab.press(key) }
  expect tab.count(css(".toast")) == 1 and tab.value("Station name") == "Cabinet"
}

test "closing the list of models by Escape leaves the field, and so saves it" {
  name = each("Cascade 9 kg", "Cascade")
  tab = open_fields(["Setups", "Add or rename models"])
  tab.type("Name of model Cascade 9 kg", "Slip")
  look_away(tab)
  tab.type("Name of model Slip", name)
  tab.press("escape")
  tab.click("Plan")
  expect tab.texts(css("h1")) == ["Plan for Brook 7 kg → {name}"]
}
