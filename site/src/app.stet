import icons { Icon }
import widgets/dialog
import widgets/tabs
import widgets/toasts
import widgets/tooltips
import ./rules/setups { Setups }
import ./state/floor
import ./state/keys
import ./state/planner
import ./state/screens { Screen }
import ./views/line_screen { LineScreen }
import ./views/plan_screen { PlanScreen }
import ./views/report_screen { ReportScreen }
import ./views/setups_screen { SetupsScreen }

// No button, key or task saves the logbook while a rehearsal is on.
claim before floor.save(_) { floor.rehearsal is none }

// Nothing puts another line in place of the setups until the planner has said yes.
claim before Setups.replace_with(_, _) { dialog.confirm returned true }

// A field saves on `change`, which a browser doesn't send if the page goes while it has the focus.
// So this sends it, for which each SavingField has an id.
task save_typing {
  loop {
    await Window.wait_for(["pagehide", "visibilitychange"])

    // A page that's come Back to may still show a value that another tab has since replaced.
    planner.catch_up()
    for (id, has_focus) in Window.find("input[id]", "id") {
      if has_focus { Window.report_change(id) }
    }
  }
}

view Page() {
  <div on.keydown={keys.press(event)}>
    <header class="top-bar">
      <strong><Icon name={icons.washing_machine}/>"Changeover"</strong>
      <tabs.Tabs
        id="screens"
        aria-label="Screens"
        items={Screen.all}
        selected={screens.current}
        on.select={screens.show(value)}
      >
        view label(screen) { {screen.label} }
      </tabs.Tabs>
    </header>
    <main>
      <tabs.Panel id="screens" class="screen">
        <StorageWarnings/>
        match screens.current {
          :setups => <SetupsScreen/>
          :plan => <PlanScreen/>
          :line => <LineScreen/>
          :report => <ReportScreen/>
        }
      </tabs.Panel>
    </main>
    <dialog.ConfirmDialog/>
    <toasts.ToastList/>
    <tooltips.Tooltips/>
  </div>
}

view StorageWarnings() {
  if planner.readable_line is none {
    <p class="alert danger">"The saved setups couldn't be read, so this is the sample line."</p>
  }
  if floor.is_unreadable {
    <p class="alert danger">"The saved changeovers couldn't be read."</p>
  }
}
