# Assembly Line Changeover

This web page guides a washing machine line from building one model to building the next. A planner enters what each model needs at each station, and the page derives the work from the differences. A supervisor then follows the last old unit down the line and ticks off that work. Afterward, a report shows which stations held the line up.

The page has no server, and saves everything in the browser.

## The words it uses

- The **setups** list each station's **items**, which are its fixtures, parts and settings. An item has a value for each model.
- A **change** is an item whose value differs between the old model and the new. It needs its station to be empty, though a new fixture or part can be **fetched** early. Each fetch and each change is a **step** to tick off.
- A **beat** is one cycle of the line, in which the belt carries every unit one station forward.
- The **gap** is the run of empty slots between the last old unit and the first new one. A station is changed while the gap passes through it.
- A **hold** is a beat in which nothing moves, because the first new unit has reached a station that isn't ready. Each empty slot and each hold costs one unit of output.
- A **setter** is a person who makes the changes. Either a few setters share the line, or every station has its own crew.
- A changeover is **complete** once the first new unit is off the line. It's **open** from Start until it's closed, and one that's closed before it's complete is **abandoned**.

## Running it

The page is written in Stet, whose pages are experimental. Run these commands in the project's top folder.

    stet run --watch    # serves the page at http://127.0.0.1:8080, and needs Node 22.15 or later
    stet test           # runs the tests, some of them in Chromium
    stet prove          # proves the claims

A first visit has a made-up line of eight stations. Press **Watch a rehearsal** to see a pretend crew change it over.

## A first changeover

Save this as line.csv. It changes a line of two stations from Alpha to Beta, and Seconds is how long each item takes to change.

```csv
Station,Kind,Item,Seconds,Alpha,Beta
Drum,Fixture,Cradle,150,C-1,C-2
Drum,Part,Bearing,30,BK-6,BK-6
Door,Setting,Torque,30,24 Nm,30 Nm
```

These steps begin on a first visit, which has a gap of 2 and beats of 60 seconds. If you've started the rehearsal, press **End rehearsal** first.

1. Open **Setups**, press **Import CSV** and choose the file. Press **Replace them**.
2. Open **Plan**. Its steps are Fetch Cradle, Swap Cradle and Set Torque. The bearing makes no step, since both models use the same one. The cradle takes longer than the gap's two beats, so Plan says "Expect the line to be held for 1 beat. A gap of 3 would keep it moving." Leave the gap as it is.
3. Open **Line**, and press **Start changeover**. Tick **Fetch Cradle**, which can be done while Alpha is still running.
4. Press **Next beat** twice, which empties Drum and then Door. Tick **Set Torque**.
5. Line now says "Drum has 1 step left", so the first Beta can't enter. Press **Hold a beat**, and then tick **Swap Cradle**.
6. Press **Next beat** three times, and Line says "Changeover complete".
7. Press **See the report**. It's headed "Drum held up the line". The changeover took 6 beats, of which 1 was held, waiting for Swap Cradle. It lost 3 units, which are 2 to the gap and 1 to the hold.
8. Go back to **Line**, and press **Close changeover**. The next changeover is now from Beta to Alpha.

## Rules and limits

Only the rules under **Proved** are proved. Each such list names the files that have its claims, which are in site/src/rules, apart from site/src/app.stet. [How far it's checked](#how-far-its-checked) says where the proofs stop, and what's only tested.

### Setups

On Setups, the planner puts the stations in order, enters their items, and chooses the two models.

- Values are compared as text. Extra spaces and invisible characters are dropped as a value is entered, but case counts, since mA isn't MA. Characters that only look alike differ.
- A blank means that the model doesn't use the item, and is shown as "Not used". If those words are typed, they're a value like any other.
- A name can't be blank. Two models, two stations, or two items at one station can't share a name, whatever its case or spacing.
- Each list of models dims the one that the other list has. Swap the models turns the changeover round.
- A new item gives every model that's off screen the value entered for the model to change from, even a blank. If there are such models, the form says so.
- A new item that's half entered is dropped when its screen, station or models change.
- Removing a station, an item or a model doesn't ask, and relies on Undo. That lasts until a reload, or until another tab saves the setups or a field on Plan.
- Clicking a station's dots picks it up.

**Proved** in setups.stet:

- Choosing a model in one list never changes the other's. It takes effect unless it's the other list's model. That the lists call this, and dim that model, is only tested.

### Importing and replacing the setups

Setups can go to and from a spreadsheet, as CSV.

- An import keeps every station and item in the file's order, or changes nothing. A file in which a station comes back after another is refused, naming that row and the station. Blank rows don't separate a station's rows.
- An import reads missing cells as blanks, and refuses an empty last column.
- Export CSV doesn't guard codes such as MAR12, which a spreadsheet might turn into dates. That hasn't been tried in a spreadsheet.
- Import CSV, Start an empty line and Load the sample line each ask first, and say how many stations will be replaced. If another tab changes that number meanwhile, they ask again. A file that's refused asks nothing.

**Proved** in app.stet:

- The code that puts another line in place of the setups is called only after a question has been answered yes. What the question says, and that nothing else replaces them, are only tested.

### The plan and its forecast

Plan lists what can be fetched early and what needs the station empty. Its chart forecasts the output that each width of gap would lose.

- The gap is from 1 to 99 slots. Setters takes a whole number from 1 to 20, and a blank means a crew at every station. Both are saved, and both are hidden while there's nothing to change. An import leaves them alone.
- The forecast has the first beat at 0 s, and beats come evenly, held or not. Work that ends exactly on a beat is in time for it. Fetching and walking aren't counted.
- With setters, the forecast begins the stations that have changes in the line's order, each as soon as it's empty and a setter is free. The lowest-numbered free setter does all its changes.
- With setters, Plan shows and prints each one's route, or that they're spare. It names the fewest that would hold the line no longer than a crew at every station would, at this gap, or says that 20 aren't enough. That goes by the total of held beats, wherever they fall.

**Proved** in plan.stet and forecast.stet:

- Each item whose value differs between the models gives one change at its station. Nothing else gives a change.
- Each change has one step that needs the station empty, whether it's to a fixture, a part or a setting. It has a second, to fetch early, just when it brings a new fixture or part. So there's nothing to fetch for a removal or a setting.
- The setters' routes cover each station that has changes once, for as long as its changes take. They never put a setter at two stations at once, or at one that's forecast to have a unit in it. The rest of the forecast is only tested, including the holds that it shows.

### The line

On Line, the supervisor calls one beat at a time, by the button or the N key, and ticks off steps as the gap passes.

- The belt moves as one piece, so a station that isn't ready holds the whole line.
- A changeover keeps the plan, the gap and the number of setters that it started with, whatever is edited later.
- Closing a complete changeover makes its new model the one to change from next. If that's gone from the setups, or they can't be read, the page says so and leaves them alone.

**Proved** in belt.stet, changeover.stet, journal.stet and logbook.stet:

- Start takes its plan from the setups, and never replaces an open changeover.
- Units keep their exact order. A move takes each one place forward, and the gap keeps its width.
- No fixture, part or setting is ticked as changed before the last old unit has left its station.
- No new unit enters a station that has a step left, and no changeover is complete with a step left.
- No new fixture or part is ticked as fitted before it's ticked as fetched.
- A station is ready just when it's empty and has no step left.
- Until the changeover is complete, a beat moves the line unless the station in front of the first new unit has a step left.
- The rules never jam the line. Anything can be fetched, and then fitted once its station is empty and has a crew or a setter. While the line is held there's always a step that can be ticked, however setters were sent.
- The reason that's given for a locked step, or for All done leaving the changes, is true.
- Only a beat moves the line, and a tick or an untick changes no other step. A press is recorded if the rules allow it, and otherwise changes nothing.
- Undo takes back exactly the last beat, tick, untick, send of a setter or whole press of All done, and puts the setters back too.

### All done

A station's card has All done while it has a step left. One press ticks all that can be ticked there, and asks nothing.

- If it has to leave the changes, the button's tip says why. With nothing left to fetch there either, the button is dimmed and does nothing.
- Its ticks are like any others. Each can be unticked by itself, a setter whose station is finished moves on, and beats that were already held stay in the report. It never sends a setter.
- When the button goes, the keyboard's focus stays on the card.

**Proved** in changeover.stet:

- All done finishes an empty station that has a crew or a setter. At any other, it ticks just the fetching. It never ticks another station's step, unticks anything or calls a beat.

### Setters on the line

These rules apply only if Plan had a number of setters at Start.

- Any setter can do any change. Fetching and unticking need no setter.
- A setter is free once their station's last change is ticked. Free setters go at once to waiting stations, including one that an untick reopens.
- A waiting station's card has Send a setter. The station that they leave keeps its ticks, and waits.

**Proved** in setters.stet, changeover.stet and journal.stet:

- No setter is at two stations, no station has two setters, and no station waits while a setter is free.
- A station has a setter, or waits for one, just when it's empty and has a change left, fetched or not. No change is ticked without a setter.
- Only a send or an Undo takes a setter off unfinished work.
- The lowest-numbered free setter goes to the earliest waiting station.
- Any setter can be sent to a waiting station, and to no other. A send moves just that setter.

### Rehearsals

- A rehearsal isn't saved. Its crew tick one step at a time, and if they're left alone they follow the routes and hold the line as forecast.
- You can take over at any point, by a beat, a tick, a send, All done or Undo. Play still completes it afterward.
- A setter who's sent elsewhere starts there at once. The change that they left takes its whole time again.

**Proved** in app.stet:

- The code that saves changeovers is never called during a rehearsal. For Start and Close, which a rehearsal doesn't offer, that's checked on every call. That nothing else saves them is only tested.

### Corrections after Start

While the setups for the open changeover's own two models call for other changes than its plan has, Line warns of it until it's closed. Beats go on meanwhile.

- A **correction** is any difference in a change's kind, old value or new value, or a change that's added or dropped. Seconds, order, the gap, a model's new name and which models are chosen on Setups don't count. Nor does a value that's the same for both models, and is corrected for both.
- The warning names each such station and item in the setups' order, with the value that the new model now needs, or "Not used". Planned items that the setups no longer have follow, as "Not used".
- Stations and items are matched to the setups by name, so renaming one that has a change raises the warning. It then lists the new name with its value, and the old one as "Not used". A change of case or spacing isn't a new name.
- If either model is gone from the setups, the warning says that instead. There's no warning in a rehearsal, or while the setups can't be read.
- Closing a complete changeover keeps the corrections that Line is listing, so it keeps none if Line says that a model is gone.

**Proved** in corrections.stet and logbook.stet:

- If no correction is found, the plan has every change that the setups call for, and no other. Seconds and order aren't compared. The items and values that the warning lists are only tested.
- If a complete changeover is closed with corrections, the line is in doubt for just those stations and items, in their order, whatever the setups say next. That they're the ones that Line was listing is only tested.

### Doubt before Start

A plan takes it that every station is set up for the model to change from. If closed changeovers put that in **doubt**, Plan and Line give all the reasons together, and the supervisor has to tick a box on Line before Start.

- The warning adds no steps to the plan, and isn't shown while a changeover is open.
- It names corrected stations and items without their values.
- It lists abandoned changes with the oldest changeover first, and each in the line's order. It leaves out what was only fetched.
- A rehearsal needs no tick.
- The tick is for that model, that warning and that Start alone. It also clears on a reload, on leaving Line, and after a rehearsal.

**Proved** in doubts.stet and logbook.stet:

- The line is in doubt just when the last complete changeover was to a model other than the one to change from or was closed with corrections, or an abandoned one has since changed a station. Only the ten that are kept count.
- The warning has just the changes that those abandoned changeovers made, with the values that their plans had. Their order is only tested.
- No changeover starts while the line is in doubt, unless that same doubt has been confirmed. The box that confirms it, and when that clears, are only tested.

### A plan that ignores the open changeover

Plan can warn that the open changeover, complete or not, leaves the line building another model than the plan starts from. It names that model as the setups now call it, and the warning is printed too.

**Proved** in ignored_model.stet:

- There's a warning unless the model to change from is the open changeover's new one, or both choices are that changeover's own, whatever they're called. That's for models that were there at Start. Models added since, the name that it gives and Plan's showing it are only tested.

### Models that are renamed or removed

A renamed model is the same model, and so is one that's removed and then added or imported under its name. If a model that was there at Start takes a removed one's name, there are three answers.

- Close and the doubt before Start take it for the removed one.
- So do the corrections, unless it's the changeover's other model.
- Plan's warning about the open changeover doesn't.

### The report

Report ranks the stations that held up the line, lists the steps that they still had open, and draws the changeover beat by beat.

- Times are beats multiplied by the seconds per beat, and don't come from a clock. A hold counts only when a beat is called, so a long wait with no press isn't in the report.
- With setters, it lists the stations that waited for one, in the line's order, with the number of beats that left each waiting, held or not. The timeline marks those beats, and the download has them in a last column.
- A station waits in a beat if it's waiting just after that beat is called. A wait that begins and ends between two beats isn't counted.

**Proved** in report.stet:

- Each held beat is charged to the station that wasn't ready, even if it was waiting for a setter. The worst station is ranked first, and the stations' holds add up to the total.
- The counts of beats and lost units, and each station's beats in the timeline, match what was recorded. So do the steps that the line waited for, and how long it waited for each.
- The beats that left each station waiting for a setter match what was recorded. The list, the timeline's marks and the download's column that show them are only tested.

### Saving, and other tabs

- A field saves what it shows at Enter, when it's left, and when the page is hidden or left. Closing the list of models by Escape counts as leaving its field.
- Undo on Line still works after a reload, or in another tab.
- A tab that has missed another's save of a changeover doesn't record its next press on Line. It catches up, and says so. The same goes for Start if it has missed a change to the setups, and for closing a complete changeover if that change alters which items are corrected.
- One person uses a browser at a time. Its storage has no lock, so of two presses in different tabs within about 5 ms, one can be lost.

**Proved** in journal.stet and logbook.stet:

- A changeover is rebuilt from its own plan, gap, number of setters and recorded presses. Saving those in the browser, and reading them back, are only tested.
- Beats, ticks, sends, All done and Undo never alter the open changeover's plan, or a closed changeover.
- Closing keeps the last ten changeovers that had a beat.

### Earlier versions of the page

- Reload every open tab after an update. A tab that runs an earlier version may drop the corrections that closed changeovers keep, or the number of setters. It may be unable to read the changeovers once one has a send or a press of All done.
- A changeover that an earlier version closed may have kept no corrections.
- A changeover that an earlier version started may find its old model by name, so renaming that model makes Line say that it's gone, and Plan warn. It also takes any model that has a removed one's name for that one.
- Repeated names that an earlier version let through stay until they're renamed.

### Screens and keyboards

- An arrow points from old to new, in any script. The old value or model is drawn whole on its left and the new one whole on its right, and a long one wraps on its own side. Saved and exported text gains no characters.
- High-contrast mode spoils the charts, and N needs a Latin keyboard layout.
- The page has been tried only in Chromium.

## How far it's checked

### What's proved

The rules that are listed as proved hold for every line, gap and number of setters, and every order of beats, ticks, sends and presses of All done. Their claims rest on three definitions, which are worth reading against SPEC.md. The page never runs them, and they call none of its code.

- `Plan.calls_for`, in plan.stet, says which steps there are.
- `last_old_place` and `first_new_place`, in belt.stet, say where the units are.
- rulebook.stet says what each beat, tick, send and All done does.

### Where the proofs stop

- They cover the rules, and not the screens. Apart from the two claims in app.stet, nothing proves that a button or field does the right thing, that Start uses what's on screen, or that the page draws the right answer.
- The warnings have to find a changeover's models in today's setups, and tell which names are the same. That's only tested.
- A changeover's claims are about its own plan. They don't say that the line began set up for the old model, or that anyone acts on a correction.
- The claims in app.stet assume Stet's experimental model of a page's state.
- The claims are about calls that return. Only `Belt.slot` is also proved never to panic.
- A saved changeover that's been edited by hand can have presses that the rules refuse. Those do nothing, and so does the Undo that removes one.
- The page knows only the beats that were called and the steps that were ticked. It can't tell where the units really are, or whether the work was really done.

### What's checked as the page runs

The limits on the gap, on setters and on seconds, and that a name isn't blank, are checked on what's typed, imported or read from storage. Each edit and import is checked for a newly repeated name. Each press on Line is checked for a save that its tab has missed.

### What's only tested

- The Line and Report screens are compared with a plain model of the belt, through whole changeovers with two tabs, reloads and Undo, with and without setters and All done. That includes when All done shows or is dimmed. The tabs take turns, or one misses the other's save.
- Editing is compared with a plain sheet, which includes what a new item gives the models that are off screen. So are the list of corrections and its order, under generated edits.
- Generated setups are written as CSV and read back. An import has to keep a generated file's order or refuse it.
- Each field outside a form has to keep its text when the page is left, and to have saved what it shows after Enter or Tab, however often the page was hidden. It must never save that for another model, item or station. One that only has the focus must never overwrite another tab's save.
- Page tests check when the doubt before Start shows, and that Start then waits for the box.
- The forecast's holds and routes, the advised gap and the fewest setters are compared with a plain model that goes a second at a time, on generated lines.
- A rehearsal is compared with the forecast, and Play has to complete one after generated beats, ticks, sends and presses of All done.
- All done has to leave a changeover, and a rehearsal's crew, just as ticking the station's boxes one by one would, on generated lines.
- Each arrow and its two sides are measured in Chromium. In Report's list of changeovers, only the marks that set the direction are checked.
- Examples cover the first changeover above, tidying what's typed, all wording, the report's headline, times and download, the order of tied stations, saving, use by keyboard, which model the next changeover starts from, and the rest of what the page draws.

## The code

site/src/rules has plain types and functions, site/src/state has what's stored, and site/src/views draws it. The tests are in .tests files beside the code, and each folder's shared steps are in its helpers.tests.

A changeover is saved as a journal of beats, ticks, sends and presses of All done, and is rebuilt by putting those through the proved rules again. The setters' places follow from those, and aren't saved.

Each of the three warnings has a file of rules and a view, and all find their models through rules/matching.stet.

| Warning | In rules/ | In views/ |
|-|-|-|
| Corrections after Start | corrections.stet | correction_warning.stet |
| Doubt before Start | doubts.stet | doubt_warning.stet |
| A plan that ignores the open changeover | ignored_model.stet | ignored_model_warning.stet |

Keep rulebook.stet, the spec functions and the tests' plain models apart from the code that they check, however alike they look. Otherwise one slip would change both.

The page uses Stet's look, data_table, sortable, undo, uploads, icons, dialog, toasts, tabs, menus, tooltips and shortcuts. It leaves out these parts:

- It doesn't use data_table's grid, since ordinary fields are easier to discover and to use by touch.
- The warnings don't use data_table, since they're plain lists with a line for each item.
- diff_view compares prose and code, where this page compares pairs of values.
- combobox isn't needed, since values are free text and a line has few models.
- zoomable and panes aren't needed, since the line only has to scroll sideways and nothing needs resizing.
