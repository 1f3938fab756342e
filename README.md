# Assembly Line Changeover

A web page that guides a washing machine line from one model to the next. It derives the work from the differences between the two models' setups, follows the last old unit down the line, and reports which stations held the line up. It has no server, and saves everything in the browser.

It's written in Stet, whose pages are experimental. It has been tried only in Chromium.

    stet run --watch    # serves the page, and needs Node 22.15 or later
    stet test           # runs the tests, some of them in Chromium
    stet prove          # proves the claims

## Using it

The first visit has a made-up line of eight stations. Press **Watch a rehearsal** to see a pretend crew change it over. You can take over at any point, and a rehearsal isn't saved.

1. **Setups.** The planner puts the stations in order, and enters each model's fixtures, parts and settings, with the time that each takes to change. Setups can also go to and from a spreadsheet, as CSV.
2. **Plan.** This lists what can be fetched early and what needs the station empty. A chart forecasts the output that each width of gap would lose. If a few setters share the work, it shows who goes where.
3. **Line.** The supervisor calls one beat at a time, by the button or the N key, and ticks off steps as the gap passes, one by one or a station at a time. Undo takes back a mistaken beat, tick, send or All done.
4. **Report.** This ranks the stations that held up the line, lists the steps that they still had open, and draws the changeover beat by beat. The last ten closed changeovers are kept, apart from any that had no beats.

## Ticking off a whole station

On Line, a station's card has **All done** while the station has a step left. One press ticks its remaining steps, fetching and changes alike. It asks nothing, calls no beat, never ticks another station's step, and never unticks.

- **It keeps the rules on when a change can be ticked.** If the last old unit hasn't left the station, or it's waiting for a setter, the press ticks just the fetching, and the button's tip says why. With nothing left to fetch there, the button is dimmed and does nothing.
- **Its ticks are like any others.** Each can be unticked by itself, a setter whose station is finished moves on, and beats that were already held stay in the report.
- **One Undo takes back the whole press,** and puts the ticks and the setters back as they were, even after a reload or in another tab.
- **In a rehearsal** it takes over from the crew, who still tick one step at a time.
- When the button goes, the keyboard's focus stays on the card.

## Sharing a few setters

**Setters** on Plan takes a whole number from 1 to 20, and is saved like the gap. Blank means a crew at every station, and then none of this section applies. A changeover keeps the number that it started with.

- **The forecast** has the first beat at 0 s, and beats come evenly, held or not. Stations with changes are begun in the line's order, each as soon as it's empty and a setter is free. The lowest-numbered free setter does all its changes. Work that ends exactly on a beat is in time for it.
- **Plan** shows and prints each setter's route, or that they're spare. It names the fewest setters that would hold the line no longer than a crew at every station would, at this gap, or says that 20 aren't enough.
- **On Line,** a station needs a setter while it's empty and has a change left, fetched or not. Without one it's waiting, and its changes can't be ticked. Fetching and unticking need no setter.
  - A setter is free once their station's last change is ticked. Free setters go at once to waiting stations, the lowest number to the earliest in the line. That includes a station that an untick reopens.
  - **Send a setter,** on a waiting station's card, brings any setter there. The station that they leave keeps its ticks, and waits. Nothing else takes a setter off unfinished work.
  - Undo takes back a send too, and always puts the setters back where they were.
- **A rehearsal** that's left alone follows the routes, and holds as forecast. After someone takes over, Play still completes it.
- **The report** charges a hold to the station that wasn't ready, even if it was kept waiting. It also lists the stations that waited, in the line's order, with the number of beats that left each waiting, held or not. The timeline marks those beats, and the download has them in a last column.

## Keeping a wrong setup off the line

- **A field saves what it shows** at Enter, when it's left, and when the page is hidden or left. Closing the list of models by Escape counts as leaving its field.
- **Choosing one model never changes the other,** which is dimmed in the list. Swap the models turns the changeover round.
- **An arrow points from old to new,** in any script. The old value or model is drawn whole on its left and the new one whole on its right, and a long one wraps on its own side. Saved and exported text gains no characters.
- **A new item** gives every model that's off screen the value entered for the model to change from, even a blank. If there are such models, the form says so.
- **An import** keeps every station and item in the file's order, or changes nothing. A file in which a station comes back after another is refused, naming that row and the station. Blank rows don't separate a station's rows.
- **Replacing all the setups** asks first, and says how many stations will be replaced. That goes for Import CSV, Start an empty line and Load the sample line. A file that's refused asks nothing.
- **A doubtful line is confirmed before Start.** A plan takes it that every station is set up for the model to change from. Plan and Line warn if the last complete changeover was to another model, if Line was listing corrections when it was closed, or if abandoned ones have since changed a station. The reasons show together.
  - The warning names the corrected stations and items in the order that Line had, without values. That lasts while it's the last complete changeover kept, and later edits neither raise nor clear it.
  - It lists the abandoned changes as their own plans had them, with the oldest changeover first and each in the line's order. It leaves out what was only fetched.
  - It adds no steps to the plan.
  - A changeover can't be started until the supervisor ticks the box on Line, though a rehearsal can. The tick is for that model, that warning and that Start alone.
- **Plan warns of where an open changeover leaves the line,** complete or not, and on paper too. It names the new model, as the setups now call it, unless that's the model to change from or both choices are still that changeover's.
  - A renamed model is the same model, and so is one that's removed and then added or imported under its name. Another that was there at Start doesn't become it by taking that name.
- **A correction after Start is shown on Line.** The changeover keeps its plan, and beats go on. But while the setups for its own two models call for other changes, Line warns until it's closed. If it's complete by then, the line is in doubt.
  - The warning names each such station and item, with the value that the new model now needs, or "Not used". If either model is gone from the setups, it says that instead.
  - Seconds, order, the gap, a model's new name and which models are chosen on Setups don't raise it.

## Limits

- The belt moves as one piece, so a station that isn't ready holds the whole line.
- Parts and settings wait for an empty station, as fixtures do.
- Any setter can do any change, two never share a station, and walking isn't counted. Nor is fetching.
- A hold counts only when a beat is called. A long wait with no press isn't in the report.
- Removing a station, an item or a model doesn't ask, and relies on Undo. That lasts until a reload, or until another tab saves the setups or a field on Plan.
- A new item that's half entered is dropped when its screen, station or models change.
- Ten reports are kept, and the warning before Start knows only of those ten changeovers.
- One person uses a browser at a time. Its storage has no lock, so of two presses in different tabs within about 5 ms, one can be lost.
- An open changeover's stations and items are matched to the setups by name, so renaming one that has a change raises the warning about a correction. It then lists the new name with its value, and the old one as "Not used". A change of case or spacing isn't a new name.
- A value that's the same for both models, and is corrected for both, calls for no change and raises no warning.
- An import reads missing cells as blanks, and refuses an empty last column.
- A typed "Not used" is a value, and look-alike characters differ.
- Clicking a station's dots picks it up.
- High-contrast mode spoils the charts, and N needs a Latin keyboard layout.
- An earlier version of the page drops the corrections that closed changeovers keep, and one that it closed has none. An older one can't read changeovers once one has a press of All done. One from before setters also drops their number, and can't read a send. So reload every open tab after this update.
- A changeover that an earlier version started may find its old model by name, so renaming that model makes Line say that it's gone, and Plan warn. It also takes any model that has a removed one's name for that one.

## Its rules

### Proved

These hold for every line, gap and number of setters, and every order of beats, ticks, sends and presses of All done. The claims are in site/src/rules, apart from the two in site/src/app.stet.

| The plan | File |
|-|-|
| Choosing a model in one list never changes the other's. It takes effect unless it's the other list's model. That the lists call this, and dim that model, is only tested. | setups.stet |
| Each item whose value differs between the models gives one change at its station. Nothing else gives a change. | plan.stet |
| Each change has one step that needs the station empty. It has a second, to fetch early, just when it brings a new fixture or part. | plan.stet |
| The setters' routes cover each station that has changes once, for as long as its changes take. They never put a setter at two stations at once, or at one that's forecast to have a unit in it. The rest of the forecast is only tested, including the holds that it shows. | forecast.stet |

| The line | File |
|-|-|
| Units keep their exact order. A move takes each one place forward, and the gap keeps its width. | belt.stet |
| No fixture, part or setting is ticked as changed before the last old unit has left its station. | changeover.stet |
| No new unit enters a station that has a step left, and no changeover is complete with a step left. | changeover.stet |
| No new fixture or part is ticked as fitted before it's ticked as fetched. | changeover.stet |
| A station is ready just when it's empty and has no step left. | changeover.stet |
| Until the changeover is complete, a beat moves the line unless the station in front of the first new unit has a step left. | changeover.stet |
| The rules never jam the line. Anything can be fetched, and then fitted once its station is empty and has a crew or a setter. While the line is held there's always a step that can be ticked, however setters were sent. | changeover.stet |
| All done finishes an empty station that has a crew or a setter. At any other, it ticks just the fetching. It never ticks another station's step, unticks anything or calls a beat. | changeover.stet |
| The reason that's given for a locked step, or for All done leaving the changes, is true. | changeover.stet |
| Only a beat moves the line, and a tick or an untick changes no other step. A press is recorded if the rules allow it, and otherwise changes nothing. | journal.stet |
| Undo takes back exactly the last beat, tick, untick, send or whole press of All done, and puts the setters back too. | journal.stet |

| Setters on the line, if a number is given | File |
|-|-|
| No setter is at two stations, no station has two setters, and no station waits while a setter is free. | setters.stet |
| A station has a setter, or waits for one, just when it's empty and has a change left. No change is ticked without a setter. | changeover.stet |
| Only a send or an Undo takes a setter off unfinished work. | changeover.stet |
| The lowest-numbered free setter goes to the earliest waiting station. | journal.stet |
| Any setter can be sent to a waiting station, and to no other. A send moves just that setter. | journal.stet |

| Warnings | File |
|-|-|
| The line is in doubt just when the last complete changeover was to a model other than the one to change from or was closed with corrections, or an abandoned one has since changed a station. Only the ten that are kept count. | leftovers.stet |
| The warning has just the changes that those abandoned changeovers made, with the values that their plans had. Their order is only tested. | leftovers.stet |
| If a complete changeover is closed with corrections, the line is in doubt for just those stations and items, in their order, whatever the setups say next. That they're the ones that Line was listing is only tested. | logbook.stet |
| No changeover starts while the line is in doubt, unless that same doubt has been confirmed. The box that confirms it, and when that clears, are only tested. | logbook.stet |
| There's a warning about the open changeover unless the model to change from is its new one, or both choices are its own, whatever they're called. That's for models that were there at Start. Models added since, the name that it gives and Plan's showing it are only tested. | leftovers.stet |
| If no correction is found after Start, the plan has every change that the setups call for, and no other. Seconds and order aren't compared. The items and values that the warning lists are only tested. | corrections.stet |

| The report | File |
|-|-|
| Each held beat is charged to the station that wasn't ready, and the worst station is ranked first. The stations' holds add up to the total. | report.stet |
| The counts of beats and lost units, and each station's beats in the timeline, match what was recorded. So do the steps that the line waited for, and how long it waited for each. | report.stet |
| The beats that left each station waiting for a setter match what was recorded. The list, the timeline's marks and the download's column that show them are only tested. | report.stet |

| Keeping work | File |
|-|-|
| Start takes its plan from the setups, and never replaces an open changeover. | logbook.stet |
| A changeover is rebuilt from its own plan, gap, number of setters and recorded presses. Saving those in the browser, and reading them back, are only tested. | journal.stet |
| Beats, ticks, sends, All done and Undo never alter the open changeover's plan, or a closed changeover. Closing keeps the last ten that had a beat. | logbook.stet |
| The code that saves changeovers is never called during a rehearsal. For Start and Close, which a rehearsal doesn't offer, that's checked on every call. That nothing else saves them is only tested. | app.stet |
| The code that puts another line in place of the setups is called only after a question has been answered yes. What the question says, and that nothing else replaces them, are only tested. | app.stet |

The claims rest on three definitions, which are worth reading against SPEC.md. The page never runs them, and they call none of its code.

- `Plan.calls_for`, in plan.stet, says which steps there are.
- `last_old_place` and `first_new_place`, in belt.stet, say where the units are.
- rulebook.stet says what each beat, tick, send and All done does.

### Where the proofs stop

- They cover the rules, and not the screens. Apart from the two claims in app.stet, nothing proves that a button or field does the right thing, that Start uses what's on screen, or that the page draws the right answer. REVIEWS.md has the bugs that were found there.
- The warnings have to find an earlier plan's models in today's setups, and tell which names are the same. That's only tested.
- A changeover's claims are about its own plan. They don't say that the line began set up for the outgoing model, or that anyone acts on a correction.
- The claims in app.stet assume Stet's experimental model of a page's state.
- They're about calls that return. Only `Belt.slot` is also proved never to panic.
- A saved changeover that's been edited by hand can have presses that the rules refuse. Those do nothing, and so does the Undo that removes one.
- The page knows only the beats that were called and the steps that were ticked. It can't tell where the units really are, or whether the work was really done.

### Checked as the page runs

The limits on the gap, on setters and on seconds, and that a name isn't blank, are checked on what's typed, imported or read from storage. Each edit and import is checked for a newly repeated name, each press on Line for whether the tab was showing the changeovers that are saved, and Start for the setups too.

### Only tested

- The Line and Report screens, against a plain model of the belt, through whole changeovers with two tabs, reloads and Undo, with and without setters and All done. The tabs take turns, or one misses the other's save.
- Editing, against a plain sheet, which includes what a new item gives the models that are off screen.
- CSV, by reading back generated setups, and that an import keeps a generated file's order or refuses it.
- That each field outside a form keeps its text when the page is left, has saved what it shows after Enter or Tab however often the page was hidden, and never saves it for another model, item or station. One that only has the focus never overwrites another tab's save.
- When the warning about earlier changeovers shows, including the match of their models to the setups, and that Start then waits for the box.
- The list of corrections and its order, against a plain sheet under generated edits.
- The forecast's holds and routes, the advised gap and the fewest setters, against a plain model that goes a second at a time, on generated lines.
- That a rehearsal follows the forecast, and that Play completes one after generated beats, ticks, sends and presses of All done.
- That All done leaves a changeover, and a rehearsal's crew, just as ticking the station's boxes one by one would, on generated lines. When its button shows or is dimmed is tested against the plain model of the belt.
- Where each arrow and its two sides are drawn, by measuring them in Chromium. In Report's list of changeovers, only the marks that set the direction are checked.
- By examples: tidying what's typed, all wording, the report's headline, times and download, the order of tied stations, saving, use by keyboard, which model the next changeover starts from, and the rest of what the page draws.

## Where the brief was silent

- The gap is from 1 to 99 slots, and keeps its width.
- Times in the report are beats multiplied by the seconds per beat, and don't come from a clock.
- New fixtures and parts are fetched early. There's nothing to fetch for a removal or a setting.
- Values are compared as text. Extra spaces and invisible characters are dropped as a value is entered, but case counts, since mA isn't MA. A blank means that the model doesn't use the item.
- A changeover keeps the plan that it started with, whatever is edited later. Closing a complete one makes its new model the one to change from next, even if that's been renamed or imported again. If it's gone from the setups, or they can't be read, the page says so and leaves them alone.
- A correction is any difference in a change's kind, old value or new value, or a change that's added or dropped. Corrections are listed in the setups' order, followed by planned items that the setups no longer have, as "Not used". None is shown in a rehearsal, or while the setups can't be read.
- Corrections are kept at Close only if Line is listing them, so not if it says that a model is gone. Like any doubt, they aren't shown while the next changeover is open.
- A station waits in a beat if it's waiting just after that beat is called. A wait that begins and ends between two beats isn't counted.
- The fewest setters are judged by the total of held beats, wherever they fall.
- Setters is hidden while there's nothing to change, as the gap is. An import leaves it alone.
- In a rehearsal, a setter who's sent elsewhere starts there at once. The change that they left takes its whole time again.
- All done never sends a setter.
- The box before Start also clears on a reload, on leaving Line, and after a rehearsal.
- If another tab changes the number of stations while the question about replacing them is up, it's asked again.
- If a tab has missed another's save of a changeover, its next press on Line isn't recorded, and nor is a Start if it has missed a change to the setups, or the Close of a complete changeover if that change alters which items are corrected. It catches up, and says so.
- Two models, two stations, or two items at one station can't share a name, whatever its case or spacing. Any that an earlier version let through stay until they're renamed.

## The code

site/src/rules has plain types and functions, site/src/state has what's stored, and site/src/views draws it. A changeover is saved as a journal of beats, ticks, sends and presses of All done, and is rebuilt by putting those through the proved rules again. The setters' places follow from those, and aren't saved.

The page uses Stet's look, data_table, sortable, undo, uploads, icons, dialog, toasts, tabs, menus, tooltips and shortcuts. It leaves out these parts:

- data_table's grid, since ordinary fields are easier to discover and to use by touch.
- data_table in the warnings, which are plain lists with a line for each item.
- diff_view, which compares prose and code, where this page compares pairs of values.
- combobox, since values are free text and a line has few models.
- zoomable and panes, since the line only needs to scroll sideways and nothing needs resizing.
