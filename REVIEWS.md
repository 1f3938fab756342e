# Reviews

The four bugs below have been fixed, and so has the correction that was forgotten at Close. The owner has left the other cases as they are, and README.md gives them.

## 2027-01-08, of commit 4354bdb

Two bugs were found. Neither breaks a proved rule.

### What was tried

All of it was on the built page, in Chromium.

- Twenty random changeovers, 13 of them to the end, against a model written for this review: 1,268 beats, ticks, unticks, sends, presses of All done, Undos and reloads. The counts, the setters' places and the report's ranking always agreed.
- Double clicks, a held Enter, N behind a dialog, numbers that aren't allowed, and leaving the tab in the middle of typing.
- Imports that were empty, cut short, doubled, in other encodings or separated by semicolons, or that had quotes, formulas, markup, very long names or right-to-left text.
- Full storage and a saved logbook that was cut short. The page says so both times.
- 150 stations, 3,000 items, 10 models, 20 setters and a gap of 99. The slowest thing was opening Plan, at about 2.5 s. A beat and an All done together took under half a second.

Paper, a screen reader and a real phone weren't tried.

### Bugs

**1. With Hebrew or Arabic values, a step's arrow points from the new value to the old.**

- **Input.** Import this file, whose values are "white" for A and "black" for B. Then Start, and call one beat.

      Station,Kind,Item,Seconds,A,B
      Cabinet,Part,Side panels,30,לבן,שחור
      Cabinet,Part,Door,30,أبيض,أسود
      Cabinet,Part,Lid,30,white,black

- **Right answer.** In all three steps the arrow points at black. Values are free text, and the arrow is all that tells the crew which one to fit. A setting doesn't even have a Fetch step to check it against.
- **What it did.** Lid reads white → black. The other two are drawn with black on the left and white on the right, and the arrow still points right, so they read black → white. Plan and the warning about an abandoned changeover do the same, and so does the heading if both models have such names. A setting from `24 نيوتن` to `30 نيوتن` is drawn with both numbers to the left of the arrow. The page's text is in the right order, so this shows only in a picture.

**2. Choosing one model by the arrow keys changes the other model too.**

- **Input.** On a first visit, open Setups, which has Brook 7 kg → Cascade 9 kg. Focus Change from, and without opening its list press Down twice, to reach Brook 7 kg Eco. Go to Line, and Start.
- **Right answer.** Brook 7 kg Eco → Cascade 9 kg, with 29 steps, since Change to was never touched. That's what comes of pressing End instead, which goes straight to the same model.
- **What it did.** It started Brook 7 kg Eco → Brook 7 kg, with 5 steps, which sets the line up for the wrong model. Change to and the heading show the other model, but there's no warning or question.

### For the owner to decide

Each of these was seen. README.md names or implies all but the last two, and they may be deliberate, but each could hurt a user.

1. **A correction is forgotten at Close.** Start the sample, correct Cascade's Base pallet nest to PN-540, finish by the old steps, and close. PN-600 was ticked as fitted, but the plan back to Brook 7 kg has no step for the nest, and no warning. Should the line then be in doubt?
2. **Renaming an item after Start says that it's "Not used".** Rename Base pallet nest to Pallet nest, and Line says that Cascade now needs "Base pallet nest: Not used", beside "Pallet nest: PN-600". A crew could take that as an order to remove it.
3. **Correcting the stations' order after Start raises no warning.** Start with Drum and Door, and then import Prep, Door and Drum. The first beat still says to change Drum now, though by the corrected setups an old unit is in it.
4. **Nor does a value that's corrected for both models.** Change Clinch force from 32 kN to 35 kN for both after Start, and nobody is told to set it.
5. **A half-changed line can be forgotten.** Abandon after All done at Cabinet, and then confirm, start and abandon ten more of one beat each. The warning about Cabinet is gone.
6. **Remove station doesn't ask,** and after a reload Undo can't bring it back.
7. **A file that's cut short is imported.** A last row of `Drum,Fixture,Tub cradle,180,TC-52`, with no cell for the second model, gives "Remove Tub cradle". Should a row with too few cells be refused?
8. **Values that look the same can make a step.** `5 µm` with a micro sign and `5 μm` with a Greek mu give "5 µm → 5 μm". So does `PN-5` with two kinds of hyphen.

## 2027-01-08, a second review, of commit a2179dc

Two more bugs were found. Neither breaks a proved rule. The code hasn't changed since the review above, so its findings stand.

### What was tried

All of it was on the built page, in Chromium, and where the first review didn't look.

- The forecast on 80 random lines, with ties and changes of 0 seconds, against a model written for this review. The holds, chart, advised gap, routes and fewest setters always agreed. So did the beats and downloaded holds of 42 rehearsals.
- Killing the browser just after a press, which lost nothing. Back, a frozen tab, two tabs in the same field, and a rehearsal beside another tab's real changeover.
- Printing Plan and Report to A4 PDFs, and Plan with 60 stations, with 45 changes at one station, and in dark mode. Nothing was cut off on the pages that were looked at.
- Exporting and importing 2,013 items with names and values made of quotes, signs and separators. All came back the same.
- Reordering stations by mouse and keyboard, with an Undo in mid-move. Numbers in German, French and Arabic browsers. Where the focus goes when a beat moves its card.
- Emulated phones from 320 px wide, with double taps and a menu of 20 setters.

A screen reader, a real phone and a spreadsheet program weren't tried. One lead needs the last: Export CSV guards `007` and `1/2` with an apostrophe, but not codes such as `MAR12` and `SEP-21`, which a spreadsheet may save back as dates.

### Bugs

**1. After leaving the page and coming Back, a slip that's put right stays saved.** This is the first review's unconfirmed lead, and it needs no phone.

- **Input.** On the sample's Setups, open Drum. In Bolt torque for Cascade 9 kg, type a 3 in front of `30 Nm`. With the cursor still there, go to another site in the same tab, and press Back. Delete the extra 3, and press Enter. Go to Line, Start, and open Plan.
- **Right answer.** "Set Bolt torque, 24 Nm → 30 Nm", since 30 Nm is what was entered last, and what the field showed after Enter.
- **What it did.** "Set Bolt torque, 24 Nm → 330 Nm", with no warning. Likewise, clearing Cascade's Side panels, leaving, and typing `600 mm graphite` back gives "Clear out Side panels". Empty slots, changed from 2 to 5 and back in this way, shows 2 and starts a gap of 5. Typing a different value after Back is saved properly.

**2. Until a complete changeover is closed, Plan doesn't warn that the line builds another model.**

- **Input.** Start the sample, and complete it. Press See the report, the main button, which leaves it open. The report says Complete. On Setups, choose Brook 7 kg Eco to change to, and open Plan.
- **Right answer.** The warning that the last complete changeover left the line building Cascade 9 kg. README.md says that Plan warns "if the last complete changeover was to another model", and the same plan does get that warning once the changeover is closed.
- **What it did.** It showed Brook 7 kg → Brook 7 kg Eco, with 3 changes, ready to print. Its only notice says "This one is for next time", also after a reload. Next time really needs 17 changes, from Cascade 9 kg, so a crew that fetches by this sheet is missing most of them. Closing the changeover puts Plan right, so it's the sheet that's wrong, and not the next Start. The same notice shows while a changeover is still under way.

### For the owner to decide

Each of these was seen, and none is ruled out.

1. **Typing "Not used" makes a step to fit it.** Those are the page's own words for a blank. Entered for Cascade's Hinge shim, they give "Fetch Hinge shim" and "Swap Hinge shim, HS-2 → Not used", in place of "Remove Hinge shim".
2. **Two clicks can reorder the line.** Click the dots beside Drum without dragging, and then click Door to edit it. Drum moves to after Door. The only sign that a move had begun is a shadow, and the first review's third question shows that an open changeover wouldn't warn.
3. **In high-contrast mode, the report's timeline is blank.** With forced colors emulated, it has only names and beat numbers. Plan's chart loses all but the chosen bar, whose figures are white on pale gray.
4. **The N key calls no beat on a Russian keyboard layout.** The button still works.
