# Reviews

## 2027-01-08, of commit 4354bdb

Two bugs were found. Neither breaks a proved rule.

### What was tried

All of it was on the built page, in Chromium.

- Twenty random changeovers, 13 of them to the end, against a model written for this review: 1,268 beats, ticks, unticks, sends, presses of All done, Undos and reloads. The counts, the setters' places and the report's ranking always agreed.
- Double clicks, a held Enter, N behind a dialog, numbers that aren't allowed, and leaving the tab in the middle of typing.
- Imports that were empty, cut short, doubled, in other encodings or separated by semicolons, or that had quotes, formulas, markup, very long names or right-to-left text.
- Full storage and a saved logbook that was cut short. The page says so both times.
- 150 stations, 3,000 items, 10 models, 20 setters and a gap of 99. The slowest thing was opening Plan, at about 2.5 s. A beat and an All done together took under half a second.

Paper, a screen reader and a real phone weren't tried.

### Bugs

**1. With Hebrew or Arabic values, a step's arrow points from the new value to the old.**

- **Input.** Import this file, whose values are "white" for A and "black" for B. Then Start, and call one beat.

      Station,Kind,Item,Seconds,A,B
      Cabinet,Part,Side panels,30,לבן,שחור
      Cabinet,Part,Door,30,أبيض,أسود
      Cabinet,Part,Lid,30,white,black

- **Right answer.** In all three steps the arrow points at black. Values are free text, and the arrow is all that tells the crew which one to fit. A setting doesn't even have a Fetch step to check it against.
- **What it did.** Lid reads white → black. The other two are drawn with black on the left and white on the right, and the arrow still points right, so they read black → white. Plan and the warning about an abandoned changeover do the same, and so does the heading if both models have such names. A setting from `24 نيوتن` to `30 نيوتن` is drawn with both numbers to the left of the arrow. The page's text is in the right order, so this shows only in a picture.

**2. Choosing one model by the arrow keys changes the other model too.**

- **Input.** On a first visit, open Setups, which has Brook 7 kg → Cascade 9 kg. Focus Change from, and without opening its list press Down twice, to reach Brook 7 kg Eco. Go to Line, and Start.
- **Right answer.** Brook 7 kg Eco → Cascade 9 kg, with 29 steps, since Change to was never touched. That's what comes of pressing End instead, which goes straight to the same model.
- **What it did.** It started Brook 7 kg Eco → Brook 7 kg, with 5 steps, which sets the line up for the wrong model. Change to and the heading show the other model, but there's no warning or question.

### For the owner to decide

Each of these was seen. README.md names or implies all but the last two, and they may be deliberate, but each could hurt a user.

1. **A correction is forgotten at Close.** Start the sample, correct Cascade's Base pallet nest to PN-540, finish by the old steps, and close. PN-600 was ticked as fitted, but the plan back to Brook 7 kg has no step for the nest, and no warning. Should the line then be in doubt?
2. **Renaming an item after Start says that it's "Not used".** Rename Base pallet nest to Pallet nest, and Line says that Cascade now needs "Base pallet nest: Not used", beside "Pallet nest: PN-600". A crew could take that as an order to remove it.
3. **Correcting the stations' order after Start raises no warning.** Start with Drum and Door, and then import Prep, Door and Drum. The first beat still says to change Drum now, though by the corrected setups an old unit is in it.
4. **Nor does a value that's corrected for both models.** Change Clinch force from 32 kN to 35 kN for both after Start, and nobody is told to set it.
5. **A half-changed line can be forgotten.** Abandon after All done at Cabinet, and then confirm, start and abandon ten more of one beat each. The warning about Cabinet is gone.
6. **Remove station doesn't ask,** and after a reload Undo can't bring it back.
7. **A file that's cut short is imported.** A last row of `Drum,Fixture,Tub cradle,180,TC-52`, with no cell for the second model, gives "Remove Tub cradle". Should a row with too few cells be refused?
8. **Values that look the same can make a step.** `5 µm` with a micro sign and `5 μm` with a Greek mu give "5 µm → 5 μm". So does `PN-5` with two kinds of hyphen.
