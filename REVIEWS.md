# Reviews

## 2027-01-09, after Undo, the instant Rake and the fitted chart

Two bugs were seen, both in what's shown and touched. No figure was wrong, and no proved rule broke.

### What was tried

The page was tried in Chromium, with a software GPU or none. The six houses and going offline were tried
in tests that aren't committed.

- 600 random drags and button presses over ten tries on the built page, with Undo pressed in the middle
  of some drags. The ledger and the bill always added up, no line of the bill went down, and undoing
  everything gave back the first thermostat and vents.
- Undo after taps and drags of the slider by finger and by mouse, and after held keys.
- Rake and then Hurry in real time, which gave the ticket's $161.51.
- Six houses for 52 weeks, from bare at 26 °C to full and vented at 10 °C, and the bare one for 104 weeks
  on the built page.
- Close-ups, traces, six tries in the comparison, Compare after going offline, and windows from 320 to
  1280 pixels wide.

### Bugs

**1. A close-up leaves out a leaking pond and its red label, when the pond is halfway up the roof.**

- Input: at 1280 by 760, press Lift, and drag three layers into bays 0–2 and 9–11. Open all three vents,
  replay, skip to the week's end, and press "West eave". This is the house of the stain ticket's case 1.
- Right answer: the pond can be seen, with its red label, "Pond 9.9 cm, overlap 7.5 cm". README.md says
  to zoom in "to watch the pond rise past the overlap", and that a close-up's label measures the pond
  that's furthest over its overlap.
- What it did: the story says that a pond stands above the overlap, and the stain drips, but the only
  labels in sight are the dam's and the attic's. The pond is above the top of the picture, and its label
  is 75 pixels above it. At 390 by 800 the label is out of sight too. No view shows this pond's depth.

**2. On a narrow phone, taking hold of the thermostat during a trace turns it down by 7 °C.**

- Input: at 320 by 800 with a touch screen, tap "Trace west stain". While the trace lasts, put a finger on
  the thermostat in the picture, and move it sideways, neither up nor down.
- Right answer: it stays at 21 °C, as it does with the same steps at 344 pixels wide and more. Only a drag
  up or down sets it.
- What it did: the picture jumped 17 pixels down as the trace began, and back up under the finger, and
  the thermostat went to 14 °C. It's the same at 335 pixels wide.

### For the owner to decide

Each of these was seen. They look deliberate, or could fairly be wanted, but could hurt her.

1. **Should Undo refund a slip?** Press Lay and then Undo at Monday 08:00, and skip. The comparison has the
   same house and leak as "Doing nothing", but $352.08 against $256.08. The ticket says "as though she had
   never made it", and the earlier rule says that no line goes down. README.md asks this too.
2. **Should a drag on the snow that's still shown after Rake crack shingles?** Press Rake, and a second
   later drag up the east roof from the snow over the dam, which still looks untouched. That chips the
   ice under it and cracks ten patches, for $100, which Undo can't take back. README.md says that a touch
   goes by the cleared roof, but a finger gets no hint before it lands.
3. **Should a careful drag chip deeper than a quick one?** On Monday at 08:00, drag across the west dam
   from the wall to the eave. In one jump that cracks nothing. In steps of 5 cm it cracks three patches,
   for $30. The story tells her to drag across the ice, "but not down to the shingles".
4. **Should the week's toasts cover what she skipped to see?** For 12 seconds after three skips, they hide
   the comparison's Heating, Ceiling and Total at 1280 by 760. On a phone that's scrolled just far enough
   to reach Skip, one toast hides the total bill, and takes a tap that's meant for Compare. They can be
   dismissed.

### What's called proved

These four slips were planted together in a copy, and all 238 claims were still proved. The program has
none of them. README.md now says that these parts are only tested.

- A replay runs the days before Monday at 10 °C, whatever the thermostat says.
- Every try begins with 1,000 kg of raking on its bill.
- The Rake button doesn't charge for the east side's snow.
- A pond leaks a hundred times as fast.
