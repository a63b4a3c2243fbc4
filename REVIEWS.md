# Reviews

## 2027-01-09, after Undo, the instant Rake and the fitted chart

Two bugs were seen, both in what's shown and touched. No figure was wrong, and no proved rule broke.

### What was tried

The page was tried in Chromium, with a software GPU or none. The six houses and going offline were tried
in tests that aren't committed.

- 600 random drags and button presses over ten tries on the built page, with Undo pressed in the middle
  of some drags. The ledger and the bill always added up, no line of the bill went down, and undoing
  everything gave back the first thermostat and vents.
- Undo after taps and drags of the slider by finger and by mouse, and after held keys.
- Rake and then Hurry in real time, which gave the ticket's $161.51.
- Six houses for 52 weeks, from bare at 26 °C to full and vented at 10 °C, and the bare one for 104 weeks
  on the built page.
- Close-ups, traces, six tries in the comparison, Compare after going offline, and windows from 320 to
  1280 pixels wide.

### Bugs

**1. A close-up leaves out a leaking pond and its red label, when the pond is halfway up the roof.**

- Input: at 1280 by 760, press Lift, and drag three layers into bays 0–2 and 9–11. Open all three vents,
  replay, skip to the week's end, and press "West eave". This is the house of the stain ticket's case 1.
- Right answer: the pond can be seen, with its red label, "Pond 9.9 cm, overlap 7.5 cm". README.md says
  to zoom in "to watch the pond rise past the overlap", and that a close-up's label measures the pond
  that's furthest over its overlap.
- What it did: the story says that a pond stands above the overlap, and the stain drips, but the only
  labels in sight are the dam's and the attic's. The pond is above the top of the picture, and its label
  is 75 pixels above it. At 390 by 800 the label is out of sight too. No view shows this pond's depth.

**2. On a narrow phone, taking hold of the thermostat during a trace turns it down by 7 °C.**

- Input: at 320 by 800 with a touch screen, tap "Trace west stain". While the trace lasts, put a finger on
  the thermostat in the picture, and move it sideways, neither up nor down.
- Right answer: it stays at 21 °C, as it does with the same steps at 344 pixels wide and more. Only a drag
  up or down sets it.
- What it did: the picture jumped 17 pixels down as the trace began, and back up under the finger, and
  the thermostat went to 14 °C. It's the same at 335 pixels wide.

### For the owner to decide

Each of these was seen. They look deliberate, or could fairly be wanted, but could hurt her.

1. **Should Undo refund a slip?** Press Lay and then Undo at Monday 08:00, and skip. The comparison has the
   same house and leak as "Doing nothing", but $352.08 against $256.08. The ticket says "as though she had
   never made it", and the earlier rule says that no line goes down. README.md asks this too.
2. **Should a drag on the snow that's still shown after Rake crack shingles?** Press Rake, and a second
   later drag up the east roof from the snow over the dam, which still looks untouched. That chips the
   ice under it and cracks ten patches, for $100, which Undo can't take back. README.md says that a touch
   goes by the cleared roof, but a finger gets no hint before it lands.
3. **Should a careful drag chip deeper than a quick one?** On Monday at 08:00, drag across the west dam
   from the wall to the eave. In one jump that cracks nothing. In steps of 5 cm it cracks three patches,
   for $30. The story tells her to drag across the ice, "but not down to the shingles".
4. **Should the week's toasts cover what she skipped to see?** For 12 seconds after three skips, they hide
   the comparison's Heating, Ceiling and Total at 1280 by 760. On a phone that's scrolled just far enough
   to reach Skip, one toast hides the total bill, and takes a tap that's meant for Compare. They can be
   dismissed.

### What's called proved

These four slips were planted together in a copy, and all 238 claims were still proved. The program has
none of them. README.md now says that these parts are only tested.

- A replay runs the days before Monday at 10 °C, whatever the thermostat says.
- Every try begins with 1,000 kg of raking on its bill.
- The Rake button doesn't charge for the east side's snow.
- A pond leaks a hundred times as fast.

## 2027-01-09, a second look at the same program

Three more bugs were seen, all in what's shown and touched. No figure was seen to be wrong. The review
above still stands, and its bugs weren't tried again.

### What was tried

The built page was tried in Chromium, with a software GPU or none. Touch was emulated, with no real phone.
The houses were tried in tests that aren't committed.

- Tablets, phones on their sides, short and very wide windows, larger text and forced colors. The
  comparison at every width from 630 to 899 pixels, and by keyboard.
- An unsteady finger or mouse, scrolling by finger, a drag that's let go outside the picture, two mouse
  buttons at once, and Enter held on a button.
- Leaving the page and coming back, with and without the browser's cache, and reloading.
- 40 mixed houses for three weeks, for a story that flickers, and 60 with bare bays among full ones for
  twelve weeks, for a pond that reaches the ridge. In all of them, for a trace that blames a patch that's
  downhill of its leak or gave it next to nothing. None of these was found.

### Bugs

**1. From 641 to 768 pixels wide, the comparison's figures have no headings.**

- Input: at 768 by 1024, as on a tablet, skip to the week's end and press Compare. It's the same at 667 by
  375, as on a phone on its side, and with a mouse.
- Right answer: each figure is named, as it is at 640 and at 769 pixels: Layers 9, Open vents 0, and so on
  to Heating $17.91, Ceiling $238.17 and Total $256.08. She compares to learn what each remedy costs.
- What it did: each try is a bare column of "9, 0, 21 °C, 47.7 L, $0.00, $0.00, $0.00, $0.00, $17.91,
  $238.17, $256.08". No heading can be seen anywhere.

**2. A finger that trembles by one pixel on the dam chips through it, and cracks the shingles.**

- Input: at 390 by 800 with a touch screen, pause at Monday 08:00. Put a finger on the west dam at
  (47, 353), move it between x = 46 and x = 48 six times in a quarter of a second, and lift it.
- Right answer: that's one touch, and cracks nothing, as a steady finger there doesn't. The chisel has
  gone nowhere, and the story asks her to chip "but not down to the shingles".
- What it did: four patches cracked, for $40, which Undo can't take back. The week then costs $313.45,
  against $256.08 after the steady touch. It happened at 8 of 12 places along the dam, and with a mouse at
  1280 by 760 at 2 of 12. A real phone may filter out some of the tremble. This is close to question 3
  above, but needs no drag across the ice.

**3. With very large text, the story and the ledger cover the eaves, and take the touches meant for them.**

- Input: set the browser's font size to 24 pixels, which is Chromium's "Very large", and open the page at
  1280 by 760. Click the middle of the stain, each eave's vent, and bays 0 to 2.
- Right answer: the stain is traced, the vents open and the bays gain a layer, as at 16 and 20 pixels.
  The story says to touch the stain, and README.md says to touch a vent and drag across the dam.
- What it did: nothing, for all six clicks. The two notes lie over both dams, both ponds, those vents and
  bays, and the top of the stain. The buttons still work, and a close-up uncovers the pond and most of the
  dam. With ordinary text it's slight: at 1024 by 768 the story covers the start of the west dam's label.

### For the owner to decide

Each of these was seen too. They're numbered on from the four above.

5. **Should a swipe to scroll a phone's page change the house?** At 390 by 800 the bill and Skip are below
   the screen, and a swipe up the picture doesn't scroll. Begun in the attic it laid $16 of insulation,
   on the snow it raked $3.56, and on the east dam it cracked $20 of shingles. A swipe that begins on the
   slider does scroll, but it also turned the thermostat from 21 °C to 11 °C.
6. **Should the picture take touches when it can't be drawn?** Without WebGPU it's blank, but at 1280 by
   760 one drag across it laid $32 of insulation, and another raked $14.54 of snow.
7. **Should a replay clear the last try's toast?** Skip a leaky week, press Lay three times, and replay.
   The toast still tells of the liters that have "leaked indoors so far", while the ledger has 0.0 L. Skip
   again at once, and "Week 1 is over, and the ceiling is dry" stands beside it.
