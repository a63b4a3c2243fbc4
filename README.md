# Icicles at the Eaves

A cutaway house in winter, drawn in the browser by WebGPU. Heat escapes through the attic and melts
the snow above it. The water trickles down, freezes over the cold overhang, and ponds behind its own
ice until it slips under the shingles. It's Monday, and there's a stain on the ceiling.

- **Touch a stain** to see the warm patch that supplied it.
- **Drag through the attic** to lay insulation, and **touch a vent** to open or shut it.
- **Drag across the snow** to rake it, across the dam to chip it, or across icicles to snap them.
  A drag does the job of whatever it begins on. One that begins on nothing snaps each icicle that it
  crosses, and does nothing else.
- **Drag the thermostat** up or down.
- **Undo** takes back your latest change to the insulation, the vents or the thermostat.
- **Zoom in on an eave** to watch the pond rise past the overlap, and the icicles grow drop by drop.
- **Replay the week** to go back to the first Monday, and see how the house would have fared if it
  had always been as you've left it. **Start over** does that with the house as it was found.
- **Skip to the week's end** to see the bill without waiting, and **Compare** to set your tries side
  by side.

A day takes a minute, and more weeks of weather follow the first. The buttons under the picture do
the main chores too. To touch the picture from the keyboard, tab to it, point with the arrow keys, and
press the space bar, or hold it to drag.

    stet run      # serves it at http://127.0.0.1:8080
    stet prove    # proves the claims
    stet test     # runs the tests, some of which need Chromium. Add --scripts for those in test/

## How it behaves

- **A stain stays where its water came through,** and never fades. Leaks on one side share a stain
  when less than half a meter of roof that has never leaked lies between them. Otherwise each has its
  own stain, with its own size, drips, pail, trace and button. Where a side has several, their buttons
  are numbered from the wall inward.
- A stain is centered under the mean place of its leaks, and stretches if it must to cover them all.
- Stains whose leaks grow together become one, with the water and the shares of both, and a trace of
  either carries on with it.
- Where stains overlap, a touch finds the one drawn on top. That's an east stain over a west one, and
  on one side the smaller over the larger.
- **A leak over the overhang counts as indoors,** and as at the wall. So a hole that's chipped in the
  middle of the dam fills up and stains the ceiling by the wall, and shares that stain with any leak
  that's less than half a meter in from the wall.
- **A trace that outlines a patch gives three whole percentages,** which add up to 100: that patch, the
  rest of the attic, and the weather.
- **The story only suggests remedies that are left:** insulation if some bay has room for a layer, vents
  if one is shut, and raking if snow lies on a side that's leaking. With none left, it suggests
  chipping the dam.
- **The story only speaks of a thaw when the air is above freezing.** When the sun alone melts the snow's
  top, it says that it's the sun. A leak comes before either.
- **A pond is measured from the ice that it lies on.** So water can stand 13 cm above the shingles
  without leaking, and a pond that's deeper than the overlap leaks through the ice beneath it.
- **One press or drag strikes each patch that the chisel reaches once, for 5 cm,** however slowly it
  moves or often it turns back. To go deeper, she lets go and begins again, as the chisel's hint says.
- **A blow that takes the last ice off a patch cracks its shingles,** however little that ice was. They
  then overlap by 25 mm in place of 75, until a replay. Nothing else cracks them. The chisel's hint
  warns of it, and so does the story whenever it suggests chipping.
- **A close-up's label measures the pond that's furthest over its own patch's overlap,** or else nearest
  to it. On a roof without cracks, that's the deepest. If it's beside the dam's label, the higher of
  the two has a longer stem.
- **A close-up shows the pond that it measures, and each of its labels whole,** clear of the story, the
  ledger and the view's buttons. The view glides as little as it must for that, and only widens if
  moving isn't enough. At the picture's edge a label slides along its stem, and in a small picture the
  labels grow less than the browser's font does.
- **The view holds still during a press or a drag in the picture,** except that a touch on a stain
  brings the whole house into view at once.
- **Rake clears the whole roof at the minute when it's pressed,** and can be pressed again at once.
  For about three seconds the picture still shows the snow that her rake hasn't reached. That's only
  for show: the ledger, the bill, the story and a touch all go by the cleared roof.
- **A toast sums up the current try's latest finished week,** for 12 seconds, and there's never more
  than one. A replay, Start over or opening the comparison removes it, and a week that ends behind the
  comparison gets none. Where it would cover the bill or the buttons beside it, it stands above them.
- **The story and the ledger never cover the house,** with the browser's font at 16 to 24 pixels. They
  lie over the sky only if the window is large for its text, as 1280 by 760 is for ordinary text.
  Otherwise they stand outside the picture, and the page may scroll. The trace buttons keep to one row.
- **A reload starts afresh,** from the house as it was found, and forgets the tries.
- **A replay goes back to the first week,** whichever week it is.

### Undo

- **Each press takes back one more change,** as far as the start of the try. It's disabled when there's
  none left, and so after a replay or Start over. A skip leaves the changes to be undone.
- **One press of a button or a key is one change, and so is one whole drag,** in the picture or on the
  slider. A key that's held down on the slider is one press. Whatever leaves the house as it was is no
  change, such as a touch on a full bay or a drag that ends at the setting where it began.
- If she undoes or changes something else in the middle of a drag, the rest of that drag is a change
  of its own.
- **It only touches the insulation, the vents and the thermostat.** Raking, chipping and snapping aren't
  undone. The clock, the snow, the ice, the stains, the recorded days and the bill stay as they are.
- **It refunds nothing.** A layer or a vent that's undone stays paid for until a replay.

### The bill

A try runs from Monday 08:00 until the next replay. Each line's whole amount is rounded up to a cent,
and nothing is refunded, even by Undo. A replay begins a new bill, with the insulation and open vents
that the house then has.

| Line | Price |
|-|-|
| Insulation | $8 a layer in each bay, for the most that it has held in this try, beyond what it had as found |
| Vents | $40 for each that has been open in this try |
| Raking | 5¢ a kilogram that she rakes. Snow that slides off is free |
| Shingles | $10 a cracked patch |
| Heating | 20¢ a kilowatt-hour lost to the attic since she woke |
| Ceiling | $5 a liter leaked, including before she woke |

**Heat that comes back down earns nothing,** even against what rises through another part of the
ceiling in the same minute. The ledger's watts are still the balance of the two.

### Comparing tries

- **A try is recorded at its first 21 midnights.** Day 1 ends at Tuesday 00:00. What she does while
  the clock stands at a midnight belongs to the next day.
- **A replay keeps the try that it ends,** unless that never reached a midnight. Tries are numbered
  from 1, skipping none, and the latest five are kept besides the current one.
- **The comparison** has "Doing nothing", which is the house as found and has all 21 days, then the
  kept tries, then the current one. The lowest total on the chosen day is marked cheapest, with any
  that ties. A try that hasn't reached that day's end has no figures and no mark. The winter goes on
  while the comparison is open.
- **Every figure has a heading that she can see,** from 320 pixels wide up. It's over the figure's
  column, or in a narrow window, where each try is a card, over the figure itself.
- **The chart's upright axis fits her own tries,** in dollars and in liters, or "Doing nothing" while
  none of hers has a day. Where "Doing nothing" goes higher, its line ends at the top with an arrow. If
  it's higher from day 1, there's only the arrow.
- **A skip goes to the next Monday 00:00 and pauses,** so from one Monday 00:00 it goes a whole week.
  It ends any trace, and the sight of her raking.
- **The pace makes no difference to a recorded day,** given the same deeds at the same minutes.

### Limits

- A touch just after Rake goes by the cleared roof, and so may chip.
- A swipe that begins on the picture or the slider works it, even if she meant to scroll.
- The picture takes touches when it can't be drawn.
- Under 344 pixels wide, a trace can shift the picture, and so upset a drag. With larger text, that
  width is larger in proportion.
- Where the story lies over the sky, it clears the roof by at least 44 cm, which is the deepest snow.
  Snow on a thick dam, or a dam that has grown for many weeks, can reach behind its corner in a trace.
- On a phone, a toast can cover Rake, the slider and Undo until it goes.
- With text of 20 pixels or more, a phone's page scrolls sideways.

## The rules

The spec's three rules are **proved**, for every minute that the page runs. Each side of the roof keeps
its account in whole milligrams and millijoules (site/src/rules/slope.stet and laws.stet).

1. **All fallen snow remains counted** as snow, ice, water or runoff, and only a replay starts the count
   again. The ledger's four figures add up to what fell, and each is within a kilogram of the truth.
   Turning the weather's centimeters into milligrams is only tested.
2. **Water freezes only after giving up its melting heat,** which is 334 millijoules a milligram.
   Nothing else makes ice. How much heat the cold draws off is an estimate, and is only tested.
3. **A patch of roof leaks when, and only when, its pond is deeper than its shingles overlap.** That's
   75 mm, or 25 mm once they're cracked. A pond is water that's held back by ice further down the roof,
   and is measured from the ice or shingles that it lies on. How fast it leaks is only tested.

The rules below are **proved** too, apart from the parts that are called tested. They all share these
gaps:

- The proofs are about the simulation. Passing it the page's events, finding what's under the pointer,
  and showing the answers in words and pictures are only tested.
- They don't say that water runs down the roof, that an icicle grows, that a dragged rake takes any
  snow, that the chisel reaches any patch, or that the clock moves on while she plays. Those are only
  tested.
- They say nothing of a call that panics. An index or a sum that isn't proved safe is checked as it runs.

### The roof

- **Water leaves a roof only over its eave or through its shingles.** It never trickles to a level
  above the one that it came from, so a pond can't drain through its own dam.
- **No touch or chore makes anything fall from the sky, melt, freeze or leak.** The most that one does
  to the roof is to bring down snow and ice, and crack the shingles that it bares.
- **A patch cracks just when its last ice is chipped off.** Time cracks nothing, and only a replay
  mends a crack.
- **Rake leaves no snow on the roof at the minute when it's pressed,** and takes no ice.

### Touches and Undo

Here "the house" is its insulation, its vents and its thermostat.

- **A touch changes only the part of the house that it lands on.** A bay gains a layer, up to three,
  and so does each bay that the drag then enters. A vent opens or shuts. Which setting a drag gives the
  thermostat is only tested, and so is what each button does to the house.
- **A drag that begins on nothing or on an icicle leaves all that lies on the roof as it was.**
- **One press or drag takes at most 5 cm of ice from any patch.** It takes 5 cm, or all that there is,
  when it first strikes a patch, and none after that. Which patches a path strikes is only tested, and
  so is that they're the same in any number of steps.
- **The camera never moves while she holds anything in the picture but a stain.** The picture itself
  still changes with the window.
- **The house never changes by itself,** or under a pointer that's been let go.
- **A button's press is one change, and so is a whole drag** that nothing interrupts. Neither counts if
  it leaves the house as it was. Telling where a drag or a key's press begins on the slider is only
  tested.
- **Each Undo gives the house as it stood before the latest change.** Undoing them all gives back the
  insulation, vents and thermostat that the try began with, and a new try has nothing to undo.
- **Undo leaves the clock, the roof, the stains, the recorded days and the bill as they were.**

### The bill and the tries

- **The bill's six lines add up to its total, and within a try none ever goes down.**
- **Each line is at its price above, rounded up to a cent.** Counting the heat that's lost, and the
  kilograms that the Rake button is charged for, is only tested.
- **A recorded day never changes.** A try records the house, the leak and the bill at each of its first
  21 midnights.
- **Playing, hurrying and skipping give the same winter,** and so the same days, even while she's seen
  raking. A skip stops at the next Monday 00:00 and pauses.
- **A replay begins a new try at Monday 08:00, with this house and no cracks or recorded days.** Start
  over does so with the house as found. That the snow, ice and stains are then what this house would
  have had is only tested, and so is the bill that the try begins with.
- **A replay keeps the try that it ends, if that reached a midnight.** The latest five are kept as they
  were, and no number is skipped.
- **A try is marked cheapest just when none that has reached the chosen day costs less.** One that
  hasn't reached it has no figures and no mark. Gathering the tries to compare, and working out
  "Doing nothing", are only tested.

### Stains and the story

- **Every drop that has leaked is in exactly one stain,** and a stain's trace tells of that water alone.
  Leaks on a side share a stain unless half a meter of roof that has never leaked lies between them.
  That each leak is counted at the right place on the roof is only tested.
- **A touch on a stain traces that stain,** or ends its trace. A side that hasn't leaked has no stain.
- **The warm patch is the bay with the greatest share of the stain,** with any neighbors that have over
  three quarters as much. A bay has no share until its heat has melted something above it, on that
  side. The sizes of the shares are only tested.
- **A trace's three percentages add up to 100,** and each is within 1 of the share that was worked out.
  It says that insulation is missing just when a bay of the warm patch has none now.
- **The story tells of a leak just when a pond is deeper than its overlap,** except during a trace or
  the opening puzzle. When it suggests insulation, vents or raking, it names just those that are left.
- **The story never sends her to a stain that isn't there, or calls a stained ceiling dry.** It only
  says that it's thawing if the air is above freezing, and that the attic is melting snow if some lies
  on the roof or is falling. When it names the sun is only tested, and so is the toast at a week's end.

### Tests

The rest is only **tested**:

- The snow that's counted, against the weather's centimeters over three weeks and on the page, and
  those against the forecast.
- How much heat reaches each patch, which is estimated in floating point. That includes one minute's
  melt that's worked out by hand, the effects of insulation, vents and the thermostat, and that nothing
  freezes on a mild day.
- A stain's shares and its place, against a second count of the water (rules/dyeing.tests). That runs
  for 19 days in three houses, through backed-up ponds, refreezing and thaws, and the shares agree to a
  hundredth of a percent. So do those of two stains on one side, over 40 days. A single bare bay is
  found, whichever of the twelve it is.
- That the ceiling stays stained under every leak, that only a leaking stain drips, and that a trace
  carries on when two stains become one.
- Where a touch lands, how far the rake and the chisel reach, which icicles a swipe snaps, and the
  thermostat's setting. Generated moves of the pointer look for panics. A stain can be touched
  wherever it's drawn, and the keyboard reaches every kind of target and every tooltip.
- That a trace brings its stain and its warm patch into view.
- That a close-up shows its pond and its labels, gets there gently, and is no wider for a pond at the eave.
- That the only toast is of the current try's latest week, and that it leaves the bill clear.
- That the comparison's figures have headings, that the notes leave the house clear, and that a
  close-up's labels are whole, in many windows and with fonts of 16 to 24 pixels. A page test can't set
  the font, so the scripts in test/ do these on the built page, with Node and Chromium.
- That the drips, the red label and the overlap's dashed line agree with the ponds and with each
  patch's own overlap, and that the dam's and the pond's labels point at what they measure.
- What the bill, the table and the chart show, including the chart's axis and its arrow, and that the
  keyboard works them and Undo. That they fit a phone, and that neither Undo, a growing bill nor a third
  trace button moves the picture.
- That she's seen raking after Rake is pressed, and the snow coming down.
- That each of the story's remarks on the weather and the roof is true when it's said, at every minute
  of 24 days, and that a trace's words give its own stain's percentages.
- The icicles' growth.
- All that's shown. Tests look in the picture for the snow, dams, ponds, trickle, icicles, drops,
  stains, pail, heap, cracks, flakes, insulation, warm air, draft, fire, highlight and homeowner, and read the
  panels. Other scenery has only been looked at, on a software GPU.

Some tests also pin figures of this tuning, such as 1,787 kg, 55% and $256.08. Those only notice a change, and
will move if the heat or the weather is retuned.

## What's simplified

- The ledger is for a slice of the roof a meter thick, and the heaps that fall from it. The snow in
  the yard is scenery. Leaked water counts as water, and nothing evaporates.
- Heat flows several times faster than in a real house, so that a week shows a whole winter's trouble.
- Ice takes up as much room as its water, and snow three times as much. Snow over 44 cm deep slides off.
- A warm patch is the bay whose heat melted the most of a stain's water, with its neighbors that
  melted over three quarters as much. Ice that melts again is put down to whatever melted it last.

## The code

It's all in site/src. rules/ is the simulation, which knows nothing of the picture, and starts at
winter.stet. scene/ has the shaders and shapes, which picture.stet draws from far to near. panels/ has
the page's controls and words. world.stet joins the winter to the pointer, the camera and the clock.
A `Winter` is one try, with its own meter and days, and rules/tries.stet keeps those that have ended.
rules/history.stet has the current try's changes, for Undo.

So that the page opens promptly, the comparison is a separate download, and "Doing nothing" is only
worked out when she first compares, which takes a second or two.

The page uses Stet's look, icons, tooltips, toasts and dialog, and extra/data_table for the comparison.
Stet has no part for a chart, so that's our own SVG. It leaves out a few parts that might have fit:

- extra/zoomable magnifies markup, where the close-ups have to be drawn afresh by the GPU, and a drag
  is already taken by the rake.
- extra/data_table is for rows of records, and the ledger and the bill are each one row of figures.
- widgets/tooltips follows an element, so the hint for what's under the pointer in the canvas is our own.
- widgets/shortcuts runs a command at a key's press, where a drag has to hear the space bar let go too.
