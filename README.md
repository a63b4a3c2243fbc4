# Icicles at the Eaves

This web page shows a homeowner why her ceiling is stained in winter, and what each remedy would cost.
It draws a cutaway house, in which heat escapes through the attic and melts the snow above it. The water
trickles down, freezes over the cold overhang, and ponds behind its own ice until it slips under the
shingles. She can trace a stain to its cause, change the house, and compare her tries with doing nothing.

## Running it

You need Stet, Node, and a browser with WebGPU. Run these commands in this folder.

    stet run               # serves the page at http://127.0.0.1:8080
    stet prove             # proves the claims
    stet test --scripts    # runs the tests, which need Chromium and take about a quarter of an hour

## An example: does a layer of insulation pay?

1. Run `stet run`, and open http://127.0.0.1:8080. It's Monday morning, and the ceiling has a stain.
2. Press **Pause**, under the clock, before Monday ends. You have 40 seconds.
3. Press **Lay**, which adds a layer of insulation to each of the attic's twelve bays.
4. Press **Replay the week**, the round arrow under the clock. The week begins again as though the house
   had always had that layer, so the stain is gone, and the total bill is $96.00.
5. Press **Skip to the week's end**. A toast says "Week 1 is over, and the ceiling is dry."
6. Press **Compare**. As of the end of day 7, the table has these figures, among others.

| Try | Layers | Leaked | Insulation | Heating | Ceiling | Total |
|-|-|-|-|-|-|-|
| Doing nothing | 9 | 47.7 L | $0.00 | $17.91 | $238.17 | $256.08 |
| Try 1 (current), marked Cheapest | 21 | 0.0 L | $96.00 | $6.66 | $0.00 | $102.66 |

## What else she can do

The buttons under the picture do the main chores, and she can also work in the picture itself.

- **Touch a stain** to trace it to the warm patch that supplied it.
- **Drag through the attic** to lay insulation, **touch a vent** to open or shut it, and **drag the
  thermostat** up or down.
- **Drag across the snow** to rake it, across the dam to chip it, or across icicles to snap them.
- **Zoom in on an eave** to watch the pond rise past the overlap, and the icicles grow drop by drop.
- **Use the keyboard** by tabbing to the picture and pointing with the arrow keys. The space bar touches,
  and drags while it's held.

## What's proved and what's only tested

Each rule is given once below. A rule that's **proved** holds for every input, and at every minute that
the page runs. One that's **only tested** has been tried on examples. All the proofs share two gaps.

- They're about the simulation. Passing it the page's events, finding what's under the pointer, and
  showing the answers in words and pictures are only tested.
- They say nothing of a call that panics. An index or a sum that isn't proved safe is checked as it runs,
  and generated moves of the pointer look for panics.

Some tests pin figures of this tuning, such as 1,787 kg, 55% and $256.08. Those only notice a change, and
will move if the heat or the weather is retuned.

### Snow, ice and water

These are **proved**, and the first three are SPEC.md's rules. Each side of the roof keeps its account in
whole milligrams and millijoules.

- **All fallen snow remains counted** as snow, ice, water or runoff, and only a replay starts the count
  again. The ledger's four figures add up to what fell, and each is within a kilogram of the truth.
- **Water freezes only after giving up its melting heat,** which is 334 millijoules a milligram. Nothing
  else makes ice.
- **A patch of roof leaks when, and only when, its pond is deeper than its shingles overlap.** That's
  75 mm, or 25 mm once they're cracked. A pond is water that's held back by ice further down the roof, and
  is measured from the ice or shingles that it lies on. So water can stand 13 cm above the shingles without
  leaking, and a pond that's deeper than the overlap leaks through the ice beneath it.
- **Water leaves a roof only over its eave or through its shingles.** It never trickles to a level above
  the one that it came from, so a pond can't drain through its own dam.
- **No touch or chore makes anything fall from the sky, melt, freeze or leak.** The most that one does to
  the roof is to bring down snow and ice, and crack the shingles that it bares.

These are **only tested**.

- The snow that's counted is the weather's centimeters, and those agree with the forecast.
- The heat that reaches each patch, and that the cold draws off, is an estimate in floating point.
  Insulation, vents and a lower thermostat each cool the attic, and nothing freezes on a mild day.
- Water runs down the roof, a pond leaks at the rate that's set for it, and an icicle grows drop by drop.

### Touches and tools

Here and under Undo, "the house" is its insulation, its vents and its thermostat. These are **proved**.

- **A touch changes only the part of the house that it lands on.** A bay gains a layer, up to three, and so
  does each bay that the drag then enters. A vent opens or shuts.
- **The house never changes by itself,** or under a pointer that's been let go.
- **Once a drag has begun on nothing or on an icicle, it leaves all that lies on the roof as it was.**
- **One press or drag takes at most 5 cm of ice from any patch.** It takes 5 cm, or all that there is, when
  it first strikes a patch, and none after that. To go deeper, she lets go and begins again.
- **A patch cracks just when its last ice is chipped off,** however little that ice was. Time cracks
  nothing, and only a replay mends a crack.
- **Rake leaves no snow on the roof at the minute when it's pressed,** and takes no ice.

These are **only tested**.

- Each button changes the house as it says, and the thermostat follows a drag. Only the mouse's left button
  touches, and the keyboard reaches every kind of target, every tooltip, Undo and the comparison.
- A drag does the job of whatever it begins on. One that begins on nothing snaps each icicle that it crosses.
- The rake and the chisel work on each patch that their path reaches, and the chisel strikes the same ones
  however slowly it moves or often it turns back.
- The chisel's hint says how to go deeper. It warns of cracks, as the story does whenever it suggests chipping.
- For about three seconds after Rake, she's seen raking, and the picture keeps the snow that her rake hasn't
  reached. That's only for show: the ledger, the bill and the story go by the cleared roof, and Rake can be
  pressed again at once.

### Undo

These are **proved**.

- **A button's press is one change, and so is a whole drag** that nothing interrupts, in the picture or on
  the slider. Whatever leaves the house as it was is no change, such as a touch on a full bay or a drag that
  ends at the setting where it began.
- **Each Undo gives the house as it stood before the latest change.** Undoing them all gives back the house
  that the try began with. A new try has nothing to undo, but a skip leaves the changes to be undone.
- **Undo leaves the clock, the roof, the stains, the recorded days and the bill as they were.** So raking,
  chipping and snapping aren't undone, and a layer or a vent that's undone stays paid for until a replay.

These are **only tested**.

- The button is disabled when there's nothing to undo.
- Each new drag or press of a key on the slider begins a change, and a key that's held down is one press.
- If she undoes or changes something else in the middle of a drag, the rest of that drag is a change of its own.

### The bill

A try runs from Monday 08:00 until the next replay, and has its own bill. It's **proved** that each line is
at the price below, with its whole amount rounded up to a cent, that the six lines add up to the total, and
that within a try none ever goes down.

| Line | Price |
|-|-|
| Insulation | $8 a layer in each bay, for the most that it has held in this try, beyond what it had as found |
| Vents | $40 for each that has been open in this try |
| Raking | 5¢ a kilogram that she rakes. Snow that slides off is free |
| Shingles | $10 a cracked patch |
| Heating | 20¢ a kilowatt-hour lost to the attic since she woke |
| Ceiling | $5 a liter leaked, including before she woke |

These are **only tested**.

- A replay begins its bill with the insulation and open vents that the house then has.
- The Rake button is charged for the kilograms that it clears, and the heat that's lost is counted each minute.
- Heat that comes back down earns nothing, even against what rises through another part of the ceiling in the
  same minute. The ledger's watts are still the balance of the two.

### Time, tries and the comparison

These are **proved**.

- **Playing, hurrying and skipping give the same winter,** and so the same days, given the same deeds at the
  same minutes. That's so even while she's seen raking.
- **A skip goes to the next Monday 00:00, pauses, and ends the sight of her raking.** From one Monday 00:00
  it goes a whole week.
- **A try records the house, the leak and the bill at each of its first 21 midnights,** and a recorded day
  never changes. Day 1 ends at Tuesday 00:00, and what she does while the clock stands at a midnight belongs
  to the next day.
- **A replay begins a new try at the first Monday's 08:00,** whichever week it is, with this house and no
  cracks or recorded days. Start over does so with the house as it was found.
- **A replay keeps the try that it ends, if that reached a midnight.** Tries are numbered from 1, skipping
  none, and the latest five are kept as they were, besides the current one.
- **A try is marked cheapest just when none that has reached the chosen day costs less,** so ties share the
  mark. One that hasn't reached that day's end has no figures and no mark.

These are **only tested**.

- While she plays, a day takes a minute, and more weeks of weather follow the first.
- After a replay, the snow, ice and stains are what this house would have had.
- A skip ends any trace. A reload starts afresh, from the house as it was found, and forgets the tries.
- The comparison has "Doing nothing", which is the house as found and has all 21 days, then the kept tries,
  and then the current one. The winter goes on while it's open.
- Every figure has a heading that she can see, from 320 pixels wide up. It's over the figure's column, or in
  a narrow window, where each try is a card, over the figure itself.
- The chart's upright axis fits her own tries, in dollars and in liters, or "Doing nothing" while none of hers
  has a day. Where "Doing nothing" goes higher, its line ends at the top with an arrow. If it's higher from
  day 1, there's only the arrow.

### Stains and traces

These are **proved**.

- **Every drop that has leaked is in exactly one stain,** and a stain's trace tells of that water alone. A
  side that hasn't leaked has no stain.
- **Leaks on a side share a stain unless half a meter of roof that has never leaked lies between them.** So
  stains whose leaks grow together become one, with the water and the shares of both.
- **A touch on a stain traces that stain,** or ends its trace.
- **The warm patch is the bay with the greatest share of the stain,** with any neighbors that have over three
  quarters as much. A bay has no share until its heat has melted something above it, on that side.
- **A trace that outlines a patch gives three whole percentages that add up to 100:** that patch, the rest of
  the attic, and the weather. Each is within 1 of the share that was worked out. The trace says that
  insulation is missing just when a bay of the warm patch has none now.

These are **only tested**.

- A stain stays where its water came through, and never fades. It's centered under the mean place of its
  leaks, and stretches if it must to cover them all.
- A leak over the overhang counts as indoors, and as at the wall. So a hole that's chipped in the middle of
  the dam fills up and stains the ceiling by the wall, and shares that stain with any leak that's less than
  half a meter in from the wall.
- Each stain has its own size, pail, trace and button, and drips only while it's leaking. Where a side has
  several, their buttons are numbered from the wall inward.
- A stain can be touched wherever it's drawn. Where stains overlap, a touch finds the one on top, which is an
  east stain over a west one, and on one side the smaller over the larger.
- A trace brings the whole house into view at once, and carries on when two stains become one.
- A stain's place and shares agree with a second count of the water, the shares to a hundredth of a percent,
  through backed-up ponds, refreezing and thaws. A single bare bay is found, whichever of the twelve it is.

### The story and the toast

These are **proved**.

- **The story tells of a leak just when a pond is deeper than its overlap,** except during a trace or the
  opening puzzle. So a leak comes before any word on the weather.
- **When it suggests remedies, it names just those that are left:** insulation if some bay has room for a
  layer, vents if one is shut, and raking if snow lies on a side that's leaking.
- **It never sends her to a stain that isn't there, or calls a stained ceiling dry.**
- **It only says that it's thawing if the air is above freezing,** and that the attic is melting snow if some
  lies on the roof or is falling.

These are **only tested**.

- With no remedy left, the story suggests chipping the dam. When the sun alone melts the snow's top, it says
  that it's the sun. Each remark on the weather and the roof is true when it's said.
- A toast sums up the current try's latest finished week, for 12 seconds, and there's never more than one. A
  replay, Start over or opening the comparison removes it, and a week that ends behind the comparison gets
  none. Where it would cover the bill or the buttons beside it, it stands above them.

### The picture and the layout

It's **proved** that the camera never moves while she holds anything in the picture but a stain, though the
picture itself still changes with the window. The rest is **only tested**.

- A close-up's label measures the pond that's furthest over its own patch's overlap, or else nearest to it. On
  a roof without cracks, that's the deepest. If it's beside the dam's label, the higher of the two has a
  longer stem. Both point at what they measure.
- A close-up shows the pond that it measures, and each of its labels whole, clear of the story, the ledger and
  the view's buttons. The view glides as little as it must for that, and only widens if moving isn't enough.
  At the picture's edge a label slides along its stem, and in a small picture the labels grow less than the
  browser's font does.
- The drips, the red label and the overlap's dashed line agree with the ponds, and with each patch's own overlap.
- The story and the ledger never cover the house, with the browser's font at 16 to 24 pixels. They lie over
  the sky only if the window is large for its text, as 1280 by 760 is for ordinary text. Otherwise they stand
  outside the picture, and the page may scroll. The trace buttons keep to one row.
- The controls, the bill and the comparison fit a phone. Neither Undo, a growing bill nor a third trace button
  moves the picture.
- The picture shows the snow, dams, ponds, trickle, icicles, drops, stains, pail, heap, cracks, flakes,
  insulation, warm air, draft, fire, highlight and homeowner. Other scenery has only been looked at, on a
  software GPU.

## Limits

- A touch just after Rake goes by the cleared roof, and so may chip.
- A swipe that begins on the picture or the slider works it, even if she meant to scroll.
- The picture takes touches when it can't be drawn.
- Under 344 pixels wide, a trace can shift the picture, and so upset a drag. With larger text, that
  width is larger in proportion.
- Where the story lies over the sky, it clears the roof by at least 44 cm, which is the deepest snow.
  Snow on a thick dam, or a dam that has grown for many weeks, can reach behind its corner in a trace.
- On a phone, a toast can cover Rake, the slider and Undo until it goes.
- With text of 20 pixels or more, a phone's page scrolls sideways.

## What's simplified

- The ledger is for a slice of the roof a meter thick, and the heaps that fall from it. The snow in
  the yard is scenery. Leaked water counts as water, and nothing evaporates.
- Heat flows several times faster than in a real house, so that a week shows a whole winter's trouble.
- Ice takes up as much room as its water, and snow three times as much. Snow over 44 cm deep slides off.
- Ice that melts again is put down to whatever melted it last.

## The code

The program is in site/src, and its styles are in site/style.css.

| Where | What's there |
|-|-|
| rules/ | The simulation, which knows nothing of the picture. Start at winter.stet, whose `Winter` is one try. slope.stet and laws.stet have SPEC.md's rules, history.stet has the changes for Undo, and tries.stet has the ended tries and "Doing nothing" |
| world.stet, world/ | `World`, which joins the winter to the pointer, a `Viewpoint`, a `Playback` and a `Trace`. Those three have files of their own, and each part in world/ has one feature's methods |
| hand.stet, targets.stet | What a press or a drag does, and what it lands on |
| story.stet, labels.stet, readings.stet, plot.stet | The story, a close-up's labels, the figures in words, and the chart's lines |
| scene/, picture.stet, homeowner.stet | The shaders and shapes, the order in which they're drawn, and where the homeowner goes |
| session.stet, session/, measuring.stet | The page's state, with its frames, pointer, keyboard and buttons, and the measuring of what lies over the picture |
| app.stet, panels/ | The page's controls and words |

A module's tests are beside it, in a .tests file of the same name. page_tests/ has those that open the page,
with a file for each feature, and helpers/ has all that tests share. A page test can't set the font or press
the middle button, so the scripts in test/, at the project's top, drive the built page with Node and Chromium.

Some code repeats the program on purpose, to check it, and must never be merged with it. That's laws.stet, the
other spec functions, the models in meddling.tests, dyeing.tests and undoing.tests, and the figures that tests
work out for themselves.

So that the page opens promptly, the comparison is a separate download, and "Doing nothing" is only
worked out when she first compares, which takes a second or two.

The page uses Stet's look, icons, tooltips, toasts and dialog, and extra/data_table for the comparison.
Stet has no part for a chart, so that's our own SVG. It leaves out a few parts that might have fit:

- extra/zoomable magnifies markup, where the close-ups have to be drawn afresh by the GPU, and a drag
  is already taken by the rake.
- extra/data_table is for rows of records, and the ledger and the bill are each one row of figures.
- widgets/tooltips follows an element, so the hint for what's under the pointer in the canvas is our own.
- widgets/shortcuts runs a command at a key's press, where a drag has to hear the space bar let go too.
