# Icicles at the Eaves

A cutaway house in winter, drawn in the browser by WebGPU. Heat escapes through the attic and melts
the snow above it. The water trickles down, freezes over the cold overhang, and ponds behind its own
ice until it slips under the shingles. It's Monday, and there's a stain on the ceiling.

- **Touch a stain** to see the warm patch that supplied it.
- **Drag through the attic** to lay insulation, and **touch a vent** to open or shut it.
- **Drag across the snow** to rake it, across the dam to chip it, or across icicles to snap them.
- **Drag the thermostat** up or down.
- **Zoom in on an eave** to watch the pond rise past the overlap, and the icicles grow drop by drop.
- **Replay the week** to see how the house would have fared if it had always been as you've left it.

A day takes a minute, and more weeks of weather follow the first. The buttons under the picture do
the main chores too, and work from the keyboard.

    stet run      # serves it at http://127.0.0.1:8080
    stet prove    # proves the claims
    stet test     # runs the tests, some of which need Chromium

## The rules

Each side of the roof has a `Slope` (site/src/rules/slope.stet), which counts whole milligrams and
millijoules. Nothing else can write its fields, and these are **proved** of all its methods:

1. **All fallen snow remains counted** as snow, ice, water or runoff. The four kilogram figures that
   are worked out for the ledger add up to what fell, and each is within a kilogram of the truth.
2. **Water freezes only after giving up its melting heat.** Ice is added only by chilling, and then
   by a milligram for each 334 millijoules that the cold draws off, for as long as there's water.
   Whatever is liquid has taken in that much.
3. **The roof leaks where, and only where, ponded water stands higher than the shingles overlap,**
   which is 75 mm. Ponded water is what stands below the top of some ice further down the roof. So a
   roof whose ice is nowhere thicker than the overlap can't leak.

It's also proved that a trickle never lifts water above the level that it came from.

The rest is only **tested**:

- How much heat reaches each patch, which is estimated in floating point. That includes the effects
  of insulation, vents and the thermostat, and that nothing freezes on a mild day.
- That the simulation asks the account for the right things each minute. It's run under generated
  meddling, and for six weeks in the worst of houses, with the three rules checked after each minute.
- The icicles' growth, and the tracing of a stain to its warm patch.
- What touches do, and all that's shown. Tests look in the picture for the snow, dams, ponds, trickle,
  icicles, drops, stains, pail, heap, flakes, insulation, warm air, draft, fire, highlight and
  homeowner, and read the panels. Other scenery has only been looked at, on a software GPU.

## What's simplified

- The ledger is for a slice of the roof a meter thick, and the heaps that fall from it. The snow in
  the yard is scenery. Leaked water counts as water, and nothing evaporates.
- Heat flows several times faster than in a real house, so that a week shows a whole winter's trouble.
- Ice takes up as much room as its water, and snow three times as much. Snow over 44 cm deep slides off.
- Each side has one stain, under the mean place of its leaks, and it never fades.
- A warm patch is the bay whose heat melted the most of a stain's water, with its neighbors that
  melted over three quarters as much. Ice that melts again is put down to whatever melted it last.

## The code

It's all in site/src. rules/ is the simulation, which knows nothing of the picture, and starts at
winter.stet. scene/ has the shaders and shapes, which picture.stet draws from far to near. panels/ has
the page's controls and words. world.stet joins the winter to the pointer, the camera and the clock.

The page uses Stet's look, icons, tooltips and toasts. It leaves out a few parts that might have fit:

- extra/zoomable magnifies markup, where the close-ups have to be drawn afresh by the GPU, and a drag
  is already taken by the rake.
- extra/data_table is for rows to sort and filter, and the ledger is four figures under a bar.
- widgets/tooltips follows an element, so the hint for what's under the pointer in the canvas is our own.
