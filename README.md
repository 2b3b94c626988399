# The Waddling Fossil

A wooden dinosaur walks down a ramp of clay by gravity alone. Its gaits aren't scripted. They come
out of the equations of a passive walker, which waddles, limps, jigs, scrambles or falls, depending
on its legs and its ramp.

- **Nudge it** (N), then drag the weights, the feet, the tail's bead or the ramp's handle. The
  sliders do the same. A walking toy is eased to each new setting, which a dashed outline marks.
- **Flick its tail** (F), or pull the tail and let go for a harder flick. Escape calls that off.
- **Read the trackway,** which you can wind back to the first print. P pauses. With the sound on,
  each gait has a tune.
- **Follow the map** under the Tilt slider, which shows what these legs would do at every tilt.
- **Collect a cast** of each of the five gaits. Your browser keeps the first of each.

It's written in Stet, whose pages are experimental, and has been tried only in Chromium.

    stet run --watch    # serves the page
    stet test           # needs Node 22.15 or later, and Chromium
    stet prove

## Its rules

They're in site/src/rules. No proof covers what's drawn, so page tests read back the prints, the
charts and the figures.

**Each landing leaves exactly one print, in order** (walk.stet, trackway.stet).

- Proved: a tick of time in which the weight passes to the other leg adds one print, and leaves the
  earlier ones alone. No other tick adds one, and nor does a flick or an adjustment. Prints are
  numbered in order, alternate between the feet and go downhill, and the toy stands in the newest.
- Only tested: that the weight passes when the leading foot meets the clay.

**A gait is called repeating only when the recent strides repeat** (gait.stet). A stride is the
distance from one print to the next. A pattern of *n* strides repeats if, among the last 2*n* + 4,
any two on the same beat are within 3 mm. It's a waddle if *n* is 1, a limp if it's 2, and a jig if
it's 3 to 8.

- Proved: those three names are given only to strides that repeat. A waddle is never called a limp
  or a jig, nor a limp a jig. A repeat is never missed, if the last stride is at least 80 mm.
- Only tested: how the rest are divided into a shuffle, which is under 80 mm, a scramble, and a toy
  that's still finding its feet.

**The dinosaur gains energy only from the slope or your hand** (toy.stet).

- Checked on every tick: a move that would have more energy than the slope has paid for is slowed
  until it doesn't, or refused.
- Proved: no tick gets past that check. To the microjoule, the toy's energy is what the hand and the
  slope gave, less its losses, which are never negative. Once the toy has caught up with the
  sliders, the passing of time brings nothing from the hand.
- Only tested: the formula for the energy, against a separate model made of point masses. Also that
  the equations keep energy by themselves, so that the check trims only rounding.

## What's simplified

The model is flat, and its ramp has no end. Each leg is a straight rod that never slips or bounces,
and the free foot passes through the ground as the legs cross, where a real toy would rock sideways.
The bending knee, the jaw and the tail's quiver are only drawn. The nudge is a practiced one, which
tries up to 32 pushes in private and gives the best. A toy that's eased to a tilt may settle into
another gait than the map shows for a nudge there, or fall.

## Stet's parts

The page uses the starter's look, icons, toasts and shortcuts. It leaves out extra/zoomable, which
pans a whole picture. A trackway grows without limit and only a stretch of it is drawn, so a slider
winds it back. It leaves out tabs too, since the panels are meant to be watched together.
