# The Waddling Fossil

A wooden dinosaur walks down a ramp of clay by gravity alone. Its gaits aren't scripted. They come
out of the equations of a passive walker, which waddles, limps, jigs, scrambles or falls, depending
on its legs and its ramp.

- **Nudge it** (N), then drag the weights, the feet, the tail's bead or the ramp's handle. The
  sliders do the same. A walking toy is eased to each new setting, which a dashed outline marks.
- **Flick its tail** up (F) or down (D), with Shift for a hard flick. Or pull the tail and let go,
  which Escape calls off.
- **Read the trackway,** and the strip that tells the walk's story. P pauses. With the sound on,
  each gait has a tune.
- **Look back** at any print, and press "Go back to here" to try something else from there.
- **Follow the map** under the Tilt slider, which shows what a nudge would do with these legs at
  every tilt. Its buttons give the gait that they name.
- **Collect a cast** of each of the five gaits. Your browser keeps the first of each, and "Set up
  again" walks its strides once more. A waddle, a limp and most jigs open already under way.

It's written in Stet, whose pages are experimental, and has been tried only in Chromium.

    stet run --watch    # serves the page
    stet test           # needs Node 22.15 or later, and Chromium
    stet prove

## Its rules

They're in site/src/rules. The toy moves in ticks of 1/120 of a second. A touch is a flick, or a knob
moving on the toy.

The proofs are about the rules, and leave out most of the page around them. These are only tested:

- That each control uses the right rule with the right values. For example, what "Set up again"
  does with a cast is proved, but not that the button uses the cast on its shelf.
- That the prints, the captions, the charts and the figures are drawn as the rules give them. The
  caption for a stall is tested apart from the page, since no page test can aim the flicks for one.
- That nothing crashes.

"Random play" below is random skeletons on random ramps, with their knobs turned and their tails
flicked at random, watched at every tick (rules/helpers.tests).

### Each landing leaves exactly one print, in order

A foot lands when it comes down out of the air, more than 8 mm ahead of the other, and takes the
weight. A trip, in which a foot never gets clear after the legs cross, isn't a landing and leaves no
print. Nor is a foot that comes down behind as the toy rocks back (walker.stet, walk.stet,
trackway.stet, session.stet).

- Proved: each landing adds one print, and puts the weight on that leg. No other tick adds one.
  The proof recognizes a landing by the angles of the legs.
- Proved: time, a flick and a knob never change an earlier print, and a flick or a knob adds none.
  The page gets fresh clay only as it opens or sets the toy off, and only "Go back to here" asks
  for the walk to be taken back.
- Proved: prints are numbered in order, alternate from the right foot and go downhill, and the toy
  stands in the newest. The strides add up to where each print is. Asking for a stretch of clay gives
  just the prints that are in it.
- Only tested, in random play: that the sole really meets the clay at a landing's angles, and that
  the print is within 1 mm of that spot. If the foot skims in, it's somewhere along that tick's skim.
  Also that a free foot more than 50 mm deep means a fall within half a second, with no more prints.

### A gait is called repeating only when the recent strides repeat

A stride is the distance from one print to the next. A pattern of *n* strides repeats if, among the
last 2*n* + 4, any two on the same beat are within 3 mm. It also has to differ from each shorter
pattern, in the same way every time round. It's a waddle if *n* is 1, a limp if it's 2, and a jig if
it's 3 to 8 (gait.stet, cast.stet, forecast.stet).

A walk that has no pattern and isn't a shuffle is a scramble when all of these hold, and is otherwise
"Finding its feet":

1. It has taken 24 or more steps since it set off, or was last touched.
2. One of its last ten strides is more than 3 mm longer than that foot's one before.
3. Among its last twelve strides, two by the same foot differ by 15 mm or more.

- Proved: "Waddle", "Limp" and "Jig" are given only to strides that repeat, and go by the shortest
  pattern. A limp's strides are long and short by turns.
- Proved: it's a shuffle just when the last eight strides are all under 80 mm. A walk of fewer than
  eight prints is one if they all are. Otherwise even steps are always a waddle, and steps that
  repeat in pairs more than 3 mm apart are always a limp.
- Proved: a scramble is named only 24 or more steps after the last touch, and never while each
  foot's strides are just dwindling.
- Only tested: that two odd strides don't turn a steady walk into a jig, and that a jig which
  repeats exactly is never missed.
- Proved: a cast is due just when one of the five gaits has been named at eight prints in a row, and
  the last touch was sixteen or more steps ago. The cast has that name and the last eight strides.
  In a cast of a waddle or a limp, each stride is within 3 mm of that foot's one before.
- Proved: the map's gait is named by the same rule, from the prints of a 60-step trial with hands
  off, and its strides are the last twelve. The tilt that's chosen for a gait is one where the map
  has it, and there's one whenever the map has it anywhere.
- Only tested: how uneven a scramble has to be; that a trial is the walk that a nudge on the page
  gives, so the map is blank only where that ends early; that the map's note says just that; and
  that the chosen tilt is in the middle of the widest band.
- Only tested, in Chromium: that every stride which the chart's caption counts is in sight, at any
  width from 320 px.
- Checked as it's loaded: that a saved cast's numbers are in range. If one isn't, the whole cabinet
  opens empty.

### The same walk gives the same casts

The cabinet takes the first cast of each gait that's due, at any speed and any frame rate. Looking
back and going back never change it (cast.stet, site/src/collection.stet, site/src/play.stet).

- Proved: the cast that's due at a print depends only on the walk up to that landing. However many
  prints a frame lays, the casts that are found for them are just the ones that were due.
- Proved: only the running clock and "Set up again" write to the cabinet.
- Only tested, at drawn speeds and frame rates: that those two hand the cabinet every new print's
  cast, in order. Also that it keeps the first of each gait, even with two tabs open.

### The dinosaur gains energy only from the slope or your hand

The equations propose each move, and the toy's account decides (toy.stet, walk.stet, session.stet).

- Checked on every tick: a move that would have more energy than the slope has paid for is slowed
  until it doesn't, or refused.
- Proved: no tick gets past that check. To the microjoule, the toy's energy is what the hand and the
  slope gave, less its losses, which are never negative.
- Proved: until the walk ends, a move that's paid for is made in full. One is refused only if it
  would be too rich even at a standstill. The toy has then stalled and its walk is over, so it never
  hangs in mid-stride.
- Proved: the hand is credited with just the energy that a flick or an adjustment adds. As time
  passes, the hand only eases each knob toward its slider, by at most 1 mm or 0.1° a tick, and never
  pushes the legs. Unless the walk ends, a knob arrives within 640 ticks of its last turn. Once they
  all have, the hand adds nothing until it's used again.
- Only tested: the formula for the energy, against a separate model made of point masses; that a
  knob's smallest move costs the hand under 5 mJ in the first waddle; and that the ticks keep time
  with the clock.
- Only tested, in random play: that the equations keep energy by themselves, apart from rounding. So
  the check trims at most 0.1 mJ, or ten times what rounding added, and refuses no move. The
  only stalls that have been found take four or more well-aimed flicks.

### A button on the map gives its gait

With hands off, the caption names the gait at the 60th print after every knob has arrived, or after
the press if they're all there already. If easing the walking toy gives that, it's eased and keeps
its trackway. If not, it's nudged from the top at the new tilt, with a notice. A paused toy counts
as walking, and only that nudge ends its pause. If the toy isn't walking, a button only sets the
tilt (session.stet, forecast.stet).

The page decides by a forecast, which it makes by walking a copy of the toy in private.

- Proved: after a button is pressed on a walking toy, the forecast is the gait that the map has at
  that tilt. The toy starts again only if the forecast for easing it wasn't that gait. Otherwise
  its trackway is kept. A toy that isn't walking is never set going.
- Only tested, on random walks: that the forecast comes true.

### "Set up again" walks a cast's strides

Its walk starts on fresh clay with the cast's setup, and lays the cast's eight strides in order,
each within 3 mm, among its first ten prints. It then walks on by gravity, and the caption names the
new prints by the usual rules. For that, a cast keeps a start, which is how the toy was moving as its
left foot landed, eight or nine prints before the cast's last. One that was saved without a start is
set up by a nudge (cast.stet, walk.stet, session.stet).

A waddle, a limp or a jig opens part of the way into that walk, so that the caption names it at
once. Its first twenty prints are walked in private, and it opens at the landing where the last
stretch of them with the cast's name begins. The prints up to there are on the clay, in the strip
and in the account, can be gone back to, and give any cast that they would have given if watched.
With the sound on, only the landing that it opens at knocks.

A scramble, a shuffle and a cast with no start open on fresh clay. So does a jig whose first twenty
prints are never called a jig, since a gait is called repeating only when the recent strides repeat.

- Proved: each new cast has a start, taken from the walk's record of that landing. The toy had the
  cast's setup there, and no hand has touched it since.
- Proved: its walk starts with that setup and that motion, on fresh clay, and all of the toy's
  energy is then the hand's. A scramble and a shuffle open right there.
- Proved: a waddle, a limp or a jig that has a start opens under way just when one of its first
  twenty prints has that name, and it opens at such a print. Its strides do repeat there, though
  the name may be gone by the next print. Skipping ahead adds no energy from the hand, and is no
  touch.
- Proved: wherever it opens, the toy is walking, with the cast's setup, at "Now" and at the speed
  that you had set.
- Only tested, on random walks whose casts are saved and read back: that the same start then gives
  the same strides; that a walk which opens under way is the very one that would have been watched
  from its first step; and that a waddle or a limp always gets its name in time.
- Only tested: which of the named prints it opens at, and that the skipped prints give their casts.

### The strip tells the story of the walk

Each print has the name that the gait had as it landed, and neighbors with one name make a stretch.
After a fall, the closing run of "Finding its feet" and "Scramble", twelve prints at most, becomes
"Scramble before the tumble", if the final strides meet a scramble's second and third rules. A stall
gets none. That name gives no cast, and is never the live caption.

A notch marks each step in which the tail was flicked or a knob moved on the toy. Step 21 runs from
print 20 to print 21, or to the walk's end. So there's none for a nudge, for a knob that's turned
after the end, or for one that's turned in a pause until the toy walks on (story.stet, session.stet,
walk.stet).

- Proved: the stretches cover every print in order, and neighbors have different names. Each print's
  name was read from the prints up to it, and is a waddle, a limp or a jig only if those repeat.
- Proved: which prints become the scramble before the tumble, given whether the final strides look
  scrambled, and that strides which only dwindle never do. How uneven they have to be is only
  tested.
- Proved: a flick, or a knob's move, before the walk's end notches the step that's under way.
  Otherwise time, a flick and a knob leave the notches alone.
- Only tested, in Chromium: that 1,000 prints fit at 320 px, and that a phone can show the stage,
  the strip, the slider and "Go back to here" at once, at 390 by 800 px.
- Only tested, in Chromium: that a stretch's label, by mouse or by keyboard, says what a screen
  reader is told for as long as it's in sight, and goes when the stretch does.

### Looking back changes nothing

Looking at a print pauses a walking toy. The stage, the sliders, the map and the energy figures show
that landing, and the caption gives the strip's name for it. The clay and the chart wind back, and
the dent is hidden. The knobs, the handles, the flicks and the map's buttons are disabled. It makes
no sound and takes no cast. "Now" shows the present as it was left, and Resume walks on from there.
A nudge uses the present's knobs, and not the ones that are being looked at (site/src/play.stet).

- Proved: looking leaves the walk and its knobs just as they were, and so does a flick, a knob or a
  map's button meanwhile.
- Only tested, after every event of the page tests: that the clock is stopped while looking.

### Going back makes a landing the present

"Go back to here" leaves the toy paused just after that landing, with the knobs, the account and the
steps since the last touch as they were then. Left alone, it lays the very prints, and meets the
very end, that it would have if nothing had been done after that landing. Only this, or a fresh
start, removes prints. It makes no sound, and the casts, the speed and the sound's switch stay as
they are (session.stet, walk.stet).

- Proved: going back to a print puts the walk exactly as it was just after that landing. That's the
  toy, its balanced account, the knobs, the last touch, and the prints, names and notches up to there.
- Proved: nothing that's done later changes that, whether it's time, a flick, a knob, a map's button
  that keeps the trackway, or going back to a later print first.
- Only tested: that the clock then brings the same prints and the same end, at any frame rate.
- No test listens to the page, so nothing checks that looking and going back stay silent.

### Scrolling never touches the toy

A swipe that begins on a weight, a foot, the bead, the tail or the ramp's handle drags it, and the
page stays still. From anywhere else on the stage, it scrolls the page. A swipe up or down from a
slider scrolls too, so a slider takes a finger's value only once that slides along it or is lifted
(site/src/stage/stage.stet, site/src/range_input.stet).

- Only tested, in Chromium's touch emulation and not on a real phone: that a swipe on the stage or
  on a slider either scrolls or moves something, and never does both.
- Only tested, in Chromium: that each panel's contents keep inside its margins, from 320 px up.

## Its limits

- The live caption can't know that a fall is coming, so "Scramble" keeps its wait of 24 steps. Most
  falls go straight from "Finding its feet", and the strip names their scramble afterward.
- A toy that landed in the splits would fall in that same tick, and going back to that print would
  keep the fall, since that's the very end that it met. None of 2,056 random falls was like that.
- In a long walk, a short stretch is too thin to press. The arrow keys reach every stretch, and the
  slider's reach every print.
- A limp of 3 to 4 mm may be called a waddle at one print and a limp at another.
- Strides that take more than eight to repeat can be called a scramble.
- A cast takes eight prints, so it may catch a gait that's slowly fading. The cabinet never replaces
  a cast, even a scramble that was settling into a jig. When it's set up again, the caption follows
  the strides as they change.
- A jig that's set up again may be named late, briefly or never. It takes 10 to 20 prints to name,
  which is more than its cast holds. Of 3,389 jigs cast from random toys, 374 had drifted too much by
  then, and so open on fresh clay with "Finding its feet". None of 18,402 waddles and limps did.
- On a short screen, the stage and "Look back" needn't be in sight together.
- A reload keeps only the casts. A saved cast's name is taken on trust, as is its start. A cast that
  couldn't be saved lasts for that visit.

## What's simplified

The model is flat, and its ramp has no end. Each leg is a straight rod that never slips or bounces,
and the clay stops the free foot only when it lands. So that foot passes through the ground as the
legs cross, where a real toy would rock sideways, by under 5 mm in the first waddle. If it doesn't
get clear again the toy trips, and the rod can be over 200 mm deep by the end of the fall.

The bending knee, the jaw and the tail's quiver are only drawn. It's tested in random play that the
knee bends enough to keep the free foot out of the clay, even in a fall.

The nudge is a practiced one, which tries up to 32 pushes in private and gives the best. A toy
that's eased to a tilt by the slider or the ramp's handle may settle into another gait than the map
shows for a nudge there, or fall. It may also walk on where the map is blank.

## Stet's parts

The page uses the starter's look, icons, toasts, floating, list_keys and shortcuts. It leaves out
tooltips, since a tooltip keeps the text that it opened with, and a stretch's label has to keep up
with the walk. A hover card from there wouldn't go at a press or a scroll. It leaves out
extra/zoomable, which pans a whole picture. A trackway grows without limit and only a stretch of it
is drawn, so a slider winds it back. It leaves out tabs too, since the panels are meant to be
watched together. And it leaves out extra/undo, which keeps a whole copy for each of a limited
number of steps, where a walk needs just one small record for each print.
