# The Waddling Fossil

This page is for people who love wooden toys. A dinosaur skeleton walks down a ramp of clay by
gravity alone, and you alter its legs and its ramp to see how it walks. Its gaits aren't scripted.
They come out of the equations of a passive walker, which waddles, limps, jigs, scrambles, shuffles
or falls.

## Try it

You need Stet, and Node 22.15 or later. Run this in the project's folder, and open the address that
it prints, which is http://127.0.0.1:8080.

    stet run --watch

1. Press **Nudge**. The caption says "Finding its feet". At the tenth print, about five seconds
   later, it says "Waddle", over "Steady steps of 323 mm."
2. Slide **Left leg's weight** to "260 mm down". The arrow keys move it by a millimeter at a time.
3. Press **Nudge from the top**. At print 13 the caption says "Limp", and by print 20 its second
   line is "A long step of 331 mm, then a short one of 313 mm."

There's more to do from there.

- Drag the weights, the feet, the tail's bead or the ramp's handle, which do what the sliders do.
- Flick the tail up with F or down with D, and add Shift for a hard flick. You can also pull the
  tail and let go, or call the pull off with Escape. N nudges, and P pauses.
- Read the trackway and the strip above it. With the sound on, each gait has a tune.
- Look back at any print, and press "Go back to here" to try something else from there.
- Find a jig on the map under the Tilt slider, and fill the cabinet with a cast of all five gaits.

## What's proved and what's tested, in short

The page makes three main promises, and the compiler proves the heart of each for every input.

- Each landing leaves exactly one print, in order. That the sole really meets the clay there is only
  tested.
- A gait is called a waddle, a limp or a jig only when the recent strides repeat to within 3 mm.
- The dinosaur gains energy only from the slope or your hand. This is checked on every tick, and
  it's proved that no tick gets past the check. The formula for the energy is only tested.

Much of what casts, the strip, the map's buttons and going back do is proved too. But the proofs
leave out most of the page around the rules. It's only tested that each control uses the right rule
with the right values, that everything is drawn as the rules give it, and that nothing crashes.
Stet's pages are experimental, and this one has been tried only in Chromium.

[The rules](#the-rules) come next, and then [how each is checked](#how-each-rule-is-checked).

## The rules

A *knob* is the tilt or one of the skeleton's four settings, and a *setup* is all five. A *touch* is
a flick, or a knob moving on the toy. A *stride* is the distance from one print to the next. Step 21
runs from print 20 to print 21, or to the walk's end.

### Walking

The toy moves in ticks of 1/120 of a second. A nudge sets it off from the top of the ramp, over
fresh clay. The nudge is a practiced one, which tries up to 32 pushes in private and gives the best.

When you turn a knob, a walking toy is eased to the new setting, which a dashed outline marks. Each
knob moves by at most 1 mm or 0.1° a tick. Unless the walk ends, it arrives within 640 ticks of its
last turn.

The model is flat, and its ramp has no end. Each leg is a straight rod that never slips or bounces,
and the clay stops the free foot only when it lands. So that foot passes through the ground as the
legs cross, where a real toy would rock sideways, by under 5 mm in the first waddle. If it doesn't
get clear again the toy trips, and the rod can be over 200 mm deep by the end of the fall. The
bending knee, the jaw and the tail's quiver are only drawn, and the knee bends enough to keep the
drawn foot out of the clay.

### Prints

A foot lands when it comes down out of the air, more than 8 mm ahead of the other, and takes the
weight. Each landing leaves exactly one print, and nothing else does. A trip isn't a landing, and
nor is a foot that comes down behind as the toy rocks back.

Prints are numbered in order, alternate from the right foot and go downhill. Time, a flick and a
knob never change one. Only setting the toy off afresh, or "Go back to here", removes any.

### Gaits

A walk is a shuffle when its last eight strides are all under 80 mm. A walk of fewer than eight
prints is one if they all are.

Any other walk is named by its shortest pattern. A pattern of *n* strides repeats if, among the last
2*n* + 4, any two on the same beat are within 3 mm. It also has to differ from each shorter pattern,
in the same way every time round. It's a waddle if *n* is 1, a limp if it's 2, and a jig if it's 3
to 8. So a limp of 3 to 4 mm may be called a waddle at one print and a limp at another, and strides
that take more than eight to repeat can be called a scramble.

A walk with no pattern is a scramble when all of these hold, and is otherwise "Finding its feet":

1. It has taken 24 or more steps since it set off, or was last touched.
2. One of its last ten strides is more than 3 mm longer than that foot's one before.
3. Among its last twelve strides, two by the same foot differ by 15 mm or more.

The live caption can't know that a fall is coming, so most falls go straight from "Finding its
feet". Every stride that the chart's caption counts as repeating is in sight on the chart.

### Energy

To the microjoule, the toy's energy is what the hand and the slope gave, less its losses, which are
never negative. The hand is credited with just the energy that it adds by setting the toy off, by a
flick or by moving a knob. It never pushes the legs as time passes, and once every knob has arrived
it adds nothing until it's used again.

The equations propose each move, and the toy's account decides. A move that the slope has paid for
is made in full, and one with more energy than that is slowed until it's paid for. If it would be
too rich even at a standstill, it's refused. The toy has then stalled and its walk is over, so it
never hangs in mid-stride. The only stalls that have been found take four or more well-aimed flicks.

### The strip

Each print has the name that the gait had as it landed, and neighbors with one name make a stretch.
After a fall, the closing run of "Finding its feet" and "Scramble", twelve prints at most, becomes
"Scramble before the tumble", if the final strides meet a scramble's second and third rules. A stall
gets none. That name gives no cast, and is never the live caption.

A notch marks each step that had a touch. So there's none for a nudge, for a knob that's turned
after the end, or for one that's turned in a pause until the toy walks on.

A stretch shows its label to the mouse or the keyboard. The label says what a screen reader is told
for as long as it's in sight, and goes when the stretch does. In a long walk, a short stretch is too
thin to press, but the arrow keys reach every stretch, and the slider's reach every print.

### Looking back and going back

Looking at a print pauses a walking toy, and changes nothing else about the walk. The stage, the
sliders, the map and the energy figures show that landing, and the caption gives the strip's name
for it. The clay and the chart wind back, and the dent is hidden. The knobs, the handles, the flicks
and the map's buttons are disabled. "Now" shows the present as it was left, and Resume walks on from
there. A nudge uses the present's knobs, and not the ones that are being looked at.

"Go back to here" leaves the toy paused just after that landing, with the knobs, the account, the
strip and the steps since the last touch as they were then. Left alone, it lays the very prints, and
meets the very end, that it would have if nothing had been done after that landing. So a toy that
landed in the splits, and fell in that same tick, would keep its fall. None of 2,056 random falls
was like that.

Looking back and going back make no sound, and leave the cabinet, the speed and the sound's switch
as they are.

### The map

The map shows what a nudge would do with this skeleton at every tilt. It has the gait and the last
twelve strides of a 60-step trial with hands off, and it's blank where that trial ends early. Its
note says just that. A toy that's eased to a tilt by the slider or the ramp's handle may settle into
another gait than the map shows, or fall. It may also walk on where the map is blank.

A button on the map sets the tilt in the middle of its gait's widest band. If the toy isn't walking,
that's all it does. Otherwise, with hands off, the caption names that gait at the 60th print after
every knob has arrived, or after the press if they're all there already. If easing the toy gives
that, it's eased and keeps its trackway. If not, it's nudged from the top at the new tilt, with a
notice. A paused toy counts as walking, and only that nudge ends its pause.

### Casts

A cast is due when one of the five gaits has been named at eight prints in a row, and the last touch
was sixteen or more steps ago. It has that name, the setup and the last eight strides. It also has a
*start*, which is how the toy was moving as its left foot landed, eight or nine prints before the
cast's last.

The cabinet takes the first cast of each gait that's due, at any speed and any frame rate, and never
replaces it. Eight prints are few, so a cast may catch a gait that's slowly fading, or a scramble
that was settling into a jig.

A reload keeps only the casts, and one that couldn't be saved lasts for that visit. If any saved
cast has a number that's out of range, the whole cabinet opens empty. Otherwise a saved cast's name
and start are taken on trust.

### "Set up again"

This sets the toy off from the cast's start, on fresh clay and with the cast's setup. It lays the
cast's eight strides in order, each within 3 mm, among its first ten prints. It then walks on by
gravity, and the caption follows the strides by the usual rules. A cast that was saved without a
start is set up by a nudge. Either way the toy is walking, at "Now" and at the speed that you had
set.

A waddle, a limp or a jig that has a start opens part of the way into that walk, so that the caption
names it at once. Its first twenty prints are walked in private, and it opens at the landing where
the last stretch of them with the cast's name begins. Skipping ahead is no touch, and adds no energy
from the hand. The prints up to there are on the clay, in the strip and in the account, can be gone
back to, and give any cast that they would have given if watched. With the sound on, only the
landing that it opens at knocks.

Any other cast opens before its first print, and so does a jig whose first twenty prints are never
called a jig. A jig takes 10 to 20 prints to name, which is more than its cast holds, so it may be
named late, never, or for just one print. Of 3,389 jigs cast from random toys, 374 had drifted too
much to open under way. None of 18,402 waddles and limps had.

### Touch screens

Scrolling never touches the toy. A swipe that begins on a weight, a foot, the bead, the tail or the
ramp's handle drags it, and the page stays still. From anywhere else on the stage, it scrolls the
page. A swipe up or down from a slider scrolls too, so a slider takes a finger's value only once
that slides along it or is lifted.

### Small screens

The page fits any width from 320 px. Each panel's contents keep inside its margins, and the strip
has room for 1,000 prints. At 390 by 800 px, the stage, the strip, the "Look back" slider and "Go
back to here" can all be in sight at once. On a shorter screen they needn't be.

## How each rule is checked

    stet prove
    stet test    # needs Chromium too

"Random play" is random skeletons on random ramps, with their knobs turned and their tails flicked
at random, watched at every tick. The files that are named are in site/src/rules.

**Walking** (session.stet, session/easing.stet). How fast a knob moves, and how soon it arrives, are
proved. It's only tested that the ticks keep time with the clock, and how deep the free foot goes.
In random play, a foot that's more than 50 mm deep means a fall within half a second, with no more
prints. The drawn knee is tested in random play too, falls included.

**Prints** (walker.stet, walk.stet, trackway.stet, ../app.stet). How prints are laid and kept is
proved, with a landing recognized by the angles of the legs. It's proved that the page gets fresh
clay only as it opens or sets the toy off, and that only "Go back to here" asks for the walk to be
taken back. It's also proved that the toy stands in its newest print, that the strides add up to
where each print is, and that asking for a length of clay gives just the prints in it. It's only
tested, in random play, that the sole really meets the clay at a landing's angles, and that the
print is within 1 mm of that spot. If the foot skims in, the print is somewhere along that tick's
skim.

**Gaits** (gait.stet). The rules for a shuffle, a waddle, a limp and a jig are proved, though the
proof shares the code that says whether a pattern differs from the shorter ones. So it's proved as
well that a limp's strides are long and short by turns. Unless the walk is a shuffle, even steps are
always a waddle, and steps that repeat in pairs more than 3 mm apart are always a limp. It's only
tested that two odd strides don't turn a steady walk into a jig, and that a jig which repeats
exactly is never missed. It's proved that a scramble waits its 24 steps, and is never named while
each foot's strides are just dwindling. How uneven it has to be is only tested, and so is the chart.

**Energy** (toy.stet, walk.stet, session.stet). The account checks every move as the page runs. It's
proved that no move gets past it, that it balances, and that the hand and a stall keep to their
rules. The formula for the energy is only tested, against a separate model made of point masses. So
is the cost of a knob's smallest move, which is under 5 mJ in the first waddle. In random play, the
equations keep energy by themselves, apart from rounding. The check there trims at most 0.1 mJ, or
ten times what rounding added, and refuses no move. The caption for a stall is tested apart from the
page, since no page test can aim the flicks for one.

**The strip** (story.stet, walk.stet, session.stet). The names, the stretches and the steps that get
a notch are proved. So is which prints become the scramble before the tumble, given whether the
final strides look scrambled, and that strides which only dwindle never do. How uneven they have to
be is only tested, and so are the labels.

**Looking back and going back** (session/going_back.stet, ../play.stet). It's proved that looking
leaves the walk and its knobs just as they were, and so does a flick, a knob or a map's button
meanwhile. It's proved that going back puts the walk exactly as it was just after that landing,
whatever was done later, including going back to a later print first. It's only tested that the
clock then brings the same prints and the same end, at any frame rate. That the clock is stopped
while looking is tested after every event of the page tests. No test listens to the page, so nothing
checks the silence.

**The map** (forecast.stet, session/map_button.stet). It's proved that the map's gait and strides
are its trial's, and that a button's tilt is one where the map has that gait, whenever the map has
it anywhere. A button decides by a forecast, which it makes by walking a copy of the toy in private.
It's proved that after the press, a walking toy's forecast is the map's gait. It's also proved that
the toy starts again only if the forecast for easing it wasn't that gait, that it otherwise keeps
its trackway, and that a toy which isn't walking is never set going. It's only tested, on random
walks, that the forecast comes true, and that a trial is the walk that a nudge on the page gives.
The note and the middle of the band are only tested too.

**Casts** (cast.stet, ../app.stet). When a cast is due, and what it holds, are proved. Its start is
from the walk's record of that landing, where the toy had the cast's setup, and no hand has touched
it since. In a cast of a waddle or a limp, each stride is within 3 mm of that foot's one before.
It's proved that a cast depends only on the walk up to its landing, that the casts found for a
frame's prints are just those that were due, and that only the running clock and "Set up again"
write to the cabinet. It's only tested, at drawn speeds and frame rates, that those two hand it
every new print's cast in order, and that it keeps the first of each gait, even with two tabs open.
A saved cast's numbers are checked as it's loaded.

**"Set up again"** (session/set_up_again.stet, ../play.stet). It's proved how the toy sets off, that
all of its energy is then the hand's, and what skipping ahead leaves alone. It's proved which casts
open under way, that they open at a print which has the cast's name, and that the strides do repeat
there. So are the setup, "Now" and the speed, wherever it opens. It's only tested, on random walks
whose casts are saved and read back, that the same start gives the same strides, that a walk which
opens under way is the very one that would have been watched, and that a waddle or a limp always
gets its name in time. It's also only tested which of the named prints it opens at, that the skipped
prints give their casts, and that the button uses the cast on its shelf.

**Touch screens and small screens** are only tested, in Chromium. Touch is tested in its emulation,
and not on a real phone.

## Finding your way in the code

The rules are in site/src/rules, and each layer there wraps the one before. A `Walker` is the toy in
one pose, and a `Toy` adds its energy account. A `Walk` adds the prints, and a `Session` adds the
knobs and the clock. site/src/play.stet holds the page's session, and the views are around it.

Tests are beside the file that they test, and share the two files named helpers.tests. A spec
function or a slow model can look like a copy of the code that it checks. Keep the two apart, or one
slip would change both.

The page uses Stet's starter look, icons, toasts, floating, list_keys and shortcuts. It leaves out
tooltips, since a tooltip keeps the text that it opened with, and a stretch's label has to keep up
with the walk. A hover card from there wouldn't go at a press or a scroll. It leaves out
extra/zoomable, which pans a whole picture. A trackway grows without limit and only a length of it
is drawn, so a slider winds it back. It leaves out tabs too, since the panels are meant to be
watched together. And it leaves out extra/undo, which keeps a whole copy for each of a limited
number of steps, where a walk needs just one small record for each print.
