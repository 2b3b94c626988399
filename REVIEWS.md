# Reviews

The bugs below have since been fixed, and the questions settled. README.md has the rules as they stand.

## 2027-01-08, at 58fffed

One small bug, and three things for the owner to decide. Knobs that aren't named are as the page
opens, and each case begins with an empty cabinet.

### What was tried

- **The built page, in Chromium.** The keys after their button is disabled, dragging each part past
  the stage's edge, looking back and going back (both silent), "Set up again" after a reload and
  while looking back, two tabs, full storage, a damaged save, and a 320 px screen. A walk of 10,000
  prints still ran at 60 frames a second.
- **The rules, proved ones too.** All 4,611 casts from 144 random skeletons, saved and read back,
  laid their strides again, and each waddle and limp opened under way. Going back gave the same
  prints and the same end in 1,000 random walks. The map's buttons gave their gaits in 100 tries with
  knobs turned just before. Up to 200 hard flicks at one instant only toppled the toy.

### Bug: on Fast, one slow frame can lose a cast, and going back then takes it

- **Input.** Set the right weight to 260 and the tilt to 5.7°, choose Fast, and nudge. Have the
  browser stall for 0.3 seconds just before print 31. Pause after print 45. Then look at print 31,
  and press "Go back to here". In a page test, `tab.set_frame_rate(5)` does for the stall.
- **Right answer.** The cabinet has a scramble and a jig, "2 of 5 found", as it does with no stall.
  The strip says "Scramble, prints 24 to 31", and README.md says that a gait which is named at eight
  prints in a row gives a cast. It also says that going back leaves the casts as they are.
- **What it did.** At the pause the cabinet had only the jig, "1 of 5 found". "Go back to here" then
  made it "2 of 5 found", with the notice "A cast of this scramble is in your cabinet." That was so
  in three runs of three. It takes a gait that only just lasts long enough, so it will be rare.

### For the owner to decide

README.md allows each of these.

1. **Should every jig be named when it's set up again?** The ticket asks for that, and 45 of 655 jig
   casts still opened on "Finding its feet". One from left weight 276 at 6.0° waits until print 22.
   One from left weight 260 at 5.6° is called a limp from print 11 to print 100, and never a jig.
2. **Is a name that lasts half a second enough?** Cast the jig with left weight 200 at 6.9°, and set
   it up again. It opens as "Jig" at print 12, is "Finding its feet" from print 13, and is "Scramble"
   from print 24. It isn't a jig again until print 50. Of the 655, 32 lost their name within three
   prints of opening.
3. **Should a better cast be able to replace a poor one?** The cabinet keeps the first for good, so
   whoever gets one of those jigs is stuck with it. The same goes for the scramble in the bug above.
   Its strides are 330, 372, 338, 372, 330, 372, 337 and 373 mm, which repeat every four to within
   1 mm. Set up again, it's a jig from print 12 to print 100, and never a scramble.

## 2027-01-08, a second look, at 8ca2a1e

Two more bugs, neither of which loses data or miscounts a print, and four more things for the owner
to decide. The bug and the questions above are still open. Knobs that aren't named are as the page
opens, and a skeleton is given as left weight, right weight, feet and tail.

### What was tried

- **Touch and other screens,** in Chromium's phone emulation and not on a real phone: dragging the
  parts and the sliders by finger, phones held upright and sideways, and tablets.
- **The built page, with a mouse.** Keys in the middle of a drag, Caps Lock, Ctrl+F, the browser's
  Back button, hovering, and dark mode. After each of 2,000 random actions, the strip, the tally,
  the sliders, the account and the cabinet agreed, and nothing crashed. A walk of 5,000 prints in
  960 stretches ran at 58 frames a second.
- **The words against the walk.** 3,000 random toys for up to 300 steps, a level ramp, the map at
  the knobs' ends, and easing into its blanks. On 200 random skeletons, a nudge at each tilt that a
  map's button offers gave that gait's cast.

### Bug: on a phone held sideways, the stage fills the screen and won't scroll away

- **Input.** Use a touch screen of 844 by 390 px. Nudge, wait for the waddle's cast, and tap "Set up
  again". Then swipe up or down on the sky or the clay, to get back to the controls.
- **Right answer.** The page scrolls, or some control stays in sight. Otherwise there's no plain way
  to pause, nudge again or reach the cabinet.
- **What it did.** The stage, at 820 by 394 px, covered the screen, with no button in sight. Swipes
  on it didn't move the page at all. Only a swipe in the 12 px margin at the screen's side did. It
  was the same at 915 by 412 px, and at 740 by 360 px, where 16 px more are left at the bottom.

### Small bug: a stretch's hover label goes out of date

- **Input.** Nudge at 4.4°, and at print 18 rest the mouse on the strip's green stretch. Leave it
  there until print 28.
- **Right answer.** "Waddle, prints 10 to 28". The ticket for the strip gives a stretch one label,
  on hover and for a screen reader.
- **What it did.** The label in sight still said "Waddle, prints 10 to 18", while the screen reader's
  said 10 to 28. Moving off the stretch and back put it right.

### For the owner to decide

1. **Should "Scramble" say "don't repeat" of steps that do?** Nudge 195, 294, 104, 202 at 5.2°. It
   settles into 360, 333, 366, 316, 354, 343, 360, 327, 365 and 320 mm, over and over. From print 90
   to print 300 it's "Scramble", over "Uneven steps, which don't repeat." README.md ends a jig at
   eight strides. Of 2,035 random toys that lasted, 5 were scrambles that repeat every 10 or 12.
2. **Should the map say that a toy falls, when only its nudge does?** Nudge 320, 100, 30, 357 at
   5.4°, and after print 30 move the tail's bead to 360. At print 400 it's dancing a jig, beside
   "This skeleton falls at every tilt." The usual note, "Where there are none, it falls", was untrue
   in the same way at 13 of 632 random blanks, where a toy that was eased in walked to print 300.
3. **Is one short stride a shuffle?** README.md says that it takes the last eight, but the claim
   lets a walk that has fewer be named from those. Nudge 195, 222, 28, 354 at 0.3°. It's "Shuffle" at
   print 1, and the strip keeps that, though it goes on to waddle by 93 to 95 mm.
4. **Should looking back be in sight of the stage on a short screen?** The ticket asked for that
   only at 390 by 800 px. At 375 by 553 px, and at 667 by 375 px, the slider is over 900 px below
   the stage, so you can't see the landing that you're choosing.
