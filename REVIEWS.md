# Reviews

## 2027-01-08, at 58fffed

One small bug, and three things for the owner to decide. Knobs that aren't named are as the page
opens, and each case begins with an empty cabinet.

### What was tried

- **The built page, in Chromium.** The keys after their button is disabled, dragging each part past
  the stage's edge, looking back and going back (both silent), "Set up again" after a reload and
  while looking back, two tabs, full storage, a damaged save, and a 320 px screen. A walk of 10,000
  prints still ran at 60 frames a second.
- **The rules, proved ones too.** All 4,611 casts from 144 random skeletons, saved and read back,
  laid their strides again, and each waddle and limp opened under way. Going back gave the same
  prints and the same end in 1,000 random walks. The map's buttons gave their gaits in 100 tries with
  knobs turned just before. Up to 200 hard flicks at one instant only toppled the toy.

### Bug: on Fast, one slow frame can lose a cast, and going back then takes it

- **Input.** Set the right weight to 260 and the tilt to 5.7°, choose Fast, and nudge. Have the
  browser stall for 0.3 seconds just before print 31. Pause after print 45. Then look at print 31,
  and press "Go back to here". In a page test, `tab.set_frame_rate(5)` does for the stall.
- **Right answer.** The cabinet has a scramble and a jig, "2 of 5 found", as it does with no stall.
  The strip says "Scramble, prints 24 to 31", and README.md says that a gait which is named at eight
  prints in a row gives a cast. It also says that going back leaves the casts as they are.
- **What it did.** At the pause the cabinet had only the jig, "1 of 5 found". "Go back to here" then
  made it "2 of 5 found", with the notice "A cast of this scramble is in your cabinet." That was so
  in three runs of three. It takes a gait that only just lasts long enough, so it will be rare.

### For the owner to decide

README.md allows each of these.

1. **Should every jig be named when it's set up again?** The ticket asks for that, and 45 of 655 jig
   casts still opened on "Finding its feet". One from left weight 276 at 6.0° waits until print 22.
   One from left weight 260 at 5.6° is called a limp from print 11 to print 100, and never a jig.
2. **Is a name that lasts half a second enough?** Cast the jig with left weight 200 at 6.9°, and set
   it up again. It opens as "Jig" at print 12, is "Finding its feet" from print 13, and is "Scramble"
   from print 24. It isn't a jig again until print 50. Of the 655, 32 lost their name within three
   prints of opening.
3. **Should a better cast be able to replace a poor one?** The cabinet keeps the first for good, so
   whoever gets one of those jigs is stuck with it. The same goes for the scramble in the bug above.
   Its strides are 330, 372, 338, 372, 330, 372, 337 and 373 mm, which repeat every four to within
   1 mm. Set up again, it's a jig from print 12 to print 100, and never a scramble.
