// What one skeleton would do at each tilt, found by walking it there in private.
import ./gait { Gait, read_gait }
import ./nudge
import ./setup { Setup, Slope }
import ./trackway { latest }

pub const trial_steps = 60

// `gait` is none if the toy doesn't last the trial. `strides` are its last few, without repeats.
pub data Outcome { key slope: Slope, gait: Gait? = none, strides: List<Int> = [] }

pub fn try_out(setup: Setup) -> Outcome {
  var walk = nudge.nudged(setup)
  for _ in 0..trial_steps {
    if not walk.take_step() { return Outcome { slope: setup.slope } }
  }

  var strides = List<Int>()
  for print in latest(walk.trackway.prints, 12) {
    if not strides.has(print.stride) { strides.push(print.stride) }
  }

  Outcome { slope: setup.slope, gait: read_gait(walk.trackway.prints, 0).gait, strides }
}

// The middle of the longest unbroken run of this gait, which is where it's surest to be found.
pub fn best_slope(outcomes: [Outcome], wanted: Gait) -> Slope? {
  var best: Slope? = none, longest = 0, run = 0
  for i, outcome in outcomes {
    run = if outcome.gait == wanted { run + 1 } else { 0 }
    if run > longest {
      longest = run
      best = outcomes[i - run / 2].slope
    }
  }

  best
}
