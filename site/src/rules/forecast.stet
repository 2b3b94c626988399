// What one skeleton would do at each tilt, found by walking it there in private.
import ./gait { Gait, read_gait }
import ./nudge
import ./setup { Setup, Slope }
import ./toy { Toy }
import ./trackway { latest }
import ./walk { Walk }

pub const trial_steps = 60

// `gait` is none if the toy doesn't last the trial. `strides` are its last few, without repeats.
pub data Outcome { key slope: Slope, gait: Gait? = none, strides: List<Int> = [] }

// The walk after this many more steps with hands off, if it lasts.
fn walked_on(take walk: Walk, steps: Size) -> Walk? {
  claim if result is some(later) {
    later.print_count() == old walk.print_count() + steps
      and later.touched_at == old walk.touched_at
      and later.setup() == old walk.setup()
      and (steps == 0 or later.ending is none)
  }

  for _ in 0..steps {
    if not walk.take_step() { return none }
  }

  walk
}

pub fn gait_after(walk: Walk, steps: Size) -> Gait? {
  later = try walked_on(walk, steps)
  later.reading().gait
}

// The walk that a nudge gives, with hands off, if it lasts.
fn trial(setup: Setup) -> Walk? {
  claim if result is some(walk) {
    walk.print_count() == 60 and walk.ending is none and walk.setup() == setup
  }

  claim if result is none { last Walk.take_step returned false }
  claim never uses Toy.handle

  walked_on(nudge.nudged(setup), trial_steps)
}

pub fn try_out(setup: Setup) -> Outcome {
  claim result.slope == setup.slope and result.gait == gait_after(nudge.nudged(setup), 60)
  claim if trial(setup) is some(walk) {
    result.gait is some(gait)
      and gait.fits(walk.trackway.prints)
      and gait == read_gait(walk.trackway.prints, 0).gait
  } else {
    result.gait is none and result.strides.is_empty()
  }

  // The strides are those of the last twelve prints, and no others.
  claim if trial(setup) is some(walk) {
    every stride: Int {
      result.strides.has(stride) == walk.trackway.prints[48..].any(print => print.stride == stride)
    }
  }

  walk = trial(setup) else return Outcome { slope: setup.slope }
  var strides = List<Int>()
  for print in latest(walk.trackway.prints, 12) {
    if not strides.has(print.stride) { strides.push(print.stride) }
  }

  Outcome { slope: setup.slope, gait: walk.reading().gait, strides }
}

// The middle of the longest unbroken run of this gait, which is where it's surest to be found.
pub fn best_slope(outcomes: [Outcome], wanted: Gait) -> Slope? {
  claim if result is some(slope) {
    any outcome in outcomes { outcome.slope == slope and outcome.gait == wanted }
  } else {
    every outcome in outcomes { outcome.gait != wanted }
  }

  var best: Slope? = none, longest = 0, run = 0
  for i, outcome in outcomes {
    invariant 0 <= run <= i and every j in i - run..i { outcomes[j].gait == wanted }
    invariant if best is some(slope) {
      any found in outcomes { found.slope == slope and found.gait == wanted }
    } else {
      longest == 0 and every j in 0..i { outcomes[j].gait != wanted }
    }

    run = if outcome.gait == wanted { run + 1 } else { 0 }
    if run > longest {
      longest = run
      best = outcomes[i - run / 2].slope
    }
  }

  best
}
