import ./gait { Gait, read_gait }

fn gait_after_60_steps(setup: Setup) -> Gait? {
  var walk = nudged(setup)
  for _ in 0..60 {
    if not walk.take_step() { return none }
  }

  read_gait(walk.trackway.prints, 0).gait
}

test "a steeper and steeper ramp doubles the waddle's period on the way to a tumble" {
  expect gait_after_60_steps(Setup { slope: 0 }) == :shuffle
  expect gait_after_60_steps(Setup { slope: each(5, 20, 44, 58) }) == :waddle
  expect gait_after_60_steps(Setup { slope: 65 }) == :limp
  expect gait_after_60_steps(Setup { slope: 68 }) == :jig
  expect gait_after_60_steps(Setup { slope: 71 }) == :scramble
  expect gait_after_60_steps(Setup { slope: 80 }) is none
}

test "moving a weight is enough to make it limp" {
  expect gait_after_60_steps(Setup { left_weight: 260 }) == :limp
  expect gait_after_60_steps(Setup { right_weight: 260 }) == :limp
}

test "the rehearsals leave no trace on the walk that's handed over" (setup: Setup) {
  walk = nudged(setup)
  expect walk.trackway.prints.is_empty() and walk.setup() == setup
  expect walk.toy.from_slope == 0 and walk.toy.walker.motion.rates.stance > 0.0
}
