import ./helpers { cast_from, trackway_of }
import ./nudge

fn lasting_in(strides: [Int], touched_at: Size = 0) -> LastingGait? {
  lasting_gait(trackway_of(strides).prints, touched_at)
}

// Twenty strides that don't repeat, and then this many of a limp.
fn late_limp(steps: Size) -> List<Int> {
  List.filled_by(20, i => 200 + 2 * i) + List.filled_by(steps, i => 300 - i % 2 * 40)
}

test "a gait is cast once it has been named at eight prints in a row" {
  expect lasting_in(late_limp(14)) is none
  strides: List<Stride> = [260, 300, 260, 300, 260, 300, 260, 300]
  expect lasting_in(late_limp(15)) == LastingGait { gait: :limp, strides }
}

test "a gait isn't put down to a setup that has only just been changed" {
  expect lasting_in(late_limp(30), touched_at: 35) is none
  expect lasting_in(late_limp(30), touched_at: 34) is not none
}

test "each of the five gaits can be cast, but not a drift or smooth clay" {
  expect lasting_in(List.filled(30, 300))?.gait == :waddle
  expect lasting_in(List.filled_by(30, i => 300 + i % 2 * 20))?.gait == :limp
  expect lasting_in(List.filled_by(30, i => 300 + i % 8 * 20))?.gait == :jig
  expect lasting_in(List.filled_by(40, i => 200 + i * i * 7 % 101))?.gait == :scramble
  expect lasting_in(List.filled(30, 50))?.gait == :shuffle
  expect lasting_in(List.filled_by(40, i => 200 + i)) is none
  expect lasting_in([]) is none
}

test "a toy that runs down smoothly isn't cast as a scramble" {
  setup = Setup { slope: 8, left_weight: 164, right_weight: 311, foot_curve: 166, tail_weight: 120 }
  var walk = nudge.nudged(setup)
  while walk.take_step() { expect cast_from(walk)?.gait != :scramble }

  // Each foot's stride is shorter than its last, right up to the fall.
  prints = walk.trackway.prints
  expect prints.size > 32
  for i in 14..prints.size { expect prints[i].stride <= prints[i - 2].stride }
}

test "a limp whose short step is under 80 mm is cast as a limp" {
  expect lasting_in(List.filled_by(30, i => 85 - i % 2 * 10))?.gait == :limp
}
