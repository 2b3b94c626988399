import ./nudge

fn cast_of_limp(steps: Size, touched_at: Size) -> Cast? {
  var track = trackway.Trackway()
  for i in 0..20 + steps {
    stride = if i < 20 { 200 + 2 * i } else if i % 2 == 0 { 300 } else { 260 }
    track.stamp(track.last_leg().other(), track.length() + stride)
  }

  take_cast(track.prints, touched_at, Setup {})
}

test "a gait is cast once it has been named at eight prints in a row" {
  expect cast_of_limp(14, 0) is none
  strides: List<Stride> = [260, 300, 260, 300, 260, 300, 260, 300]
  expect cast_of_limp(15, 0) == Cast { gait: :limp, setup: Setup {}, strides }
}

test "a gait isn't put down to a setup that has only just been changed" {
  expect cast_of_limp(30, 35) is none
  expect cast_of_limp(30, 34) is not none
}

fn cast_of(strides: [Int]) -> Cast? {
  var track = trackway.Trackway()
  for stride in strides {
    track.stamp(track.last_leg().other(), track.length() + stride)
  }

  take_cast(track.prints, 0, Setup {})
}

test "each of the five gaits can be cast, but not a drift or smooth clay" {
  expect cast_of(List.filled(30, 300))?.gait == :waddle
  expect cast_of(List.filled_by(30, i => 300 + i % 2 * 20))?.gait == :limp
  expect cast_of(List.filled_by(30, i => 300 + i % 8 * 20))?.gait == :jig
  expect cast_of(List.filled_by(40, i => 200 + i * i * 7 % 101))?.gait == :scramble
  expect cast_of(List.filled(30, 50))?.gait == :shuffle
  expect cast_of(List.filled_by(40, i => 200 + i)) is none
  expect cast_of([]) is none
}

test "a toy that runs down smoothly isn't cast as a scramble" {
  setup = Setup { slope: 8, left_weight: 164, right_weight: 311, foot_curve: 166, tail_weight: 120 }
  var walk = nudge.nudged(setup)
  while walk.take_step() {
    expect take_cast(walk.trackway.prints, 0, setup)?.gait != :scramble
  }

  // Each foot's stride is shorter than its last, right up to the fall.
  prints = walk.trackway.prints
  expect prints.size > 32
  for i in 14..prints.size { expect prints[i].stride <= prints[i - 2].stride }
}

test "a limp whose short step is under 80 mm is cast as a limp" {
  expect cast_of(List.filled_by(30, i => 85 - i % 2 * 10))?.gait == :limp
}
