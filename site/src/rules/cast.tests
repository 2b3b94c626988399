fn cast_of_limp(steps: Size, touched_at: Size) -> Cast? {
  var track = trackway.Trackway()
  for i in 0..20 + steps {
    stride = if i < 20 { 200 + 2 * i } else if i % 2 == 0 { 300 } else { 260 }
    track.stamp(track.last_leg().other(), track.length() + stride)
  }

  take_cast(track.prints, touched_at, Setup {})
}

test "a gait is cast once it has been named at eight prints in a row" {
  expect cast_of_limp(14, 0) is none
  strides: List<Stride> = [260, 300, 260, 300, 260, 300, 260, 300]
  expect cast_of_limp(15, 0) == Cast { gait: :limp, setup: Setup {}, strides }
}

test "a gait isn't put down to a setup that has only just been changed" {
  expect cast_of_limp(30, 35) is none
  expect cast_of_limp(30, 34) is not none
}
