import ./helpers { trackway_of }

fn reading_of(strides: [Int], touched_at: Size = 0) -> Reading {
  read_gait(trackway_of(strides).prints, touched_at)
}

fn cycled(pattern: [Int], count: Size) -> List<Int> {
  List.filled_by(count, i => pattern[i % pattern.size])
}

expect reading_of([]) == Reading { gait: :settling }

test "each gait is named at the stride that completes its evidence" {
  expect reading_of(cycled([280], 5)).gait == :settling
  expect reading_of(cycled([280], 6)) == Reading { gait: :waddle, period: 1 }
  expect reading_of(cycled([300, 250], 7)).gait == :settling
  expect reading_of(cycled([300, 250], 8)) == Reading { gait: :limp, period: 2 }
  expect reading_of(cycled([300, 250, 320, 230], 11)).gait == :settling
  expect reading_of(cycled([300, 250, 320, 230], 12)) == Reading { gait: :jig, period: 4 }
  expect reading_of(cycled([300, 250, 200], 10)) == Reading { gait: :jig, period: 3 }
}

test "3 mm is the same stride, and 4 mm isn't" {
  expect reading_of(cycled([280, 283], 8)).gait == :waddle
  expect reading_of(cycled([280, 284], 8)).gait == :limp
}

test "strides that creep by a millimeter at a time don't repeat" {
  expect reading_of(List.filled_by(40, i => 200 + i)) == Reading { gait: :settling }
}

test "one odd stride ends a gait, until it has dropped out of the recent ones" {
  expect reading_of(cycled([280], 10) + [270]).period is none
  expect reading_of([100, 270, 280, 280, 280, 280, 280, 280]).gait == :waddle
}

test "uneven strides are a scramble once the toy has had time to settle" {
  strides = List.filled_by(30, i => 200 + i * i * 7 % 101)
  expect reading_of(strides, touched_at: 6).gait == :scramble
  expect reading_of(strides, touched_at: 7).gait == :settling
}

test "a limp that's still deepening isn't a scramble" {
  strides = List.filled_by(40, i => if i % 2 == 0 { 300 + i } else { 250 })
  expect reading_of(strides).gait == :settling
}

test "tiny strides are a shuffle, however alike they are" {
  expect reading_of(cycled([79], 10)) == Reading { gait: :shuffle }
  expect reading_of(cycled([80], 10)).gait == :waddle
}

test "a jig has its shortest period, though every multiple of that repeats too" {
  pattern = [300, 250, 320, 230, 340, 210, 360, 190, 380]
  for period in 3..=8 {
    expect reading_of(cycled(pattern[..period], 40)) == Reading { gait: :jig, period }
  }

  expect reading_of(cycled(pattern, 40)) == Reading { gait: :scramble }
}

test "a scramble needs one foot's strides to differ by 15 mm, among the last twelve" {
  creeping = List.filled_by(30, i => 200 + i)
  expect reading_of(creeping + [234]).gait == :settling
  expect reading_of(creeping + [235]).gait == :scramble
}

test "a waddle that's been jogged by a few millimeters isn't a limp or a jig" {
  // These are what the first waddle does as its tail's bead, or its right weight, is slid a little.
  jog: List<Int> = each([326, 322, 323, 323], [320, 323, 324], [324, 320])
  expect reading_of(cycled([323], 20) + jog) == Reading { gait: :settling }
}

type Jog = Int where -6 <= it <= 6
type Ago = Int where 0 <= it <= 20

test "two odd strides don't lengthen the period of a steady walk" (
  first: Jog,
  second: Jog,
  ago: Ago,
) {
  pattern: List<Int> = each([300], [300, 250], [300, 250, 200], [300, 250, 320, 230])
  var strides = cycled(pattern, 40)
  strides[38 - ago] += first
  strides[39 - ago] += second
  if reading_of(strides).period is some(period) { expect period == pattern.size }
}

// So few lengths make for many ties and near misses.
type Beat = Int where 300 <= it <= 306

test "strides that repeat exactly are always given a period" (beats: [Beat; 8], period: Period) {
  strides = cycled(beats[..period].map(beat => Int(beat)), 40)
  expect reading_of(strides).period is some(named) and named <= period
}

test "a small jig isn't taken for a limp because its alternate strides are within 3 mm" {
  expect reading_of(cycled([97, 102, 100, 99], 20)) == Reading { gait: :jig, period: 4 }
}

test "dwindling strides are a scramble only if one is over 3 mm longer than that foot's last" {
  dwindling = List.filled_by(30, i => 300 - 4 * i)
  expect reading_of(dwindling + [dwindling[28] + 3]).gait == :settling
  expect reading_of(dwindling + [dwindling[28] + 4]).gait == :scramble
}

test "one short stumble among long strides isn't a shuffle" {
  // A real toy takes these five steps, and then falls.
  expect reading_of([288, 291, 265, 316, 55]).gait == :settling
}

type NearlyTiny = Int where 70 <= it <= 90

test "a steady walk is a shuffle at every step, or at none" (
  beats: [NearlyTiny; 8],
  period: Period,
) {
  pattern = beats[..period].map(beat => Int(beat))
  for count in 30..38 {
    expect (reading_of(cycled(pattern, count)).gait == :shuffle) == pattern.all(beat => beat < 80)
  }
}
