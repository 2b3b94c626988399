// Reads a gait from the prints alone, as someone who had dug them up would.
import ./trackway { Print, latest }

// Two strides count as the same if they're within this many millimeters.
pub const tolerance = 3

// A pattern that takes more strides than this to come round isn't looked for.
const longest_period = 8

pub type Period = Int where 1 <= it <= 8

// Shorter strides than this can dwindle away to nothing without ever leaving the tolerance.
pub const shortest_full_stride = 80

// A toy gets this many steps to settle after a touch. After that, it's scrambling if its strides
// don't repeat, don't merely dwindle, and one foot's recent ones differ by this many millimeters.
const steps_to_settle = 24
const scramble_spread = 15

// How many of the latest strides are looked at: for a full one, for a lunge, and for that spread.
const shuffle_window = 8
const lunge_window = 10
const spread_window = 12

pub type Gait = settling | shuffle | waddle | limp | jig | scramble

// `period` is how many strides a repeating gait takes to come round.
pub data Reading { gait: Gait, period: Period? = none }

// A pattern has to show twice, and for four strides more.
pub fn strides_needed(period: Period) -> Size { 2 * period + 4 }

// Any two recent strides that fall on the same beat are within 3 mm, so a slow drift doesn't pass.
pub spec fn repeats_every(period: Period, prints: [Print]) -> Bool {
  first = prints.size - (2 * period + 4)
  first >= 0 and every later in first..prints.size {
    every earlier in first..later {
      (later - earlier) % period != 0 or -3 <= prints[later].stride - prints[earlier].stride <= 3
    }
  }
}

spec fn is_pattern(period: Period, prints: [Print]) -> Bool {
  repeats_every(period, prints) and has_distinct_beats(prints, period)
}

// The last eight strides are all under 80 mm. No pattern is longer, so a steady walk is a shuffle
// at every step or at none.
spec fn are_tiny(prints: [Print]) -> Bool {
  prints.size > 0 and every i in max(prints.size - 8, 0)..prints.size { prints[i].stride < 80 }
}

// Whether a name is true to the prints, in all that it says about their repeating.
pub spec fn Gait.fits(self, prints: [Print]) -> Bool {
  is_tiny = are_tiny(prints)
  has_pattern = any period in 1..=8 { is_pattern(period, prints) }
  match self {
    :shuffle => is_tiny
    :waddle => not is_tiny and repeats_every(1, prints)
    :limp => not is_tiny and is_pattern(2, prints) and not repeats_every(1, prints)
    :jig =>
      not is_tiny and has_pattern and not repeats_every(1, prints) and not is_pattern(2, prints)
    :scramble | :settling => not is_tiny and not has_pattern
  }
}

fn repeats(prints: [Print], period: Period) -> Bool {
  claim result == repeats_every(period, prints)

  first = prints.size - strides_needed(period)
  if first < 0 { return false }
  for later in first..prints.size {
    for earlier in first..later {
      is_same_beat = (later - earlier) % period == 0
      if is_same_beat and (prints[later].stride - prints[earlier].stride).abs() > tolerance {
        return false
      }
    }
  }

  true
}

// Even steps with two odd ones among them also repeat, at any period that keeps those two apart. So
// a pattern has to differ from each shorter one, and in the same way every time round.
fn has_distinct_beats(prints: [Print], period: Period) -> Bool {
  recent = latest(prints, strides_needed(period))
  every shorter in 1..period {
    any beat in 0..period { outstrides(recent, period, beat, (beat + shorter) % period) }
  }
}

// Whether every stride on one beat is longer than every stride on another.
fn outstrides(prints: [Print], period: Period, long_beat: Int, short_beat: Int) -> Bool {
  every long in 0..prints.size {
    every short in 0..prints.size {
      long % period != long_beat
        or short % period != short_beat
        or prints[long].stride > prints[short].stride
    }
  }
}

fn shortest_period(prints: [Print]) -> Period? {
  claim if result is some(period) { is_pattern(period, prints) }
  claim every shorter in 1..(result else 9) { not is_pattern(shorter, prints) }

  for period in 1..=longest_period {
    if repeats(prints, period) and has_distinct_beats(prints, period) { return period }
  }

  none
}

table gait_with(period: Period) -> Gait {
  1    => :waddle
  2    => :limp
  else => :jig
}

// `touched_at` is how many of the prints were there when a hand last touched the toy.
pub fn read_gait(prints: [Print], touched_at: Size) -> Reading {
  claim result.gait.fits(prints)

  // Gait.fits says nothing of the period, which goes with the name. No shorter one would do.
  claim if result.period is some(period) { repeats_every(period, prints) }
  claim (result.gait is :waddle | :limp | :jig) == (result.period is not none)
  claim (result.gait == :waddle) == (result.period == 1)
  claim (result.gait == :limp) == (result.period == 2)
  claim every shorter in 1..(result.period else 1) { not is_pattern(shorter, prints) }

  // Nor does it tell a scramble from settling. A scrambling toy has been left alone for a while,
  // and isn't just running down: one of its feet has lately reached further than it did the time
  // before.
  claim if result.gait == :scramble {
    prints.size - touched_at >= 24
      and any i in prints.size - 10..prints.size { prints[i].stride > prints[i - 2].stride }
  }

  if prints.is_empty() { return Reading { gait: :settling } }
  if latest(prints, shuffle_window).all(print => print.stride < shortest_full_stride) {
    return Reading { gait: :shuffle }
  }

  if shortest_period(prints) is some(period) { return Reading { gait: gait_with(period), period } }
  has_had_time = prints.size - touched_at >= steps_to_settle
  Reading { gait: if has_had_time and looks_scrambled(prints) { :scramble } else { :settling } }
}

// Whether strides that have no pattern meet a scramble's rules, apart from its wait.
pub fn looks_scrambled(prints: [Print]) -> Bool {
  // Strides that only dwindle never do.
  claim if result {
    any i in max(prints.size - 10, 2)..prints.size { prints[i].stride > prints[i - 2].stride + 3 }
  }

  has_lunged(prints) and is_uneven(latest(prints, spread_window))
}

// Whether a recent stride is clearly longer than that foot's one before.
fn has_lunged(prints: [Print]) -> Bool {
  any i in max(prints.size - lunge_window, 2)..prints.size {
    prints[i].stride - prints[i - 2].stride > tolerance
  }
}

fn is_uneven(prints: [Print]) -> Bool {
  prints.any(
    long => prints.any(
      short => long.leg == short.leg and long.stride - short.stride >= scramble_spread
    )
  )
}

// These all follow from read_gait's claims. They're proved as well, in case Gait.fits is mistaken,
// or has_distinct_beats, which it shares with the code.
pub proof fn names_mean_what_they_say(prints: [Print], touched_at: Size) {
  spec reading = read_gait(prints, touched_at)

  // A limp's steps are long and short by turns, all through the strides that it's named from.
  claim if reading.gait == :limp { goes_long_and_short(prints) }

  // One full stride among the last eight is enough to rule out a shuffle.
  claim (reading.gait == :shuffle) == are_tiny(prints)

  // A pattern with a full stride in it is never missed.
  claim every period in 1..=8 {
    if is_pattern(period, prints) and not are_tiny(prints) { reading.period is not none }
  }

  // So even steps are a waddle, and steps that repeat in pairs over 3 mm apart are a limp.
  claim if reading.gait != :shuffle and repeats_every(1, prints) { reading.gait == :waddle }
  claim if reading.gait != :shuffle and repeats_every(2, prints) and changes_at_every_step(prints) {
    reading.gait == :limp
  }

  if repeats_every(2, prints) and changes_at_every_step(prints) { wide_pairs_are_distinct(prints) }
}

// Among the last eight strides, each is longer than both of its neighbors, or shorter than both.
spec fn goes_long_and_short(prints: [Print]) -> Bool {
  prints.size >= 8 and every i in prints.size - 7..prints.size - 1 {
    (before, stride, after) = (prints[i - 1].stride, prints[i].stride, prints[i + 1].stride)
    stride > max(before, after) or stride < min(before, after)
  }
}

spec fn changes_at_every_step(prints: [Print]) -> Bool {
  prints.size >= 8 and every i in prints.size - 7..prints.size {
    (prints[i].stride - prints[i - 1].stride).abs() > 3
  }
}

proof fn wide_pairs_are_distinct(prints: [Print]) {
  require repeats_every(2, prints) and changes_at_every_step(prints)
  claim has_distinct_beats(prints, 2)

  recent = latest(prints, 8)
  prove every i in 0..8 { recent[i].stride == prints[prints.size - 8 + i].stride }
  prove outstrides(recent, 2, 0, 1) or outstrides(recent, 2, 1, 0)
}
