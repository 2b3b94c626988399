// A plaster cast of a stretch of trackway, which is taken when a gait has proved that it lasts.
import json { Json }
import ./gait { Gait, read_gait }
import ./mechanics { Motion }
import ./setup { Setup }
import ./trackway { Print, latest }
import ./walk { Walk }

const prints_in_a_cast = 8
const steps_untouched = 16

pub type Stride = Int where 1 <= it <= 2000

// How the toy was moving as it stood in a left print, `at` millimeters into its walk. The limits
// are far beyond any real walk, and keep out saved numbers that the equations couldn't take.
pub data Start { motion: Motion, at: Int }
  where -1.5 <= motion.angles.stance <= 1.5 and -1.5 <= motion.angles.swing <= 1.5,
    -20.0 <= motion.rates.stance <= 20.0 and -20.0 <= motion.rates.swing <= 20.0,
    0 <= at <= 1_000_000_000_000

// One setup can have several gaits, so it takes `start` to lay the strides again. Casts that were
// saved by an earlier version of the page have none.
pub data Cast { gait: Gait, setup: Setup, strides: List<Stride>, start: Start? = none }
pub Cast is Json

// What the prints alone give of a cast: a gait that has lasted, and its last eight strides.
data LastingGait { gait: Gait, strides: List<Stride> }

// The gait has had this name at each of the last eight prints, and no hand has touched the toy for
// sixteen.
spec fn has_lasted(gait: Gait, prints: [Print], touched_at: Size) -> Bool {
  gait != :settling
    and prints.size - touched_at >= 16
    and read_gait(prints, touched_at).gait == gait
    and every ago in 1..8 {
      read_gait(prints[..prints.size - ago], touched_at).gait == gait
    }
}

// A toy on its way from one gait to another can pass through a third, which doesn't count.
fn lasting_gait(prints: [Print], touched_at: Size) -> LastingGait? {
  claim (result is not none) == has_lasted(read_gait(prints, touched_at).gait, prints, touched_at)
  claim if result is some(lasting) {
    lasting.gait == read_gait(prints, touched_at).gait and lasting.gait.fits(prints)
  }

  claim if result is some(lasting) {
    lasting.strides.size == 8
      and every i in 0..8 { lasting.strides[i] == prints[prints.size - 8 + i].stride }
  }

  // Someone who measures the cast of a waddle or a limp finds that each foot keeps its stride.
  claim if result is some(lasting) and lasting.gait is :waddle | :limp {
    every i in 2..lasting.strides.size { -3 <= lasting.strides[i] - lasting.strides[i - 2] <= 3 }
  }

  if prints.size - touched_at < steps_untouched { return none }
  now = read_gait(prints, touched_at).gait
  if now == :settling { return none }
  for ago in 1..prints_in_a_cast {
    if read_gait(prints[..prints.size - ago], touched_at).gait != now { return none }
  }

  // Either pattern has each foot's strides on one beat.
  prove if now is :waddle | :limp {
    every i in prints.size - 6..prints.size { -3 <= prints[i].stride - prints[i - 2].stride <= 3 }
  }

  var strides = List<Stride>()
  for print in latest(prints, prints_in_a_cast) { strides.push(print.stride) }
  LastingGait { gait: now, strides }
}

// The start for laying the strides that follow this print. Every walk sets off from its left foot,
// which lays the even prints, so after an odd one the start is a print earlier.
fn start_for_strides_after(walk: Walk, number: Int) -> Start {
  left_print = if number % 2 == 0 { number } else { number - 1 }
  landed = walk.landings[left_print - 1].toy.walker
  Start { motion: landed.motion, at: landed.head_start + landed.foot }
}

// The cast that was due as this print landed, whatever has happened since.
pub fn cast_at(walk: Walk, number: Int) -> Cast? {
  require 1 <= number <= walk.print_count()
  spec then = walk.as_at(number)
  claim lasting_gait(then.trackway.prints, then.touched_at)
    == if result is some(cast) {
      some(LastingGait { gait: cast.gait, strides: cast.strides })
    } else {
      none
    }

  claim if result is some(cast) { cast.setup == then.setup() }

  // It starts eight or nine prints back, with this setup, and no hand has touched the toy since.
  claim if result is some(cast) {
    cast.start is some(start) and any i, landing in walk.landings {
      landed = landing.toy.walker
      8 <= number - (i + 1) <= 9
        and landed.stance == :left
        and i + 1 > then.touched_at
        and landed.setup == cast.setup
        and identical(start.motion, landed.motion)
        and start.at == landed.head_start + walk.trackway.prints[i].at
    }
  }

  last = walk.landings[number - 1]
  LastingGait { gait, strides } = try lasting_gait(walk.trackway.prints[..number], last.touched_at)
  start = start_for_strides_after(walk, number - prints_in_a_cast)
  Cast { gait, setup: last.toy.walker.setup, strides, start }
}

// The casts that were due at the prints after the first `seen`, of which one frame can lay several.
pub fn casts_after(walk: Walk, seen: Size) -> List<Cast> {
  require seen <= walk.print_count()

  // None is missed, and none is made up.
  claim every number in seen + 1..=walk.print_count() {
    if cast_at(walk, number) is some(due) { result.any(cast => identical(cast, due)) }
  }

  claim every cast in result {
    any number in seen + 1..=walk.print_count() { identical(cast_at(walk, number), some(cast)) }
  }

  walk.trackway.prints[seen..].filter_map(print => cast_at(walk, print.number))
}

// So it makes no difference where a frame ends.
pub proof fn a_cast_stays_due(later: Walk, earlier: Walk, number: Int) {
  require later.continues(earlier) and 1 <= number <= earlier.print_count()
  claim identical(cast_at(later, number), cast_at(earlier, number))
}
