// A plaster cast of a stretch of trackway, which is taken when a gait has proved that it lasts.
import json { Json }
import ./gait { Gait, read_gait }
import ./setup { Setup }
import ./trackway { Print, latest }

const prints_in_a_cast = 8
const steps_untouched = 16

pub type Stride = Int where 1 <= it <= 2000

pub data Cast { gait: Gait, setup: Setup, strides: List<Stride> }
pub Cast is Json

// A toy on its way from one gait to another can pass through a third, which doesn't count.
pub fn take_cast(prints: [Print], touched_at: Size, setup: Setup) -> Cast? {
  if prints.size - touched_at < steps_untouched { return none }
  now = read_gait(prints, touched_at).gait
  if now == :settling { return none }
  for ago in 1..prints_in_a_cast {
    if read_gait(prints[..prints.size - ago], touched_at).gait != now { return none }
  }

  var strides = List<Stride>()
  for print in latest(prints, prints_in_a_cast) { strides.push(print.stride) }
  Cast { gait: now, setup, strides }
}
