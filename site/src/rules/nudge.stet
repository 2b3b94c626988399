// A passive walker only gets going from a narrow range of pushes. So the page's hand is a practiced
// one, which tries a few in private and gives the best. It can't save a toy that can't walk.
import ./mechanics { Motion, Pair, meters }
import ./setup { Setup }
import ./walk { Walk }

const rehearsed_steps = 16

// Each push is the likeliest one, varied by one number from each of these.
const lean_scales = [1.0, 0.9, 1.1, 0.78]
const speed_scales = [1.0, 1.04, 0.96, 1.09]
const trailing_kicks = [0.0, -0.5]

// The toy at rest on both feet, at the top of the ramp.
pub fn standing(setup: Setup) -> Walk {
  claim result.is_fresh() and result.setup() == setup

  lean = likely_lean(setup)
  Walk(setup, Motion { angles: Pair { stance: -lean, swing: lean } })
}

// The toy just after a nudge.
pub fn nudged(setup: Setup) -> Walk {
  claim result.is_fresh() and result.setup() == setup

  var best = standing(setup), most_steps = -1
  for motion in pushes(setup) {
    steps = steps_taken(Walk(setup, motion))
    if steps > most_steps {
      best = Walk(setup, motion)
      most_steps = steps
    }

    if steps == rehearsed_steps { break }
  }

  best
}

fn steps_taken(take walk: Walk) -> Int {
  var steps = 0
  while steps < rehearsed_steps and walk.take_step() { steps += 1 }
  steps
}

// The numbers in the formulas below were fitted to the settled gaits of a thousand random toys. A
// walker's stance grows as the cube root of the slope, and is wider on rounder feet.
fn likely_lean(setup: Setup) -> F64 {
  (0.15 + 1.07 * meters(setup.foot_curve)) * max(setup.slope_degrees(), 0.2).cbrt()
}

fn likely_rates(setup: Setup, lean: F64) -> Pair {
  speed = lean * (8.25 - 6.1 * lean)
  Pair { stance: speed, swing: speed * (0.69 + 2.2 * meters(setup.right_weight) - 1.84 * lean) }
}

fn pushes(setup: Setup) -> List<Motion> {
  var all = List<Motion>()
  for trailing_kick in trailing_kicks {
    for lean_scale in lean_scales {
      for speed_scale in speed_scales {
        lean = likely_lean(setup) * lean_scale
        rates = likely_rates(setup, lean) * speed_scale + Pair { swing: trailing_kick }
        all.push(Motion { angles: Pair { stance: -lean, swing: lean }, rates })
      }
    }
  }

  all
}
