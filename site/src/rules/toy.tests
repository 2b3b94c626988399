import ./helpers { Player, play_at_random }
import ./mechanics { Motion, Pair }
import ./setup { Setup }

fn striding(setup: Setup) -> Walker {
  angles = Pair { stance: -0.3, swing: 0.3 }
  Walker { setup, motion: Motion { angles, rates: Pair { stance: 1.8, swing: 1.0 } } }
}

test "a move that's too fast is slowed to what the slope paid for" {
  var toy = Toy(striding(Setup {}))
  honest = toy.walker.next()
  toy.coast(honest.slowed(1.1))
  expect toy.walker.motion.angles == honest.motion.angles
  expect toy.walker.motion.rates.stance.is_near(honest.motion.rates.stance * 1.1 * 0.9, 1e-9)
}

test "a toy at rest can't stand itself up straighter" {
  resting = striding(Setup { slope: 0 }).slowed(0.0)
  var toy = Toy(resting)
  toy.coast(Walker { ..resting, motion: Motion {} })
  expect toy.walker == resting
}

test "a hand is credited for a push, and isn't for slowing the toy" {
  moving = striding(Setup {})
  resting = moving.slowed(0.0)
  var toy = Toy(resting)
  toy.handle(moving)
  expect (toy.from_hand, toy.lost) == (moving.energy().held, 0)
  toy.handle(resting)
  expect toy.from_hand == moving.energy().held
  expect toy.lost == moving.energy().held - resting.energy().held
}

test "the brakes only ever trim rounding off what the equations propose" (setup: Setup) {
  var toy = Toy(striding(setup))
  for _ in 0..300 {
    if toy.walker.fall() is not none { return }
    proposed = toy.walker.next()
    toy.coast(proposed)
    expect toy.walker.motion.angles == proposed.motion.angles
    expect proposed.energy().held - toy.walker.energy().held <= 100
  }
}

fn expect_only_rounding_to_be_trimmed(player: Player, seed: u64) {
  for tick in play_at_random(player, seed) {
    proposed = tick.eased.next()
    expect tick.after.motion.angles == proposed.motion.angles
    expect tick.after.motion != tick.before.motion

    // A print is rounded to the millimeter, which can put all 1.24 kg half a millimeter uphill.
    rise = if tick.new_prints.is_empty() {
      0.0
    } else {
      0.0005 * proposed.setup.slope_degrees().to_radians().sin()
    }

    (had, has) = (tick.eased.energy(), proposed.energy())
    surplus = (has.held - had.held) - (has.descent - had.descent)
    expect F64(surplus) <= 10.0 + 1.24 * 9.81 * rise * 1e6

    // Each brake is ten times as hard as the one before.
    if not tick.has_fallen {
      expect has.held - tick.after.energy().held <= max(100, 10 * surplus)
    }
  }
}

test "however it's played with, no move is refused, and only rounding is trimmed" (
  player: Player,
  seed: u64,
) {
  expect_only_rounding_to_be_trimmed(player, seed)
}

test "a gentle landing whose print is rounded uphill is slowed, and isn't refused" {
  expect_only_rounding_to_be_trimmed(:tinkerer, 7886)
}

test "a toy doesn't freeze when both of its legs come to rest at the same moment" {
  setup = Setup { slope: 1, left_weight: 100, right_weight: 300, foot_curve: 71, tail_weight: 187 }
  var toy = Toy(striding(setup))
  for _ in 0..300 {
    if toy.walker.fall() is none { toy.coast(toy.walker.next()) }
  }

  expect toy.walker.fall() == :on_tail
}

test "a level ramp gives nothing" {
  var toy = Toy(striding(Setup { slope: 0 }))
  for _ in 0..120 { toy.coast(toy.walker.next()) }
  expect toy.from_slope == 0 and toy.lost > 0
}
