import ./helpers { Player, Tick, play_at_random, watch_tick }
import ./session { Session }

fn posed(stance: F64, swing: F64, rates: Pair = Pair {}) -> Walker {
  Walker { setup: Setup {}, foot: 1000, motion: Motion { angles: Pair { stance, swing }, rates } }
}

test "the leading foot lands as it reaches the clay, and the hip carries on smoothly" {
  falling = posed(0.2999, -0.3, rates: Pair { stance: 2.0 })
  landed = falling.next()

  // Each sole rolls 100 × 0.3 mm, and each shank reaches 300 × sin 0.3 mm.
  expect (landed.stance, landed.foot) == (:right, 1000 + 237)
  expect 0.0 < landed.hip().x - falling.hip().x < 0.007
  expect landed.next().foot == landed.foot
}

test "a foot doesn't land while it's in the air, or as it passes the other" {
  expect posed(0.2, -0.3, rates: Pair { stance: 2.0 }).next().stance == :left
  expect posed(-0.001, 0.0, rates: Pair { stance: 2.0 }).next().stance == :left
  expect posed(0.1, -0.099, rates: Pair { stance: 1.0, swing: -3.0 }).next().stance == :left
}

test "it has fallen once its chin or its tail is in the clay" {
  expect posed(0.5, -0.5).fall() is none
  expect posed(0.8, 0.2).fall() is none
  expect posed(1.0, 0.4).fall() == :on_nose
  expect posed(-0.8, -0.4).fall() == :on_tail
}

test "it has also fallen once its standing leg lies flat" {
  expect posed(1.29, -1.0).fall() is none and posed(1.31, -1.0).fall() == :on_nose
  expect posed(-1.29, 1.0).fall() is none and posed(-1.31, 1.0).fall() == :on_tail
}

test "its energy is counted in microjoules" {
  // Upright, it has 0.44 kg at a height of 0.4 m, 0.6 kg at 0.23 m, and 0.2 kg at 0.2 m.
  level = Walker { ..posed(0.0, 0.0), setup: Setup { slope: 0 } }
  expect level.energy() == Energy { held: 3_472_740, descent: 0 }

  // A meter down a ramp of 8°, all 1.24 kg have dropped by 139.17 mm.
  steep = Walker { ..level, setup: Setup { slope: 80 } }
  expect steep.energy().descent == 1_692_957
}

test "a flick gives the energy of its own impulse" {
  still = posed(-0.2, 0.2)
  flicked = still.flicked(0.02)
  work = 0.02 * flicked.motion.rates.body() / 2.0
  expect work > 0.0 and F64(flicked.energy().held - still.energy().held).is_near(work * 1e6, 1.0)
}

// The free foot in millimeters, by plain geometry: where its print would be, and how high it is.
fn free_foot(walker: Walker) -> Vector {
  Pair { stance, swing } = walker.motion.angles
  radius = F64(walker.setup.foot_curve)
  Vector {
    x: F64(walker.foot)
      + radius * (stance - swing)
      + (400.0 - radius) * (stance.sin() - swing.sin()),
    y: (400.0 - radius) * (stance.cos() - swing.cos()),
  }
}

fn free_foot_later(walker: Walker, ticks: F64) -> Vector {
  free_foot(Walker { ..walker, motion: walker.machine().advanced(walker.motion, ticks / 120.0) })
}

// Follows the free foot through a tick, to the last place where it comes down out of the air.
fn touchdown(walker: Walker) -> F64? {
  for eighth in reverse 0..8 {
    var early = F64(eighth) / 8.0, late = F64(eighth + 1) / 8.0
    if free_foot_later(walker, late).y > 0.0 or free_foot_later(walker, early).y <= 0.0 { continue }
    for _ in 0..12 {
      middle = (early + late) / 2.0
      if free_foot_later(walker, middle).y > 0.0 { early = middle } else { late = middle }
    }

    return free_foot_later(walker, late).x
  }

  none
}

// A foot lands when it comes down more than 8 mm ahead of the other, to the nearest millimeter.
fn expect_a_print_for_each_landing(ticks: [Tick]) {
  for tick in ticks {
    standing_at = F64(tick.eased.foot)
    place = touchdown(tick.eased) else standing_at
    if tick.new_prints.first() is some(print) {
      expect tick.new_prints.size == 1 and print.leg != tick.eased.stance
      expect place - standing_at > 7.5

      // A foot that skims in is on the clay for most of a tick, so its print is anywhere along
      // that.
      (from, to) = (free_foot(tick.eased).x, free_foot_later(tick.eased, 1.0).x)
      expect min(from, to) - 1.0 < F64(print.at) < max(from, to) + 1.0
      if tick.eased.motion.rates.body() > 1.25 { expect F64(print.at).is_near(place, 1.0) }
    } else if free_foot(tick.eased).y > 0.0 {
      expect place - standing_at < 8.5
    }
  }
}

fn watch_until_it_falls(setup: Setup) -> List<Tick> {
  var session = Session.nudged(setup), ticks = List<Tick>()
  while session.is_walking() { ticks.push(watch_tick(edit session)) }
  ticks
}

test "there's a print wherever a foot comes down ahead, and nowhere else" (
  player: Player,
  seed: u64,
) {
  expect_a_print_for_each_landing(play_at_random(player, seed))
}

test "a foot that comes down just after the legs have crossed leaves its print" {
  // The legs lean by 0.0086 as the tick begins, and by 0.025 when the foot is down.
  landed = posed(0.0086, -0.0202, rates: Pair { stance: 2.6, swing: -0.84 }).next()
  expect (landed.stance, landed.foot) == (:right, 1000 + 20)

  setup = Setup { slope: 67, left_weight: 196, right_weight: 126, foot_curve: 60, tail_weight: 345 }
  ticks = watch_until_it_falls(setup)
  expect_a_print_for_each_landing(ticks)
  expect ticks.any(tick => tick.new_prints.any(print => print.stride < 15))
}

test "a foot that skims down onto the clay leaves its print" {
  expect_a_print_for_each_landing(play_at_random(:tinkerer, each(13300, 1541893259266)))
}

fn deepest(ticks: [Tick]) -> F64 {
  var depth = 0.0
  for tick in ticks { depth = max(depth, -free_foot(tick.after).y) }
  depth
}

test "a foot that sinks 50 mm has tripped the toy, which falls in half a second with no more prints" (
  player: Player,
  seed: u64,
) {
  ticks = play_at_random(player, seed)
  tripped_at = ticks.find_where(tick => free_foot(tick.after).y < -50.0) else return
  expect ticks.size - tripped_at <= 60
  expect ticks[tripped_at..].all(tick => tick.new_prints.is_empty())
}

test "in the first waddle, the free foot dips less than 5 mm as the legs cross" {
  var session = Session.nudged(Setup {}), ticks = List<Tick>()
  for _ in 0..2400 { ticks.push(watch_tick(edit session)) }
  expect session.is_walking() and deepest(ticks) < 5.0
}

test "on the steepest ramp it trips, because a foot never gets clear after the legs cross" {
  ticks = watch_until_it_falls(Setup { slope: 80 })
  expect_a_print_for_each_landing(ticks)
  last_landing = ticks.find_last_where(tick => tick.new_prints.size > 0) else panic("no landing")
  expect deepest(ticks[..last_landing]) < 20.0 and deepest(ticks) > 50.0
  for tick in ticks[last_landing..] {
    foot = free_foot(tick.after)
    if foot.x > F64(tick.after.foot) { expect foot.y < 0.0 }
  }
}
