import random
import ./gait { read_gait }
import ./helpers { Player, meddle, play_until_it_stalls, random_setup, watch_tick }
import ./mechanics

test "the toy stands still until it's nudged, and takes a change at once" {
  var session = Session(Setup {})
  session.turn(:foot_curve, 9999)
  session.flick(0.01)
  session.pass(2.0)
  expect session.walk == nudge.standing(Setup { foot_curve: 180 })
}

test "a walking toy is eased to a new setting, and stays on its feet" {
  var session = Session.nudged(Setup {})
  session.pass(5.001)
  session.turn(:foot_curve, 180)
  session.pass(1.0)
  expect session.walk.setup() == Setup { foot_curve: 140 }
  session.pass(10.0)
  expect session.walk.setup() == session.wanted and session.is_walking()
}

test "a fallen toy can be tilted, and keeps its trackway and its dent" {
  var session = Session.nudged(Setup { slope: 80 })
  session.pass(60.0)
  prints = copy session.walk.trackway.prints
  dent = session.walk.crash_site()
  session.turn(:foot_curve, 180)
  session.turn(:slope, 10)
  expect session.walk.crash_site() == dent
  expect not session.is_walking() and session.walk.setup().slope == 10
  expect prints.size > 0 and session.walk.trackway.prints == prints
}

test "even a scramble comes out the same at any frame rate" {
  var smooth = Session.nudged(Setup { slope: 71 })
  var jerky = Session.nudged(Setup { slope: 71 })
  for _ in 0..2561 { smooth.pass(1.0 / 128.0) }
  for _ in 0..197 { jerky.pass(13.0 / 128.0) }
  expect smooth.walk == jerky.walk
}

test "a flick that brings both legs to rest at once ends in a fall, and doesn't freeze the toy" {
  setup = Setup { slope: 1, left_weight: 235, right_weight: 245, foot_curve: 23, tail_weight: 343 }
  var session = Session.nudged(setup)
  for _ in 0..12 { session.pass(tick_seconds) }
  session.flick(-0.01)
  session.pass(5.0)
  expect session.walk.fall() == :on_tail
}

test "a toy that can't pay for its landing stalls, and isn't left frozen in mid-walk" {
  session = play_until_it_stalls()
  expect session.walk.ending == :stalled and not session.is_walking()

  // It's standing at rest with its legs apart and both feet down, and there's no dent.
  motion = session.walk.toy.walker.motion
  expect motion.angles.stance > 0.01 and motion.angles.body().abs() < 0.001
  expect motion.rates == mechanics.Pair {} and session.walk.crash_site() is none
}

test "the longest way that a knob can be eased takes 640 ticks" {
  var session = Session.nudged(Setup { slope: 80, foot_curve: 180 })
  session.turn(:slope, 0)
  for _ in 0..639 { session.pass(tick_seconds) }
  expect session.walk.setup().slope == 1
  session.pass(tick_seconds)
  expect session.walk.setup() == session.wanted
}

test "a notch costs the hand under 5 millijoules, and the ticks between cost it nothing" {
  var session = Session.nudged(Setup {})
  knob = Knob.all[each(0..5)]
  session.turn(knob, Setup {}.get(knob) + each(-15, 15))
  for _ in 0..240 {
    tick = watch_tick(edit session)
    expect 0 <= tick.from_hand <= if tick.eased == tick.before { 0 } else { 5000 }
  }

  expect session.is_walking() and session.walk.setup() == session.wanted
}

test "raising a weight in mid-walk is put down to the hand, and lowering one isn't" {
  var session = Session.nudged(Setup { slope: 5 })
  at_first = session.walk.toy.from_hand
  session.turn(:left_weight, 200)
  session.pass(1.0)
  expect session.walk.toy.from_hand == at_first
  session.turn(:left_weight, 150)
  session.pass(1.0)
  expect (F64(session.walk.toy.from_hand - at_first) / 1e6).is_near(0.3 * 9.81 * 0.05, 0.005)
}

// Lets the clock run until the 60th print after every knob has arrived, and reads the gait there.
fn gait_that_comes(take session: Session) -> Gait? {
  var prints_since = 0
  while prints_since < 60 and session.is_walking() {
    tick = watch_tick(edit session)
    if tick.eased.setup == session.wanted { prints_since += tick.new_prints.size }
  }

  if not session.is_walking() { return none }
  read_gait(session.walk.trackway.prints, session.walk.touched_at).gait
}

test "the gait that's foreseen is the one that comes, whichever knobs are on their way" (
  seed: u64,
) {
  var dice = random.new(seed)
  var session = Session.nudged(Setup { slope: 20 + dice.below(50) })
  for _ in 0..3 {
    session.pass(4.0 * dice.float())
    knob = Knob.all[dice.below(Knob.all.size)]
    session.turn(knob, session.wanted.get(knob) + dice.below(61) - 30)
    expect session.gait_ahead() == gait_that_comes(session)
  }
}

// Presses a button of the map, and returns true if the toy started again.
fn expect_to_get(gait: Gait, slope: Slope, take session: Session) -> Bool {
  var eased = copy session
  eased.turn(:slope, slope)
  has_restarted = session.tilt_for(gait, slope)
  expect gait_that_comes(session) == gait
  expect has_restarted == (gait_that_comes(eased) != gait)
  expect session == if has_restarted { Session.nudged(eased.wanted) } else { eased }
  has_restarted
}

test "a tilt from the map gives its gait, and starts again only if easing wouldn't" (seed: u64) {
  var dice = random.new(seed), session = Session.nudged(random_setup(edit dice))
  session.pass(15.0 * dice.float())
  if dice.below(2) == 0 { session.turn(:left_weight, session.wanted.left_weight + 20) }
  if dice.below(4) == 0 { session.flick(0.01) }
  slope: Slope = dice.below(81)
  gait = try_out(Setup { ..session.wanted, slope }).gait else return
  if session.is_walking() { _ = expect_to_get(gait, slope, session) }
}

test "a button gives its jig at any moment of a step, though easing does only at some" {
  var restarts = 0
  for moment in 0..8 {
    var session = Session.nudged(Setup { slope: 29, left_weight: 200 })
    session.pass(12.0 + 0.13 * F64(moment))
    if expect_to_get(:jig, 65, session) { restarts += 1 }
  }

  expect 0 < restarts < 8
}

test "a button for the tilt that the toy is already at counts from the press" {
  var session = Session.nudged(Setup { slope: 69 })
  session.pass(40.0)
  expect not expect_to_get(:jig, 69, session)
}

// The model keeps a whole copy of the session at each landing.
test "taken back to any print, again and again, it's the session that it was then" (seed: u64) {
  var dice = random.new(seed), copies = List<Session>()
  var session = Session.nudged(if dice.below(2) == 0 { Setup {} } else { random_setup(edit dice) })
  for _ in 0..4 {
    player = Player.all[dice.below(Player.all.size)]
    for _ in 0..dice.below(1000) {
      meddle(edit session, player, edit dice)
      if not session.is_walking() { continue }
      if watch_tick(edit session).new_prints.size > 0 { copies.push(session) }
    }

    expect session.walk.print_count() == copies.size
    for i, then in copies { expect session.as_at(i + 1) == then }
    if copies.is_empty() { return }
    copies.truncate(1 + dice.below(copies.size))
    session = session.as_at(copies.size)
  }
}

test "taken back and left alone, it lays the same prints and meets the same end, at any frame rate" {
  var session = Session.nudged(Setup {})
  session.pass(3.0)
  session.turn(:slope, 80)
  session.turn(:foot_curve, 60)
  first = session.walk.print_count() + 1
  session.pass(60.0)
  expect session.walk.fall() is not none and session.walk.print_count() > first + 5
  for number in first..=session.walk.print_count() {
    var again = session.as_at(number)

    // The time that was left over after the fall isn't owed to it.
    again.pass(0.0)
    expect again.is_walking() and again.walk.print_count() == number
    while again.is_walking() { again.pass(0.003 * F64(number)) }
    expect again.walk == session.walk
  }
}

test "a toy that fell as it landed meets that very end if it's taken back there" {
  motion = mechanics.Motion {
    angles: mechanics.Pair { stance: 1.295, swing: -1.3 },
    rates: mechanics.Pair { stance: 2.0, swing: 0.0 },
  }

  start = cast.Start { motion, at: 0 }
  var session = Session.retracing(Cast { gait: :jig, setup: Setup {}, strides: [], start })
  session.pass(tick_seconds)
  expect session.walk.print_count() == 1 and session.walk.fall() is not none
  expect session.as_at(1) == session
}
