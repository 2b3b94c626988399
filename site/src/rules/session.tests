import ./helpers { play_until_it_stalls }
import ./mechanics

test "the toy stands still until it's nudged, and takes a change at once" {
  var session = Session(Setup {})
  session.turn(:foot_curve, 9999)
  session.flick(0.01)
  session.pass(2.0)
  expect session.walk == nudge.standing(Setup { foot_curve: 180 })
}

test "a fallen toy can be tilted, and keeps its trackway and its dent" {
  var session = Session.nudged(Setup { slope: 80 })
  session.pass(60.0)
  prints = copy session.walk.trackway.prints
  dent = session.walk.crash_site()
  session.turn(:foot_curve, 180)
  session.turn(:slope, 10)
  expect session.walk.crash_site() == dent
  expect not session.is_walking() and session.walk.setup().slope == 10
  expect prints.size > 0 and session.walk.trackway.prints == prints
}

test "even a scramble comes out the same at any frame rate" {
  var smooth = Session.nudged(Setup { slope: 71 })
  var jerky = Session.nudged(Setup { slope: 71 })
  for _ in 0..2561 { smooth.pass(1.0 / 128.0) }
  for _ in 0..197 { jerky.pass(13.0 / 128.0) }
  expect smooth.walk == jerky.walk
}

test "a flick that brings both legs to rest at once ends in a fall, and doesn't freeze the toy" {
  setup = Setup { slope: 1, left_weight: 235, right_weight: 245, foot_curve: 23, tail_weight: 343 }
  var session = Session.nudged(setup)
  for _ in 0..12 { session.pass(tick_seconds) }
  session.flick(-0.01)
  session.pass(5.0)
  expect session.walk.fall() == :on_tail
}

test "a toy that can't pay for its landing stalls, and isn't left frozen in mid-walk" {
  session = play_until_it_stalls()
  expect session.walk.ending == :stalled and not session.is_walking()

  // It's standing at rest with its legs apart and both feet down, and there's no dent.
  motion = session.walk.toy.walker.motion
  expect motion.angles.stance > 0.01 and motion.angles.body().abs() < 0.001
  expect motion.rates == mechanics.Pair {} and session.walk.crash_site() is none
}
