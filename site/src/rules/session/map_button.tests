import random
import ../helpers { random_setup, watch_tick }

// Lets the clock run until the 60th print after every knob has arrived, and reads the gait there.
fn gait_that_comes(take session: Session) -> Gait? {
  var prints_since = 0
  while prints_since < 60 and session.is_walking() {
    tick = watch_tick(edit session)
    if tick.eased.setup == session.wanted { prints_since += tick.new_prints.size }
  }

  if not session.is_walking() { return none }
  read_gait(session.walk.trackway.prints, session.walk.touched_at).gait
}

test "the gait that's foreseen is the one that comes, whichever knobs are on their way" (
  seed: u64,
) {
  var dice = random.new(seed)
  var session = Session.nudged(Setup { slope: 20 + dice.below(50) })
  for _ in 0..3 {
    session.pass(4.0 * dice.float())
    knob = Knob.all[dice.below(Knob.all.size)]
    session.turn(knob, session.wanted.get(knob) + dice.below(61) - 30)
    expect session.gait_ahead() == gait_that_comes(session)
  }
}

// Presses a button of the map, and returns true if the toy started again.
fn expect_to_get(gait: Gait, slope: Slope, take session: Session) -> Bool {
  var eased = copy session
  eased.turn(:slope, slope)
  has_restarted = session.tilt_for(gait, slope)
  expect gait_that_comes(session) == gait
  expect has_restarted == (gait_that_comes(eased) != gait)
  expect session == if has_restarted { Session.nudged(eased.wanted) } else { eased }
  has_restarted
}

test "a tilt from the map gives its gait, and starts again only if easing wouldn't" (seed: u64) {
  var dice = random.new(seed), session = Session.nudged(random_setup(edit dice))
  session.pass(15.0 * dice.float())
  if dice.below(2) == 0 { session.turn(:left_weight, session.wanted.left_weight + 20) }
  if dice.below(4) == 0 { session.flick(0.01) }
  slope: Slope = dice.below(81)
  gait = try_out(Setup { ..session.wanted, slope }).gait else return
  if session.is_walking() { _ = expect_to_get(gait, slope, session) }
}

test "a button gives its jig at any moment of a step, though easing does only at some" {
  var restarts = 0
  for moment in 0..8 {
    var session = Session.nudged(Setup { slope: 29, left_weight: 200 })
    session.pass(12.0 + 0.13 * F64(moment))
    if expect_to_get(:jig, 65, session) { restarts += 1 }
  }

  expect 0 < restarts < 8
}

test "a button for the tilt that the toy is already at counts from the press" {
  var session = Session.nudged(Setup { slope: 69 })
  session.pass(40.0)
  expect not expect_to_get(:jig, 69, session)
}
