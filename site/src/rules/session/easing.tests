import ../helpers { watch_tick }

test "a walking toy is eased to a new setting, and stays on its feet" {
  var session = Session.nudged(Setup {})
  session.pass(5.001)
  session.turn(:foot_curve, 180)
  session.pass(1.0)
  expect session.walk.setup() == Setup { foot_curve: 140 }
  session.pass(10.0)
  expect session.walk.setup() == session.wanted and session.is_walking()
}

test "the longest way that a knob can be eased takes 640 ticks" {
  var session = Session.nudged(Setup { slope: 80, foot_curve: 180 })
  session.turn(:slope, 0)
  for _ in 0..639 { session.pass(tick_seconds) }
  expect session.walk.setup().slope == 1
  session.pass(tick_seconds)
  expect session.walk.setup() == session.wanted
}

test "an increment costs the hand under 5 millijoules, and the ticks between cost it nothing" {
  var session = Session.nudged(Setup {})
  knob = Knob.all[each(0..5)]
  session.turn(knob, Setup {}.get(knob) + each(-15, 15))
  for _ in 0..240 {
    tick = watch_tick(edit session)
    expect 0 <= tick.from_hand <= if tick.eased == tick.before { 0 } else { 5000 }
  }

  expect session.is_walking() and session.walk.setup() == session.wanted
}

test "raising a weight in mid-walk is put down to the hand, and lowering one isn't" {
  var session = Session.nudged(Setup { slope: 5 })
  at_first = session.walk.toy.from_hand
  session.turn(:left_weight, 200)
  session.pass(1.0)
  expect session.walk.toy.from_hand == at_first
  session.turn(:left_weight, 150)
  session.pass(1.0)
  expect (F64(session.walk.toy.from_hand - at_first) / 1e6).is_near(0.3 * 9.81 * 0.05, 0.005)
}
