import ./session { Session }

test "a trial gives the gait and its strides, or nothing for a tumble" {
  expect try_out(Setup {}) == Outcome { slope: 44, gait: :waddle, strides: [323] }
  expect try_out(Setup { left_weight: 260 }).strides.sorted() == [313, 331]
  expect try_out(Setup { slope: 80 }) == Outcome { slope: 80 }
}

test "the best slope for a gait is in the middle of its widest band" {
  gaits: List<Gait?> = [:jig, :limp, :jig, :jig, :jig, none, :jig, :jig]
  outcomes = List.filled_by(gaits.size, i => Outcome { slope: 10 + i, gait: gaits[i] })
  expect best_slope(outcomes, :jig) == 13
  expect best_slope(outcomes, :limp) == 11
  expect best_slope(outcomes, :waddle) is none
}

test "the map says what a nudge on the page would give, sixty steps later" (setup: Setup) {
  var session = Session.nudged(setup)
  while session.is_walking() and session.walk.print_count() < 60 { session.pass(0.005) }
  prints = session.walk.trackway.prints
  outcome = try_out(setup)
  if session.is_walking() {
    expect outcome.gait == read_gait(prints, session.walk.touched_at).gait
    expect Set.of(outcome.strides) == Set.of(prints[48..].map(print => print.stride))
  } else {
    expect outcome == Outcome { slope: setup.slope }
  }
}
