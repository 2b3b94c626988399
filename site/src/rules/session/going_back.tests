import random
import ../helpers { Player, meddle, random_setup, watch_tick }
import ../mechanics

// The model keeps a whole copy of the session at each landing.
test "taken back to any print, again and again, it's the session that it was then" (seed: u64) {
  var dice = random.new(seed), copies = List<Session>()
  var session = Session.nudged(if dice.below(2) == 0 { Setup {} } else { random_setup(edit dice) })
  for _ in 0..4 {
    player = Player.all[dice.below(Player.all.size)]
    for _ in 0..dice.below(1000) {
      meddle(edit session, player, edit dice)
      if not session.is_walking() { continue }
      if watch_tick(edit session).new_prints.size > 0 { copies.push(session) }
    }

    expect session.walk.print_count() == copies.size
    for i, then in copies { expect session.as_at(i + 1) == then }
    if copies.is_empty() { return }
    copies.truncate(1 + dice.below(copies.size))
    session = session.as_at(copies.size)
  }
}

test "taken back and left alone, it lays the same prints and meets the same end, at any frame rate" {
  var session = Session.nudged(Setup {})
  session.pass(3.0)
  session.turn(:slope, 80)
  session.turn(:foot_curve, 60)
  first = session.walk.print_count() + 1
  session.pass(60.0)
  expect session.walk.fall() is not none and session.walk.print_count() > first + 5
  for number in first..=session.walk.print_count() {
    var again = session.as_at(number)

    // The time that was left over after the fall isn't owed to it.
    again.pass(0.0)
    expect again.is_walking() and again.walk.print_count() == number
    while again.is_walking() { again.pass(0.003 * F64(number)) }
    expect again.walk == session.walk
  }
}

test "a toy that fell as it landed meets that very end if it's taken back there" {
  motion = mechanics.Motion {
    angles: mechanics.Pair { stance: 1.295, swing: -1.3 },
    rates: mechanics.Pair { stance: 2.0, swing: 0.0 },
  }

  start = cast.Start { motion, at: 0 }
  var session = Session.at_start_of(Cast { gait: :jig, setup: Setup {}, strides: [], start })
  session.pass(tick_seconds)
  expect session.walk.print_count() == 1 and session.walk.fall() is not none
  expect session.as_at(1) == session
}
