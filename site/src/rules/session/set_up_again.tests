import json
import random
import ../cast { Start }
import ../helpers { cast_from, first_cast, random_setup, walk_to }
import ../mechanics { Motion, Pair }

// Saves a cast, loads it, sets it up and looks for its strides among the first ten prints.
fn expect_its_strides_again(cast: Cast) {
  session = Session.at_start_of(json.decode<Cast>(json.encode(cast)))
  var walk = copy session.walk
  while walk.print_count() < 10 and walk.take_step() {}
  laid = walk.trackway.prints
  expect any first in 0..laid.size - 7 {
    every i in 0..8 { (laid[first + i].stride - cast.strides[i]).abs() <= 3 }
  }

  expect walk.setup() == cast.setup and walk.toy.from_hand == session.walk.toy.walker.energy().held
  expect_to_open_as_if_watched(json.decode<Cast>(json.encode(cast)))
}

// Compares the walk as it opens with one that's watched from its first step.
fn expect_to_open_as_if_watched(cast: Cast) {
  var opened = Session.set_up_again(cast), watched = Session.at_start_of(cast)
  opening = opened.walk.print_count()
  walk_to(edit watched, opening)
  expect opened == watched and opened.is_walking() and opening <= 20

  is_named = read_gait(opened.walk.trackway.prints, 0).gait == cast.gait
  walk_to(edit watched, 20)
  is_ever_named = any number in 1..=watched.walk.print_count() {
    watched.gait_at(number) == cast.gait
  }

  match cast.gait {
    :waddle | :limp => expect is_named
    :jig if is_ever_named => expect is_named
    else => expect opening == 0
  }

  walk_to(edit opened, 40)
  walk_to(edit watched, 40)
  expect opened == watched
}

test "however a cast was come by, setting it up again lays its strides" (seed: u64) {
  var dice = random.new(seed), session = Session.nudged(random_setup(edit dice))
  for _ in 0..4 {
    knob = Knob.all[dice.below(Knob.all.size)]
    session.turn(knob, session.wanted.get(knob) + dice.below(31) - 15)
    if dice.below(3) == 0 { session.flick(0.02 * (dice.float() - 0.5)) }
    session.pass(10.0 + 15.0 * dice.float())
    cast = cast_from(session.walk) else continue
    expect_its_strides_again(cast)

    // A walk that began from a cast can be cast in its turn.
    if dice.below(2) == 0 { session = Session.at_start_of(cast) }
  }
}

test "a cast is walked again exactly, even where the toy's energy was rounded" {
  var dice = random.new(each(1824, 4156, 5483, 6002)), walk = nudge.nudged(random_setup(edit dice))
  var casts = 0
  while walk.print_count() < 66 and walk.take_step() {
    cast = cast_from(walk) else continue
    var again = Session.at_start_of(json.decode<Cast>(json.encode(cast))).walk
    for _ in 0..8 + walk.print_count() % 2 { expect again.take_step() }
    expect again.toy.walker.motion == walk.toy.walker.motion
    casts += 1
  }

  expect casts > 0
}

test "a saved start that was edited by hand can't make the toy panic" (seed: u64) {
  var dice = random.new(seed)
  shares = List.filled_by(4, _ => (2.4 * dice.float() - 1.2).clamp(-1.0, 1.0))
  motion = Motion {
    angles: Pair { stance: shares[0], swing: shares[1] } * 1.5,
    rates: Pair { stance: shares[2], swing: shares[3] } * 20.0,
  }

  start = Start { motion, at: dice.below(2) * 1_000_000_000_000 }
  cast = Cast { gait: :jig, setup: random_setup(edit dice), strides: [], start }
  var session = Session.at_start_of(cast)
  session.pass(5.0)
  expect session.walk.toy.lost >= 0 and Session.set_up_again(cast).is_walking()
}

test "a waddle, a limp and a jig open at the first print that can name them" {
  (slope, gait, opening) = each((44, Gait.waddle, 6), (64, Gait.limp, 8), (69, Gait.jig, 20))
  cast = first_cast(Setup { slope }, gait)
  expect Session.set_up_again(cast).walk.print_count() == opening
  expect_its_strides_again(cast)
}

test "a scramble, a shuffle and a cast with no start open on fresh clay" {
  for cast in [
    first_cast(Setup { slope: 72 }, :scramble),
    first_cast(Setup { slope: 0 }, :shuffle),
  ] {
    expect Session.set_up_again(cast) == Session.at_start_of(cast)
  }

  startless = Cast { ..first_cast(Setup {}, :waddle), start: none }
  expect Session.set_up_again(startless) == Session.nudged(Setup {})
}

test "a jig that's named early and then lost opens where its name comes back to stay" {
  var session = Session.set_up_again(first_cast(Setup { slope: 57, left_weight: 295 }, :jig))
  expect session.walk.print_count() == 20
  walk_to(edit session, 40)
  expect session.gait_at(12) == :jig and session.gait_at(19) == :settling
  expect every number in 20..=40 { session.gait_at(number) == :jig }
}

test "a jig whose first twenty prints don't repeat as one opens on fresh clay" {
  // The first breaks up, the second fades to a limp, and the third is first named at print 22.
  setup = each(
    Setup { slope: 67, right_weight: 192 },
    Setup { slope: 59, right_weight: 265, foot_curve: 118, tail_weight: 305 },
    Setup { slope: 60, left_weight: 276 },
  )

  cast = first_cast(setup, :jig)
  expect Session.set_up_again(cast) == Session.at_start_of(cast)
  expect_its_strides_again(cast)
}

test "a saved start that balances for ever opens on fresh clay" {
  start = Start { motion: Motion {}, at: 0 }
  cast = Cast { gait: :waddle, setup: Setup { slope: 0 }, strides: [], start }
  var session = Session.set_up_again(cast)
  expect session == Session.at_start_of(cast)
  session.pass(300.0)
  expect session.is_walking() and session.walk.print_count() == 0
}
