import random
import ./gait { read_gait }
import ./helpers { Player, meddle, random_setup, walk_to, watch_tick }
import ./setup { Setup }

fn walked(setup: Setup, prints: Int) -> Session {
  var session = Session.nudged(setup)
  walk_to(edit session, prints)
  session
}

fn told(session: Session) -> List<(Name, Int, Int)> {
  stretches(session).map(stretch => (stretch.name, stretch.first, stretch.last))
}

expect told(Session(Setup {})) == [] and told(Session.nudged(Setup {})) == []

test "a fall renames the closing run, twelve prints at most, until it's taken back" {
  fallen = walked(Setup { slope: 72 }, 99)
  expect told(fallen)
    == [(:gait(:settling), 1, 23), (:gait(:scramble), 24, 37), (:before_tumble, 38, 49)]
  expect told(fallen.as_at(49)) == [(:gait(:settling), 1, 23), (:gait(:scramble), 24, 49)]
}

test "strides that only dwindle aren't a scramble, though they end in a fall" {
  setup = Setup { slope: 2, left_weight: 215, right_weight: 103, foot_curve: 91, tail_weight: 183 }
  fallen = walked(setup, 99)
  expect fallen.walk.fall() == :on_nose and told(fallen) == [(:gait(:settling), 1, 6)]
}

test "a knob that's turned after the fall leaves the story alone" {
  var session = walked(Setup { slope: 73 }, 99)
  session.turn(:slope, 20)
  session.flick(0.01)
  expect told(session) == [(:gait(:settling), 1, 10), (:before_tumble, 11, 22)]
  expect session.walk.touched_steps == []
}

test "a step has one notch however it's touched, and the first and the last can have one" {
  var session = Session.nudged(Setup {})
  session.flick(0.001)
  session.flick(-0.001)
  walk_to(edit session, 10)
  session.turn(:slope, 45)
  expect session.walk.touched_steps == [1]
  walk_to(edit session, 12)
  for _ in 0..9 { session.flick(0.035) }
  walk_to(edit session, 99)
  expect session.walk.fall() is not none and session.walk.touched_steps == [1, 11, 13]
  expect session.as_at(11).walk.touched_steps == [1, 11]
  expect session.as_at(10).walk.touched_steps == [1]
}

// The names that a watcher who noted the caption at each landing would give, by the ticket's words.
fn names_by_hand(session: Session, captions: [Gait]) -> List<Name> {
  var names = captions.map(caption => Name.gait(caption))
  strides = session.walk.trackway.prints.map(print => print.stride)
  count = strides.size
  has_lunge = any i in max(count - 10, 2)..count { strides[i] > strides[i - 2] + 3 }
  has_spread = any a in max(count - 12, 0)..count {
    any b in max(count - 12, 0)..count { (a - b) % 2 == 0 and strides[a] >= strides[b] + 15 }
  }

  if session.walk.ending is not some(:fell(_)) or not has_lunge or not has_spread { return names }
  for i in reverse max(count - 12, 0)..count {
    if captions[i] != :settling and captions[i] != :scramble { break }
    names[i] = :before_tumble
  }

  names
}

test "in random play, the story is what a watcher would have written down" (seed: u64) {
  var dice = random.new(seed), captions = List<Gait>(), notches = Set<Int>()
  var session = Session.nudged(if dice.below(2) == 0 { Setup {} } else { random_setup(edit dice) })
  for player in [Player.watcher, Player.all[dice.below(4)], Player.watcher] {
    for _ in 0..dice.below(2000) {
      was = session.walk.toy.walker
      meddle(edit session, player, edit dice)
      if not session.is_walking() { continue }
      tick = watch_tick(edit session)
      if tick.eased != was { notches.add(captions.size + 1) }
      if tick.new_prints.is_empty() { continue }
      captions.push(read_gait(session.walk.trackway.prints, session.walk.touched_at).gait)
    }
  }

  all = stretches(session)
  expect all.flat_map(it => List.filled(it.last - it.first + 1, it.name))
    == names_by_hand(session, captions)
  expect every i in 1..all.size { all[i].name != all[i - 1].name }
  expect session.walk.touched_steps == notches.keys()
}
