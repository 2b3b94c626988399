import random
import ./cast { Cast, cast_at }
import ./gait { Gait }
import ./nudge
import ./session { Session }
import ./setup { Knob, Setup }
import ./trackway { Print, Trackway }
import ./walk { Walk }
import ./walker { Walker, tick_seconds, ticks_a_second }

pub fn trackway_of(strides: [Int]) -> Trackway {
  var trackway = Trackway()
  for stride in strides {
    trackway.stamp(trackway.last_leg().other(), trackway.length() + stride)
  }

  trackway
}

// What one tick of a session did. The hand first eases the toy from `before` to `eased`, and the
// toy then moves by itself to `after`.
pub data Tick {
  before: Walker,
  eased: Walker,
  after: Walker,
  new_prints: List<Print>,
  from_hand: Int,
  has_fallen: Bool,
}

pub fn watch_tick(edit session: Session) -> Tick {
  was = session.walk.toy
  count = session.walk.print_count()
  session.pass(tick_seconds)
  Tick {
    before: was.walker,
    eased: Walker { ..was.walker, setup: session.walk.setup() },
    after: session.walk.toy.walker,
    new_prints: session.walk.trackway.prints[count..].list(),
    from_hand: session.walk.toy.from_hand - was.from_hand,
    has_fallen: session.walk.fall() is not none,
  }
}

// How many times in a thousand ticks each kind of person moves a knob, and flicks the tail.
pub table Player | turns: Int | flicks: Int {
  watcher        | 0          | 0
  tinkerer       | 5          | 0
  meddler        | 5          | 5
  pest           | 20         | 50
}

// Nudges a random toy, and plays with it for twenty seconds or until it falls.
pub fn play_at_random(player: Player, seed: u64) -> List<Tick> {
  var dice = random.new(seed)
  var session = Session.nudged(random_setup(edit dice)), ticks = List<Tick>()
  while session.is_walking() and ticks.size < 20 * ticks_a_second {
    meddle(edit session, player, edit dice)
    ticks.push(watch_tick(edit session))
  }

  ticks
}

// Does what this player does between two ticks.
pub fn meddle(edit session: Session, player: Player, edit dice: random.Rng) {
  if dice.below(1000) < player.turns {
    knob = Knob.all[dice.below(Knob.all.size)]
    session.turn(knob, position_of(knob, dice.float()))
  }

  // The hardest flick on the page is 0.035, up or down.
  if dice.below(1000) < player.flicks { session.flick(0.07 * (dice.float() - 0.5)) }
}

pub fn random_setup(edit dice: random.Rng) -> Setup {
  var setup = Setup {}
  for knob in Knob.all { setup.set(knob, position_of(knob, dice.float())) }
  setup
}

// This overshoots, so that a knob is often at one of its ends.
fn position_of(knob: Knob, share: F64) -> Int {
  knob.least + (F64(knob.most - knob.least) * (1.2 * share - 0.1)).to_int_clamped()
}

// These flicks leave the toy all but still, just as a foot comes down.
pub fn play_until_it_stalls() -> Session {
  setup = Setup { slope: 1, left_weight: 122, right_weight: 243, foot_curve: 36, tail_weight: 297 }
  var session = Session.nudged(setup)
  for (ticks, impulse) in [(14, -0.03487), (9, 0.03029), (25, 0.01), (23, -0.035)] {
    for _ in 0..ticks { session.pass(tick_seconds) }
    session.flick(impulse)
  }

  session.pass(1.0)
  session
}

// Lets the clock run until this print has landed, or the walk has ended.
pub fn walk_to(edit session: Session, number: Int) {
  while session.is_walking() and session.walk.print_count() < number { session.pass(tick_seconds) }
}

// The cast that was due at a walk's newest print.
pub fn cast_from(walk: Walk) -> Cast? { cast_at(walk, try walk.trackway.prints.last()?.number) }

// The cast of this gait that a nudge puts in an empty cabinet.
pub fn first_cast(setup: Setup, gait: Gait) -> Cast {
  var walk = nudge.nudged(setup)
  while walk.print_count() < 100 and walk.take_step() {
    if cast_from(walk) is some(found) and found.gait == gait { return found }
  }

  panic("that walk gives no such cast")
}
