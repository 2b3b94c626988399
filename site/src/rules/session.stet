// A person's time with the toy: what they've asked for, and the walk that's under way. This
// file has the clock and the hand, and each of the session's other jobs is a part of its own.
part session/easing, session/going_back, session/map_button, session/set_up_again

import ./cast { Cast }
import ./forecast { gait_after, trial_steps, try_out }
import ./gait { Gait, read_gait }
import ./nudge
import ./setup { Knob, Setup, Slope }
import ./toy { Toy, hand_work, slope_work }
import ./walk { Walk, most_ticks_a_step }
import ./walker { Walker, tick_seconds }

// What a session knows of a landing and its Walk doesn't: where the knobs had been put, the count
// of ticks that says when each next moves, and the gait that the caption named. A Walk does without
// these, so that the map's trials needn't read a gait at every print.
data KnobsAndGait { wanted: Setup, ticks: Int, gait: Gait }

pub type Session {
  // Where the knobs have been put. A walking toy catches up with this gradually.
  pub readonly wanted: Setup,
  pub readonly walk: Walk,
  pub readonly has_started: Bool = false,
  // There's one for each print, in step with the walk's landings.
  knobs_and_gaits: List<KnobsAndGait> = [],
  ticks: Int = 0,
  seconds_owed: F64 = 0.0,
}
  // The clay is smooth until the toy is nudged, so standing it up afresh wipes nothing out.
  claim @has_started or (@walk.trackway.prints.is_empty() and @walk.touched_steps.is_empty())
  claim @ticks >= 0 and every kept in @knobs_and_gaits { kept.ticks >= 0 }
  // Each print keeps the name that was read from the prints up to it.
  claim @knobs_and_gaits.size == @walk.print_count()
  claim every i, kept in @knobs_and_gaits {
    kept.gait == read_gait(@walk.trackway.prints[..i + 1], @walk.landings[i].touched_at).gait
  }
  claim every i, kept in @knobs_and_gaits { kept.gait.fits(@walk.trackway.prints[..i + 1]) }

pub fn Session.new(setup: Setup) -> Session {
  claim not result.has_started and result.walk.is_fresh()

  Session { wanted: setup, walk: nudge.standing(setup) }
}

// A session whose toy has just set off from the top of the ramp, over fresh clay.
pub fn Session.nudged(setup: Setup) -> Session {
  claim result.is_walking() and result.walk.is_fresh()
  claim result.wanted == setup and result.walk.setup() == setup

  Session { wanted: setup, walk: nudge.nudged(setup), has_started: true }
}

pub fn Session.is_walking(self) -> Bool { @has_started and @walk.ending is none }

// The gait that the caption named as this print landed.
pub fn Session.gait_at(self, number: Int) -> Gait {
  proved require 1 <= number <= @walk.print_count()
  claim result
    == read_gait(@walk.trackway.prints[..number], @walk.landings[number - 1].touched_at).gait
  claim result.fits(@walk.trackway.prints[..number])

  @knobs_and_gaits[number - 1].gait
}

// One tick eases the knobs, moves the toy, and records any landing.
fn Session.tick(edit self) {
  proved require @is_walking()
  claim @walk.trackway.continues(old @walk.trackway)
  claim @walk.print_count() - old @walk.print_count()
    == if @walk.toy.walker.stance == old @walk.toy.walker.stance { 0 } else { 1 }
  claim if old @walk.setup() == old @wanted {
    @walk.toy.from_hand == old @walk.toy.from_hand and @walk.setup() == @wanted
  }

  // The hand is credited with just the work of that increment, and the toy gains no more than that
  // and what the slope gives.
  spec was = old @walk.toy.walker
  claim is_eased(was.setup, @walk.setup(), @wanted)
  claim @walk.toy.from_hand
    == old @walk.toy.from_hand + hand_work(was, Walker { ..was, setup: @walk.setup() })
  claim @walk.toy.from_slope
    == old @walk.toy.from_slope
      + slope_work(Walker { ..was, setup: @walk.setup() }, @walk.toy.walker)
  claim @walk.toy.lost >= old @walk.toy.lost

  // Going back to a print that this lays gives the session that it leaves, with no time owed.
  claim @continues(old self) and @walk.records_touch_since(old @walk, @walk.setup() != was.setup)
  claim if @walk.print_count() > old @walk.print_count() {
    identical(@as_at(@walk.print_count()), Session { ..self, seconds_owed: 0.0 })
  }

  // A toy that's still walking has made its move, so it never hangs in mid-stride.
  claim if @is_walking() {
    @walk.toy.walker.stands_like(Walker { ..was, setup: @walk.setup() }.next())
  }

  claim Walk.tick.calls.size == 1 and @ticks == old @ticks + 1
  claim every knob: Knob {
    @ticks_to_go(knob) == max((old self).ticks_to_go(knob) - 1, 0)
  }

  @ticks += 1
  if @walk.setup() != @wanted { @walk.adjust(@eased_setup()) }
  count = @walk.print_count()
  @walk.tick()
  if @walk.print_count() > count {
    @knobs_and_gaits.push(KnobsAndGait {
      wanted: @wanted,
      ticks: @ticks,
      gait: @walk.reading().gait,
    })
  }
}

// Time passes in whole ticks, so a walk comes out the same at any frame rate.
pub fn Session.pass(edit self, seconds: F64) {
  claim @walk.trackway.continues(old @walk.trackway) and @continues(old self)

  // The hand does nothing unless it has been asked to move a knob.
  claim if old @walk.setup() == old @wanted { @walk.toy.from_hand == old @walk.toy.from_hand }

  // Even then, it only moves the knobs an increment at a time, and never pushes the toy along.
  claim never uses Toy.new
  claim before Toy.handle(held, moved) {
    identical(moved, Walker { ..held.walker, setup: moved.setup })
      and is_eased(held.walker.setup, moved.setup, old @wanted)
  }

  // If any tick is due, at least one is taken. Each brings every knob a tick nearer to arriving.
  claim if old @is_walking() and old @seconds_owed + seconds >= tick_seconds { @ticks > old @ticks }
  claim not (@is_walking() and @seconds_owed >= tick_seconds)
  claim @wanted == old @wanted
  claim every knob: Knob {
    @ticks_to_go(knob) == max((old self).ticks_to_go(knob) - (@ticks - old @ticks), 0)
  }

  @seconds_owed += seconds
  while @seconds_owed >= tick_seconds and @is_walking() {
    @seconds_owed -= tick_seconds
    @tick()
  }
}

pub fn Session.turn(edit self, knob: Knob, value: Int) {
  claim @walk.trackway == old @walk.trackway and @continues(old self)
  claim @walk.touched_steps == old @walk.touched_steps
  claim @wanted.get(knob) == value.clamp(knob.least, knob.most)
  claim every other: Knob {
    other == knob or @wanted.get(other) == old @wanted.get(other)
  }

  // It never sets a toy going, or brings one back once its walk has ended.
  claim @has_started == old @has_started and @is_walking() == old @is_walking()

  // Turning a knob gives a walking toy nothing at once, and doesn't hold up the other knobs.
  claim if old @is_walking() { identical(@walk, old @walk) }
  claim every other: Knob {
    other == knob or @ticks_to_go(other) <= (old self).ticks_to_go(other)
  }

  @wanted.set(knob, value)
  if not @has_started {
    @walk = nudge.standing(@wanted)
  } else if not @is_walking() {
    // New soles would shift a fallen toy out of its dent, so they wait for the next nudge.
    @walk.adjust(Setup { ..@wanted, foot_curve: @walk.setup().foot_curve })
  }
}

pub fn Session.flick(edit self, impulse: F64) {
  claim @walk.trackway == old @walk.trackway and @continues(old self)
  claim @walk.records_touch_since(old @walk, @has_started)
  spec was = old @walk.toy.walker
  claim identical(@walk.toy.walker, if old @is_walking() { was.flicked(impulse) } else { was })
  claim @walk.toy.from_hand == old @walk.toy.from_hand + hand_work(was, @walk.toy.walker)
  claim identical(self, Session { ..old self, walk: @walk })

  if @is_walking() { @walk.flick(impulse) }
}
