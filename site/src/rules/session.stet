// A person's time with the toy: what they've asked for, and the walk that's under way.
import ./cast { Cast }
import ./forecast { gait_after, trial_steps, try_out }
import ./gait { Gait, read_gait }
import ./nudge
import ./setup { Knob, Setup, Slope }
import ./toy { Toy, hand_work, slope_work }
import ./walk { Walk }
import ./walker { Walker, tick_seconds, ticks_a_second }

// A cast that's set up again may open as late as this print.
const latest_opening = 20

// What a session knows of a landing and its Walk doesn't: where the knobs had been put, the count
// of ticks that says when each next moves, and the gait that the caption named. A Walk does without
// these, so that the map's trials needn't read a gait at every print.
data KnobsAndGait { wanted: Setup, ticks: Int, gait: Gait }

pub type Session {
  // Where the knobs have been put. A walking toy catches up with this gradually.
  pub readonly wanted: Setup,
  pub readonly walk: Walk,
  pub readonly has_started: Bool = false,
  // There's one for each print, in step with the walk's landings.
  knobs_and_gaits: List<KnobsAndGait> = [],
  ticks: Int = 0,
  seconds_owed: F64 = 0.0,
}
  // The clay is smooth until the toy is nudged, so standing it up afresh wipes nothing out.
  claim @has_started or (@walk.trackway.prints.is_empty() and @walk.touched_steps.is_empty())
  claim @ticks >= 0 and every kept in @knobs_and_gaits { kept.ticks >= 0 }
  // Each print keeps the name that was read from the prints up to it.
  claim @knobs_and_gaits.size == @walk.print_count()
  claim every i, kept in @knobs_and_gaits {
    kept.gait == read_gait(@walk.trackway.prints[..i + 1], @walk.landings[i].touched_at).gait
  }
  claim every i, kept in @knobs_and_gaits { kept.gait.fits(@walk.trackway.prints[..i + 1]) }

// A sudden change would knock the toy over, so each knob takes this long to move by one.
table ticks_a_notch(knob: Knob) -> Int {
  :slope                        => 8
  :left_weight or :right_weight => 2
  :foot_curve                   => 3
  :tail_weight                  => 1
}

// No knob has moved, except by one notch toward where it's wanted.
spec fn is_eased(from: Setup, to: Setup, wanted: Setup) -> Bool {
  every knob: Knob {
    to.get(knob) == from.get(knob)
      or to.get(knob) == wanted.get(knob).clamp(from.get(knob) - 1, from.get(knob) + 1)
  }
}

// How many more ticks a walking toy needs to catch up with this knob.
spec fn Session.ticks_to_go(self, knob: Knob) -> Int {
  notches = (@wanted.get(knob) - @walk.setup().get(knob)).abs()
  max(notches * ticks_a_notch(knob) - @ticks % ticks_a_notch(knob), 0)
}

// Session.pass counts this down, so a knob arrives within 640 ticks of being turned.
pub proof fn easing_ends(session: Session, knob: Knob) {
  claim session.ticks_to_go(knob) <= 640
  claim (session.ticks_to_go(knob) == 0)
    == (session.walk.setup().get(knob) == session.wanted.get(knob))
}

pub fn Session.new(setup: Setup) -> Session {
  claim not result.has_started and result.walk.is_fresh()

  Session { wanted: setup, walk: nudge.standing(setup) }
}

// A session whose toy has just set off from the top of the ramp, over fresh clay.
pub fn Session.nudged(setup: Setup) -> Session {
  claim result.is_walking() and result.walk.is_fresh()
  claim result.wanted == setup and result.walk.setup() == setup

  Session { wanted: setup, walk: nudge.nudged(setup), has_started: true }
}

// A session whose toy has just set off over fresh clay, to lay this cast's strides again.
pub fn Session.retracing(cast: Cast) -> Session {
  claim result.is_walking() and result.walk.is_fresh()
  claim result.wanted == cast.setup and result.walk.setup() == cast.setup
  claim if cast.start is some(start) {
    identical(result.walk.toy.walker, Walker {
      setup: cast.setup,
      motion: start.motion,
      head_start: start.at,
    })
  }

  start = cast.start else return Session.nudged(cast.setup)
  walk = Walk(cast.setup, start.motion, head_start: start.at)
  Session { wanted: cast.setup, walk, has_started: true }
}

// The same walk, opened at a print where the caption names the cast's waddle, limp or jig. The name
// still has to be read from the prints, so if none has it, the walk opens on fresh clay.
pub fn Session.showing(cast: Cast) -> Session {
  spec fresh = Session.retracing(cast)
  spec prints = result.walk.trackway.prints
  claim result.is_walking() and prints.size <= 20
  claim result.wanted == cast.setup and result.walk.setup() == cast.setup

  // It opens under way just when one of its first twenty prints has the name, and then it has it.
  spec ahead = fresh.rehearsed()
  spec can_name = cast.start is not none
    and cast.gait is :waddle | :limp | :jig
    and any i in 0..ahead.walk.print_count() { ahead.walks_on_as(cast.gait, i) }
  claim if can_name {
    read_gait(prints, result.walk.touched_at).gait == cast.gait
      and identical(result, ahead.as_at(prints.size))
  } else {
    identical(result, fresh)
  }

  // The cabinet's word is never taken for the strides, and skipping ahead is no touch of the hand.
  claim prints.is_empty() or cast.gait.fits(prints)
  claim result.walk.toy.from_hand == fresh.walk.toy.from_hand
  claim result.walk.touched_at == 0 and result.walk.touched_steps.is_empty()

  start = Session.retracing(cast)
  if cast.start is none or cast.gait is not :waddle | :limp | :jig { return start }
  rehearsal = start.rehearsed()
  number = rehearsal.opening_for(cast.gait) else return start
  rehearsal.as_at(number)
}

// A copy that has been walked in private to its twentieth print, if it gets that far.
fn Session.rehearsed(self) -> Session {
  proved require @walk.print_count() == 0
    and @walk.touched_steps.is_empty()
    and @walk.setup() == @wanted
  claim result.walk.print_count() <= 20 and result.is_left_alone_since(self)
  claim result.walk.print_count() == 20
    or not result.is_walking()
    or result.ticks - @ticks == 200 * 120

  var ahead = copy self

  // A saved start could teeter for ever, so it gets ten seconds a step, as in Walk.take_step.
  for ticks in 0..latest_opening * 10 * ticks_a_second {
    invariant ahead.walk.print_count() <= 20 and ahead.ticks == @ticks + ticks
    invariant ahead.is_left_alone_since(self)

    if not ahead.is_walking() or ahead.walk.print_count() >= latest_opening { break }
    ahead.tick()
  }

  ahead
}

// Now and at every landing, the knobs are where they began, and the hand has done nothing more.
spec fn Session.is_left_alone_since(self, start: Session) -> Bool {
  @wanted == start.wanted
    and @walk.setup() == start.wanted
    and @walk.toy.from_hand == start.walk.toy.from_hand
    and @walk.touched_at == 0
    and @walk.touched_steps.is_empty()
    and (every kept in @knobs_and_gaits { kept.wanted == start.wanted })
    and every landed in @walk.landings {
      landed.touched_at == 0 and landed.toy.from_hand == start.walk.toy.from_hand
    }
}

// Whether the caption gave this name at a landing, which it doesn't if the toy fell there.
fn Session.walks_on_as(self, gait: Gait, index: Size) -> Bool {
  @knobs_and_gaits[index].gait == gait and @walk.landings[index].ending is none
}

// The print that begins the last stretch with this name. A jig of eight steps can pass for one of
// four for a while, so opening at an earlier stretch could bring the wait back.
fn Session.opening_for(self, gait: Gait) -> Int? {
  claim if result is some(number) {
    1 <= number <= @walk.print_count() and @walks_on_as(gait, number - 1)
  } else {
    every i in 0..@walk.print_count() { not @walks_on_as(gait, i) }
  }

  var opening: Int? = none
  for i in 0..@walk.print_count() {
    is_new = i == 0 or not @walks_on_as(gait, i - 1)
    if is_new and @walks_on_as(gait, i) { opening = i + 1 }
  }

  opening
}

pub fn Session.is_walking(self) -> Bool { @has_started and @walk.ending is none }

// The gait that the caption named as this print landed.
pub fn Session.gait_at(self, number: Int) -> Gait {
  require 1 <= number <= @walk.print_count()
  claim result
    == read_gait(@walk.trackway.prints[..number], @walk.landings[number - 1].touched_at).gait
  claim result.fits(@walk.trackway.prints[..number])

  @knobs_and_gaits[number - 1].gait
}

// Nothing that's recorded up to the earlier session's last print has changed.
pub spec fn Session.continues(self, earlier: Session) -> Bool {
  @walk.continues(earlier.walk)
    and every i, kept in earlier.knobs_and_gaits { @knobs_and_gaits[i] == kept }
}

// Whatever has been done since a landing is forgotten by going back to it.
pub proof fn the_past_is_fixed(later: Session, earlier: Session, number: Int) {
  require later.continues(earlier) and 1 <= number <= earlier.walk.print_count()
  claim identical(later.as_at(number), earlier.as_at(number))
}

// So is having gone back before.
pub proof fn going_back_twice(session: Session, first: Int, second: Int) {
  require 1 <= second <= first <= session.walk.print_count()
  claim identical(session.as_at(first).as_at(second), session.as_at(second))

  prove every number in 1..=first {
    session.as_at(first).walk.touched_steps.filter(step => step <= number)
      == session.walk.touched_steps.filter(step => step <= number)
  } by {
    filters_nest(session.walk.touched_steps, first, number)
  }

  the_past_is_fixed(session, session.as_at(first), second)
}

proof fn filters_nest(steps: [Int], first: Int, second: Int) {
  require second <= first
  claim steps.filter(step => step <= first).filter(step => step <= second)
    == steps.filter(step => step <= second)

  if steps.size > 0 { filters_nest(steps[..steps.size - 1], first, second) }
}

pub fn Session.turn(edit self, knob: Knob, value: Int) {
  claim @walk.trackway == old @walk.trackway and @continues(old self)
  claim @walk.touched_steps == old @walk.touched_steps
  claim @wanted.get(knob) == value.clamp(knob.least, knob.most)
  claim every other: Knob {
    other == knob or @wanted.get(other) == old @wanted.get(other)
  }

  // It never sets a toy going, or brings one back once its walk has ended.
  claim @has_started == old @has_started and @is_walking() == old @is_walking()

  // Turning a knob gives a walking toy nothing at once, and doesn't hold up the other knobs.
  claim if old @is_walking() { identical(@walk, old @walk) }
  claim every other: Knob {
    other == knob or @ticks_to_go(other) <= (old self).ticks_to_go(other)
  }

  @wanted.set(knob, value)
  if not @has_started {
    @walk = nudge.standing(@wanted)
  } else if not @is_walking() {
    // New soles would shift a fallen toy out of its dent, so they wait for the next nudge.
    @walk.adjust(Setup { ..@wanted, foot_curve: @walk.setup().foot_curve })
  }
}

// Sets a tilt at which the map has this gait. Returns true if the toy has to start again for it.
pub fn Session.tilt_for(edit self, gait: Gait, slope: Slope) -> Bool {
  claim @wanted == Setup { ..old @wanted, slope } and @is_walking() == old @is_walking()
  claim if @is_walking() and try_out(@wanted) returns mapped and @gait_ahead() returns coming {
    mapped.gait != gait or coming == gait
  }

  // It starts again only if easing wouldn't have given the gait. Otherwise its trackway is kept.
  spec eased = Session { ..old self, wanted: Setup { ..old @wanted, slope } }
  claim if result {
    eased.is_walking() and eased.gait_ahead() != gait and @walk.is_fresh()
  } else {
    @walk.trackway == old @walk.trackway and (not @is_walking() or identical(self, eased))
  }

  claim result or @continues(old self)

  @turn(:slope, slope)
  if not @is_walking() or @gait_ahead() == gait { return false }
  self = Session.nudged(@wanted)
  true
}

pub fn Session.flick(edit self, impulse: F64) {
  claim @walk.trackway == old @walk.trackway and @continues(old self)
  claim @walk.is_notched_from(old @walk, @has_started)
  spec was = old @walk.toy.walker
  claim identical(@walk.toy.walker, if old @is_walking() { was.flicked(impulse) } else { was })
  claim @walk.toy.from_hand == old @walk.toy.from_hand + hand_work(was, @walk.toy.walker)
  claim identical(self, Session { ..old self, walk: @walk })

  if @is_walking() { @walk.flick(impulse) }
}

// The session as it was just after this print.
pub fn Session.as_at(self, number: Int) -> Session {
  require 1 <= number <= @walk.print_count()
  claim result.walk.trackway.prints == @walk.trackway.prints[..number]
  claim identical(result.walk.toy, @walk.landings[number - 1].toy)
  claim read_gait(result.walk.trackway.prints, result.walk.touched_at).gait == @gait_at(number)

  KnobsAndGait { wanted, ticks, .. } = @knobs_and_gaits[number - 1]
  Session {
    wanted,
    walk: @walk.as_at(number),
    has_started: true,
    knobs_and_gaits: @knobs_and_gaits[..number].list(),
    ticks,
  }
}

// Time passes in whole ticks, so a walk comes out the same at any frame rate.
pub fn Session.pass(edit self, seconds: F64) {
  claim @walk.trackway.continues(old @walk.trackway) and @continues(old self)

  // The hand does nothing unless it has been asked to move a knob.
  claim if old @walk.setup() == old @wanted { @walk.toy.from_hand == old @walk.toy.from_hand }

  // Even then, it only moves the knobs a notch at a time, and never pushes the toy along.
  claim never uses Toy.new
  claim before Toy.handle(held, moved) {
    identical(moved, Walker { ..held.walker, setup: moved.setup })
      and is_eased(held.walker.setup, moved.setup, old @wanted)
  }

  // If any tick is due, at least one is taken. Each brings every knob a tick nearer to arriving.
  claim if old @is_walking() and old @seconds_owed + seconds >= tick_seconds { @ticks > old @ticks }
  claim not (@is_walking() and @seconds_owed >= tick_seconds)
  claim @wanted == old @wanted
  claim every knob: Knob {
    @ticks_to_go(knob) == max((old self).ticks_to_go(knob) - (@ticks - old @ticks), 0)
  }

  @seconds_owed += seconds
  while @seconds_owed >= tick_seconds and @is_walking() {
    @seconds_owed -= tick_seconds
    @tick()
  }
}

// The gait that a walking toy will have at the 60th print after every knob has arrived, with hands
// off, if it lasts. A copy is walked there in private.
fn Session.gait_ahead(self) -> Gait? {
  proved require @is_walking()
  claim if @walk.setup() == @wanted { result == gait_after(@walk, 60) }

  var ahead = copy self, count = @walk.print_count()
  while ahead.is_walking() and ahead.walk.setup() != @wanted {
    count = ahead.walk.print_count()
    ahead.tick()
  }

  // A tick moves the knobs before the toy, so the last one's print comes after they've arrived.
  gait_after(ahead.walk, count + trial_steps - ahead.walk.print_count())
}

fn Session.tick(edit self) {
  proved require @is_walking()
  claim @walk.trackway.continues(old @walk.trackway)
  claim @walk.print_count() - old @walk.print_count()
    == if @walk.toy.walker.stance == old @walk.toy.walker.stance { 0 } else { 1 }
  claim if old @walk.setup() == old @wanted {
    @walk.toy.from_hand == old @walk.toy.from_hand and @walk.setup() == @wanted
  }

  // The hand is credited with just the work of that notch, and the toy gains no more than that and
  // what the slope gives.
  spec was = old @walk.toy.walker
  claim is_eased(was.setup, @walk.setup(), @wanted)
  claim @walk.toy.from_hand
    == old @walk.toy.from_hand + hand_work(was, Walker { ..was, setup: @walk.setup() })
  claim @walk.toy.from_slope
    == old @walk.toy.from_slope
      + slope_work(Walker { ..was, setup: @walk.setup() }, @walk.toy.walker)
  claim @walk.toy.lost >= old @walk.toy.lost

  // Going back to a print that this lays gives the session that it leaves, with no time owed.
  claim @continues(old self) and @walk.is_notched_from(old @walk, @walk.setup() != was.setup)
  claim if @walk.print_count() > old @walk.print_count() {
    identical(@as_at(@walk.print_count()), Session { ..self, seconds_owed: 0.0 })
  }

  // A toy that's still walking has made its move, so it never hangs in mid-stride.
  claim if @is_walking() {
    @walk.toy.walker.stands_like(Walker { ..was, setup: @walk.setup() }.next())
  }

  claim Walk.tick.calls.size == 1 and @ticks == old @ticks + 1
  claim every knob: Knob {
    @ticks_to_go(knob) == max((old self).ticks_to_go(knob) - 1, 0)
  }

  @ticks += 1
  if @walk.setup() != @wanted { @walk.adjust(@eased_setup()) }
  count = @walk.print_count()
  @walk.tick()
  if @walk.print_count() > count {
    @knobs_and_gaits.push(KnobsAndGait {
      wanted: @wanted,
      ticks: @ticks,
      gait: @walk.reading().gait,
    })
  }
}

fn Session.eased_setup(self) -> Setup {
  claim every knob: Knob {
    now = @walk.setup().get(knob)
    is_due = @ticks % ticks_a_notch(knob) == 0
    result.get(knob) == if is_due { @wanted.get(knob).clamp(now - 1, now + 1) } else { now }
  }

  var eased = @walk.setup()
  for knob in Knob.all {
    notch = (@wanted.get(knob) - eased.get(knob)).clamp(-1, 1)
    if @ticks % ticks_a_notch(knob) == 0 { eased.set(knob, eased.get(knob) + notch) }
  }

  eased
}
