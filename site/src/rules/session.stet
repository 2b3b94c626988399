// A person's time with the toy: what they've asked for, and the walk that's under way.
import ./nudge
import ./setup { Knob, Setup }
import ./walk { Walk }
import ./walker { tick_seconds }

pub type Session {
  // Where the knobs have been put. A walking toy catches up with this gradually.
  pub readonly wanted: Setup,
  pub readonly walk: Walk,
  pub readonly has_started: Bool = false,
  ticks: Int = 0,
  seconds_owed: F64 = 0.0,
}
  // The clay is smooth until the toy is nudged, so standing it up afresh wipes nothing out.
  claim @has_started or @walk.trackway.prints.is_empty()

// A sudden change would knock the toy over, so each knob takes this long to move by one.
table ticks_a_notch(knob: Knob) -> Int {
  :slope                        => 8
  :left_weight or :right_weight => 2
  :foot_curve                   => 3
  :tail_weight                  => 1
}

pub fn Session.new(setup: Setup) -> Session {
  Session { wanted: setup, walk: nudge.standing(setup) }
}

// A session whose toy has just set off from the top of the ramp, over fresh clay.
pub fn Session.nudged(setup: Setup) -> Session {
  claim result.is_walking() and result.walk.is_fresh()
  claim result.wanted == setup and result.walk.setup() == setup

  Session { wanted: setup, walk: nudge.nudged(setup), has_started: true }
}

pub fn Session.is_walking(self) -> Bool { @has_started and @walk.fall is none }

pub fn Session.turn(edit self, knob: Knob, value: Int) {
  claim @walk.trackway == old @walk.trackway

  @wanted.set(knob, value)
  if not @has_started {
    @walk = nudge.standing(@wanted)
  } else if not @is_walking() {
    // New soles would shift a fallen toy out of its dent, so they wait for the next nudge.
    @walk.adjust(Setup { ..@wanted, foot_curve: @walk.setup().foot_curve })
  }
}

pub fn Session.flick(edit self, impulse: F64) {
  claim @walk.trackway == old @walk.trackway

  if @is_walking() { @walk.flick(impulse) }
}

// Time passes in whole ticks, so a walk comes out the same at any frame rate.
pub fn Session.pass(edit self, seconds: F64) {
  claim @walk.trackway.continues(old @walk.trackway)

  // The hand does nothing unless it has been asked to move a knob.
  claim if old @walk.setup() == old @wanted { @walk.toy.from_hand == old @walk.toy.from_hand }

  @seconds_owed += seconds
  while @seconds_owed >= tick_seconds and @is_walking() {
    @seconds_owed -= tick_seconds
    @tick()
  }
}

fn Session.tick(edit self) {
  proved require @is_walking()
  claim @walk.trackway.continues(old @walk.trackway)
  claim @walk.trackway.prints.size - old @walk.trackway.prints.size
    == if @walk.toy.walker.stance == old @walk.toy.walker.stance { 0 } else { 1 }
  claim if old @walk.setup() == old @wanted {
    @walk.toy.from_hand == old @walk.toy.from_hand and @walk.setup() == @wanted
  }

  @ticks += 1
  if @walk.setup() != @wanted { @walk.adjust(@eased_setup()) }
  @walk.tick()
}

fn Session.eased_setup(self) -> Setup {
  var eased = @walk.setup()
  for knob in Knob.all {
    notch = (@wanted.get(knob) - eased.get(knob)).clamp(-1, 1)
    if @ticks % ticks_a_notch(knob) == 0 { eased.set(knob, eased.get(knob) + notch) }
  }

  eased
}
