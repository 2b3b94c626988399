// One trip down the ramp, from the nudge to the tumble. It keeps the rule that each landing leaves
// exactly one print.
import ./gait { Reading, read_gait }
import ./setup { Setup }
import ./mechanics { Motion }
import ./toy { Toy, hand_work, is_paid_for, slope_work }
import ./trackway { Trackway }
import ./walker { Fall, Walker, foot_comes_down, ticks_a_second }

// Whatever walks a toy in private gives up once it has teetered on one foot for ten seconds.
pub const most_ticks_a_step = 10 * ticks_a_second

// A toy stalls if it's so nearly at rest that it can't pay for its next move. That has been seen
// only as a foot comes down, which leaves it standing on both.
pub type Ending = fell(Fall) | stalled

// A Print is only what's left in the clay. Its Landing is how the rest of the walk stood at the end
// of that tick. It has an ending only if the toy landed in the splits, and so fell in that same
// tick.
pub data Landing { toy: Toy, ending: Ending?, touched_at: Size }

pub type Walk {
  pub readonly toy: Toy,
  pub readonly trackway: Trackway = Trackway(),
  pub readonly ending: Ending? = none,
  // How many prints there were when a hand last touched the toy or its ramp.
  pub readonly touched_at: Size = 0,
  // The steps in which that happened before the walk's end. Step 21 is the one after print 20.
  pub readonly touched_steps: List<Int> = [],
  pub readonly landings: List<Landing> = [],
}
  // The toy is always standing in its newest print.
  claim @trackway.last_leg() == @toy.walker.stance and @trackway.length() == @toy.walker.foot
  claim @touched_at <= @trackway.prints.size
  claim (@toy.walker.stance == :left) == (@trackway.prints.size % 2 == 0)
  claim every step in @touched_steps { 1 <= step <= @trackway.prints.size + 1 }
  // There's one landing for each print, and the toy stood in that print then.
  claim @landings.size == @trackway.prints.size
  claim every i, landed in @landings {
    landed.toy.walker.stance == @trackway.prints[i].leg
      and (landed.toy.walker.stance == :left) == (i % 2 == 1)
      and landed.toy.walker.foot == @trackway.prints[i].at
      and landed.touched_at <= i
  }
  // Only a touch changes the setup, both up to now and up to each landing.
  claim every i, landed in @landings {
    i < @touched_at or landed.toy.walker.setup == @toy.walker.setup
  }
  claim every later in 0..@landings.size {
    every i in @landings[later].touched_at..later {
      @landings[i].toy.walker.setup == @landings[later].toy.walker.setup
    }
  }

pub fn Walk.new(setup: Setup, motion: Motion, head_start: Int = 0) -> Walk {
  claim result.is_fresh() and result.setup() == setup
  claim identical(result.toy.walker, Walker { setup, motion, head_start })

  Walk { toy: Toy(Walker { setup, motion, head_start }) }
}

pub fn Walk.setup(self) -> Setup { @toy.walker.setup }
pub fn Walk.print_count(self) -> Size { @trackway.prints.size }

// The gait as of the newest print, and given the last touch.
pub fn Walk.reading(self) -> Reading { read_gait(@trackway.prints, @touched_at) }

// The clay is smooth, and all of the toy's energy is from the hand that stood it there.
pub spec fn Walk.is_fresh(self) -> Bool {
  @trackway.prints.is_empty()
    and @touched_steps.is_empty()
    and @ending is none
    and @toy.from_slope == 0
    and @toy.lost == 0
}

// Nothing that's recorded up to the earlier walk's last print has changed.
pub spec fn Walk.continues(self, earlier: Walk) -> Bool {
  count = earlier.print_count()
  @trackway.continues(earlier.trackway)
    and (every i in 0..count { identical(@landings[i], earlier.landings[i]) })
    and every number in 1..=count { @touched_up_to(number) == earlier.touched_up_to(number) }
}

fn Walk.touched_up_to(self, number: Int) -> List<Int> {
  @touched_steps.filter(step => step <= number)
}

pub fn Walk.fall(self) -> Fall? {
  if @ending is some(:fell(fall)) { fall } else { none }
}

pub fn Walk.crash_site(self) -> F64? { @toy.walker.crash_site(try @fall()) }

pub fn Walk.tick(edit self) {
  // A landing puts the weight on the other leg. That adds one print, and nothing else does.
  spec earlier = old @trackway.prints
  claim if @toy.walker.stance == old @toy.walker.stance {
    @trackway.prints == earlier
  } else {
    @print_count() == earlier.size + 1 and @trackway.prints[..earlier.size] == earlier
  }

  // Each landing is recorded in full, and the earlier ones stay as they were.
  claim @continues(old self) and @touched_steps == old @touched_steps
  claim if @print_count() > earlier.size { identical(@as_at(earlier.size + 1), self) }

  // There's no print without a footfall, and no foot sinks in ahead without a print.
  spec was = old @toy.walker
  claim if @print_count() > earlier.size {
    was.is_about_to_land()
  } else {
    not foot_comes_down(was.motion.angles, @toy.walker.motion.angles)
  }

  // Left alone, the toy gains no more than the slope gives it.
  claim @toy.walker.energy().held <= was.energy().held + slope_work(was, @toy.walker)
  claim @toy.from_hand == old @toy.from_hand and @setup() == old @setup()
  claim @toy.from_slope == old @toy.from_slope + slope_work(was, @toy.walker)
  claim @touched_at == old @touched_at

  // Until its walk ends, it makes each move that the equations give. It stalls only at one that the
  // slope hasn't paid for.
  claim if old @ending is not none {
    identical(self, old self)
  } else if @ending == :stalled {
    @toy.walker.stands_like(was) and not is_paid_for(was, was.next().slowed(0.0))
  } else {
    @toy.walker.stands_like(was.next()) and @fall() == @toy.walker.fall()
  }

  claim if @ending is none and is_paid_for(was, was.next()) { identical(@toy.walker, was.next()) }

  if @ending is not none { return }
  stood_on = @toy.walker.stance
  has_moved = @toy.coast(@toy.walker.next())
  if not has_moved {
    @ending = :stalled
  } else if @toy.walker.fall() is some(fall) {
    @ending = :fell(fall)
  }

  // The clay soaks up whatever speed the toy ends with.
  if @ending is not none { @toy.coast(@toy.walker.slowed(0.0)) }
  if @toy.walker.stance != stood_on {
    @trackway.stamp(@toy.walker.stance, @toy.walker.foot)
    @landings.push(Landing { toy: @toy, ending: @ending, touched_at: @touched_at })
  }
}

// The walk as it was just after this print.
pub fn Walk.as_at(self, number: Int) -> Walk {
  require 1 <= number <= @print_count()
  claim result.trackway.prints == @trackway.prints[..number]
  claim identical(result.toy, @landings[number - 1].toy)
  claim every step: Int {
    result.touched_steps.has(step) == (step <= number and @touched_steps.has(step))
  }

  Landing { toy, ending, touched_at } = @landings[number - 1]
  Walk {
    toy,
    trackway: @trackway.up_to(number),
    ending,
    touched_at,
    touched_steps: @touched_up_to(number),
    landings: @landings[..number].list(),
  }
}

// A touch before the walk's end adds the step that's under way, and nothing else adds or loses one.
pub spec fn Walk.records_touch_since(self, earlier: Walk, was_touched: Bool) -> Bool {
  every step: Int {
    is_new = was_touched and earlier.ending is none and step == earlier.print_count() + 1
    @touched_steps.has(step) == (is_new or earlier.touched_steps.has(step))
  }
}

pub fn Walk.flick(edit self, impulse: F64) {
  claim @trackway == old @trackway and @toy.from_slope == old @toy.from_slope
  spec was = old @toy.walker
  claim @toy.from_hand == old @toy.from_hand + hand_work(was, @toy.walker)
  claim identical(@toy.walker, if old @ending is none { was.flicked(impulse) } else { was })
  claim if old @ending is none { @touched_at == @print_count() }
  claim @continues(old self) and @records_touch_since(old self, true)

  if @ending is not none { return }
  @toy.handle(@toy.walker.flicked(impulse))
  @note_touch()
}

pub fn Walk.adjust(edit self, setup: Setup) {
  claim @setup() == setup and @ending == old @ending
  claim @trackway == old @trackway and @toy.from_slope == old @toy.from_slope
  spec was = old @toy.walker
  claim @toy.from_hand == old @toy.from_hand + hand_work(was, @toy.walker)
  claim identical(@toy.walker, Walker { ..was, setup })
  claim @touched_at == if setup == was.setup { old @touched_at } else { @print_count() }
  claim @continues(old self) and @records_touch_since(old self, setup != was.setup)

  if setup == @setup() { return }
  @note_touch()
  @toy.handle(Walker { ..@toy.walker, setup })
}

fn Walk.note_touch(edit self) {
  @touched_at = @print_count()
  step = @print_count() + 1
  if @ending is none and @touched_steps.last() != step { @touched_steps.push(step) }
}

// Goes on to the next landing, and returns false if the walk ends first.
pub fn Walk.take_step(edit self) -> Bool {
  claim if result { @print_count() == old @print_count() + 1 and @ending is none }

  claim result or @ending is not none or @print_count() == old @print_count()
  claim @setup() == old @setup() and @toy.from_hand == old @toy.from_hand

  count = @print_count()

  for _ in 0..most_ticks_a_step {
    @tick()
    if @ending is not none { return false }
    if @print_count() > count { return true }
  }

  false
}
