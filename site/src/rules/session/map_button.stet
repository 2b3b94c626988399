// What a button on the map does, which is decided by a forecast.
part of session

// Sets a tilt at which the map has this gait. Returns true if the toy has to start again for it.
pub fn Session.tilt_for(edit self, gait: Gait, slope: Slope) -> Bool {
  claim @wanted == Setup { ..old @wanted, slope } and @is_walking() == old @is_walking()
  claim if @is_walking() and try_out(@wanted) returns mapped and @gait_ahead() returns coming {
    mapped.gait != gait or coming == gait
  }

  // It starts again only if easing wouldn't have given the gait. Otherwise its trackway is kept.
  spec eased = Session { ..old self, wanted: Setup { ..old @wanted, slope } }
  claim if result {
    eased.is_walking() and eased.gait_ahead() != gait and @walk.is_fresh()
  } else {
    @walk.trackway == old @walk.trackway and (not @is_walking() or identical(self, eased))
  }

  claim result or @continues(old self)

  @turn(:slope, slope)
  if not @is_walking() or @gait_ahead() == gait { return false }
  self = Session.nudged(@wanted)
  true
}

// The gait that a walking toy will have at the 60th print after every knob has arrived, with hands
// off, if it lasts. A copy is walked there in private.
fn Session.gait_ahead(self) -> Gait? {
  proved require @is_walking()
  claim if @walk.setup() == @wanted { result == gait_after(@walk, 60) }

  var ahead = copy self, count = @walk.print_count()
  while ahead.is_walking() and ahead.walk.setup() != @wanted {
    count = ahead.walk.print_count()
    ahead.tick()
  }

  // A tick moves the knobs before the toy, so the last one's print comes after they've arrived.
  gait_after(ahead.walk, count + trial_steps - ahead.walk.print_count())
}
