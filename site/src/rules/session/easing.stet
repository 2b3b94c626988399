// How a walking toy catches up with its knobs.
part of session

// An increment is a knob's smallest move, of 1 mm or 0.1°. A sudden change would knock the toy
// over, so each takes this long.
table ticks_an_increment(knob: Knob) -> Int {
  :slope                        => 8
  :left_weight or :right_weight => 2
  :foot_curve                   => 3
  :tail_weight                  => 1
}

fn Session.eased_setup(self) -> Setup {
  claim every knob: Knob {
    now = @walk.setup().get(knob)
    is_due = @ticks % ticks_an_increment(knob) == 0
    result.get(knob) == if is_due { @wanted.get(knob).clamp(now - 1, now + 1) } else { now }
  }

  var eased = @walk.setup()
  for knob in Knob.all {
    increment = (@wanted.get(knob) - eased.get(knob)).clamp(-1, 1)
    if @ticks % ticks_an_increment(knob) == 0 { eased.set(knob, eased.get(knob) + increment) }
  }

  eased
}

// No knob has moved, except by one increment toward where it's wanted.
spec fn is_eased(from: Setup, to: Setup, wanted: Setup) -> Bool {
  every knob: Knob {
    to.get(knob) == from.get(knob)
      or to.get(knob) == wanted.get(knob).clamp(from.get(knob) - 1, from.get(knob) + 1)
  }
}

// How many more ticks a walking toy needs to catch up with this knob.
spec fn Session.ticks_to_go(self, knob: Knob) -> Int {
  increments = (@wanted.get(knob) - @walk.setup().get(knob)).abs()
  max(increments * ticks_an_increment(knob) - @ticks % ticks_an_increment(knob), 0)
}

// Session.pass counts this down, so a knob arrives within 640 ticks of being turned.
pub proof fn easing_ends(session: Session, knob: Knob) {
  claim session.ticks_to_go(knob) <= 640
  claim (session.ticks_to_go(knob) == 0)
    == (session.walk.setup().get(knob) == session.wanted.get(knob))
}
