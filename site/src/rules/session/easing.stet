// How a walking toy catches up with its knobs.
part of session

// A sudden change would knock the toy over, so each knob takes this long to move by one.
table ticks_a_notch(knob: Knob) -> Int {
  :slope                        => 8
  :left_weight or :right_weight => 2
  :foot_curve                   => 3
  :tail_weight                  => 1
}

fn Session.eased_setup(self) -> Setup {
  claim every knob: Knob {
    now = @walk.setup().get(knob)
    is_due = @ticks % ticks_a_notch(knob) == 0
    result.get(knob) == if is_due { @wanted.get(knob).clamp(now - 1, now + 1) } else { now }
  }

  var eased = @walk.setup()
  for knob in Knob.all {
    notch = (@wanted.get(knob) - eased.get(knob)).clamp(-1, 1)
    if @ticks % ticks_a_notch(knob) == 0 { eased.set(knob, eased.get(knob) + notch) }
  }

  eased
}

// No knob has moved, except by one notch toward where it's wanted.
spec fn is_eased(from: Setup, to: Setup, wanted: Setup) -> Bool {
  every knob: Knob {
    to.get(knob) == from.get(knob)
      or to.get(knob) == wanted.get(knob).clamp(from.get(knob) - 1, from.get(knob) + 1)
  }
}

// How many more ticks a walking toy needs to catch up with this knob.
spec fn Session.ticks_to_go(self, knob: Knob) -> Int {
  notches = (@wanted.get(knob) - @walk.setup().get(knob)).abs()
  max(notches * ticks_a_notch(knob) - @ticks % ticks_a_notch(knob), 0)
}

// Session.pass counts this down, so a knob arrives within 640 ticks of being turned.
pub proof fn easing_ends(session: Session, knob: Knob) {
  claim session.ticks_to_go(knob) <= 640
  claim (session.ticks_to_go(knob) == 0)
    == (session.walk.setup().get(knob) == session.wanted.get(knob))
}
