import ./mechanics { Pair }

fn pushed(setup: Setup) -> Walk {
  angles = Pair { stance: -0.37, swing: 0.37 }
  Walk(setup, Motion { angles, rates: Pair { stance: 2.2, swing: 0.85 } })
}

test "each thud in the energy account has one print, under the foot that made it" {
  var walk = pushed(Setup { slope: 30 }), thuds = 0
  for _ in 0..1200 {
    lost = walk.toy.lost
    walk.tick()
    if walk.toy.lost - lost > 20_000 {
      thuds += 1
      lean = walk.toy.walker.motion.angles.stance
      sole = walk.toy.walker.hip().x - 0.3 * lean.sin() - 0.1 * lean
      expect F64(walk.trackway.length()).is_near(sole * 1000.0, 0.01)
    }

    expect walk.print_count() == thuds
  }

  expect thuds > 15
}

test "on a level ramp its strides dwindle until it falls, and then nothing more happens" {
  var walk = pushed(Setup { slope: 0 })
  while walk.take_step() { expect walk.print_count() < 300 }
  strides = walk.trackway.prints.map(print => print.stride)
  expect strides == strides.sorted().reversed()
  expect walk.fall() is not none and walk.toy.walker.motion.rates == Pair {}
  fallen = copy walk
  walk.flick(0.05)
  walk.tick()
  expect walk == fallen
}

type Event = wait(u8) | flick(i8) | adjust(Setup)

test "whatever a hand does, only time prints, and the account balances" (events: List<Event>) {
  var walk = pushed(Setup { slope: 30 })
  for event in events {
    (prints, from_hand) = (walk.print_count(), walk.toy.from_hand)
    match event {
      :wait(ticks) => for _ in 0..Int(ticks) { walk.tick() }
      :flick(strength) => walk.flick(F64(strength) / 1000.0)
      :adjust(setup) => walk.adjust(setup)
    }

    toy = walk.toy
    expect toy.walker.energy().held + toy.lost == toy.from_hand + toy.from_slope
    if event is :wait(_) {
      expect toy.from_hand == from_hand
    } else {
      expect walk.print_count() == prints
    }
  }
}
