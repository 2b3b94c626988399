type Hundredths = Int where -50 <= it <= 50

// Angles of up to half a radian, and rates of up to five radians a second.
data Sample {
  stance: Hundredths,
  swing: Hundredths,
  stance_rate: Hundredths,
  swing_rate: Hundredths,
}

fn Sample.motion(self) -> Motion {
  Motion {
    angles: Pair { stance: F64(@stance), swing: F64(@swing) } / 100.0,
    rates: Pair { stance: F64(@stance_rate), swing: F64(@swing_rate) } / 10.0,
  }
}

fn total_energy(machine: Machine, motion: Motion) -> F64 {
  energies = machine.energies(motion, 0.0)
  energies.held - energies.descent
}

// The toy on its left leg as a handful of point masses, worked out with none of the code's algebra.
fn beads(setup: Setup, angles: Pair) -> List<(F64, Vector)> {
  radius = F64(setup.foot_curve) / 1000.0
  hip = Vector {
    x: radius * angles.stance + (0.4 - radius) * angles.stance.sin(),
    y: radius + (0.4 - radius) * angles.stance.cos(),
  }

  var found = List<(F64, Vector)>()
  for (angle, weight) in [(angles.stance, setup.left_weight), (angles.swing, setup.right_weight)] {
    down = Vector { x: -angle.sin(), y: -angle.cos() }

    // A rod moves just as a sixth of its mass at each end and the rest in the middle would.
    found.extend([(0.1 / 6.0, hip), (0.4 / 6.0, hip + down * 0.2), (0.1 / 6.0, hip + down * 0.4)])
    found.push((0.3, hip + down * (F64(weight) / 1000.0)))
  }

  pitch = (angles.stance + angles.swing) / 2.0
  ahead = Vector { x: pitch.cos(), y: -pitch.sin() }
  found.extend([(0.162, hip + ahead * 0.1), (0.13, hip), (0.138, hip - ahead * 0.1)])
  found.push((0.01, hip - ahead * (F64(setup.tail_weight) / 1000.0)))
  found
}

data Bead { mass: F64, at: Vector, velocity: Vector }

fn moving_beads(setup: Setup, motion: Motion) -> List<Bead> {
  now = beads(setup, motion.angles)
  earlier = beads(setup, motion.angles - motion.rates * 1e-6)
  later = beads(setup, motion.angles + motion.rates * 1e-6)
  List.filled_by(now.size, i => Bead {
    mass: now[i].0,
    at: now[i].1,
    velocity: (later[i].1 - earlier[i].1) / 2e-6,
  })
}

fn spin_about(x: F64, all: [Bead]) -> F64 {
  all.sum(bead => bead.mass * (bead.at.y * bead.velocity.x - (bead.at.x - x) * bead.velocity.y))
}

test "the energies are those of the toy's masses, taken one by one" (setup: Setup, sample: Sample) {
  all = moving_beads(setup, sample.motion())
  slope = (F64(setup.slope) / 10.0).to_radians()
  kinetic = all.sum(bead => bead.mass * bead.velocity.dot(bead.velocity) / 2.0)
  lift = all.sum(bead => bead.mass * 9.81 * slope.cos() * bead.at.y)
  descent = all.sum(bead => bead.mass * 9.81 * slope.sin() * (bead.at.x + 2.0))
  energies = Machine(setup, :left).energies(sample.motion(), 2.0)
  expect energies.held.is_near(kinetic + lift, 1e-7)
  expect energies.descent.is_near(descent, 1e-7)
}

test "a swing loses just what the axle rubs away" (setup: Setup, sample: Sample) {
  machine = Machine(setup, :left)
  var motion = sample.motion(), rubbed = 0.0
  for _ in 0..100 {
    next = machine.advanced(motion, 0.001)
    rates = (motion.rates + next.rates) / 2.0
    rubbed += 0.001 * (rates.stance - rates.swing).powi(2) * 0.001
    motion = next
  }

  expect (total_energy(machine, sample.motion()) - total_energy(machine, motion)).is_near(
    rubbed,
    1e-6,
  )
}

test "a landing keeps the spin about the new foot, and adds no energy" (
  setup: Setup,
  sample: Sample,
) {
  lean = sample.motion().angles.stance.abs()
  falling = Motion { ..sample.motion(), angles: Pair { stance: lean, swing: -lean } }
  landed = Machine(setup, :left).landed(falling)
  mirrored = Setup { ..setup, left_weight: setup.right_weight, right_weight: setup.left_weight }
  radius = F64(setup.foot_curve) / 1000.0
  heel = radius * lean + 2.0 * (0.4 - radius) * lean.sin()
  spin = spin_about(heel, moving_beads(setup, falling))
  expect spin_about(-radius * lean, moving_beads(mirrored, landed)).is_near(spin, 1e-7)

  held = Machine(setup, :left).energies(falling, 0.0).held
  expect Machine(setup, :right).energies(landed, 0.0).held <= held + 1e-12
}

test "a twist does the work of its impulse on the body" (setup: Setup, sample: Sample) {
  machine = Machine(setup, :left)
  motion = sample.motion()
  twisted = machine.twisted(motion, 0.02)
  work = 0.02 * (motion.rates.body() + twisted.rates.body()) / 2.0
  expect twisted.rates.body() > motion.rates.body()
  expect (total_energy(machine, twisted) - total_energy(machine, motion)).is_near(work, 1e-9)
}
