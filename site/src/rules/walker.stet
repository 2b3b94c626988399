// The toy at one place on the ramp, and what the equations say that it does next.
import ./mechanics { Machine, Motion, Pair, meters }
import ./setup { Leg, Setup }
import ./vector { Vector }

pub const ticks_a_second = 120
pub const tick_seconds = 1.0 / F64(ticks_a_second)

// With the legs closer to upright than this, the feet are passing each other, and can't land.
const least_landing_lean = 0.01
const flat_on_the_clay = 1.3

// The two ends of the body that can hit the clay, in meters from the hip.
const chin = Vector { x: 0.47, y: 0.04 }
const tail_tip = Vector { x: -0.62, y: 0.0 }

pub type Fall = on_nose | on_tail

// `foot` is where the standing foot is, in millimeters down the ramp.
pub data Walker {
  setup: Setup,
  stance: Leg = :left,
  foot: Int = 0,
  motion: Motion,
  // How its energy is rounded depends on how far it has come, and that can alter a move. So a toy
  // that repeats an earlier walk counts on from where that one had got to, in millimeters.
  head_start: Int = 0,
}

// The mechanics' energies in whole microjoules, so that they add up exactly.
pub data Energy { held: Int, descent: Int }

fn microjoules(joules: F64) -> Int {
  (joules * 1e6).round().to_int() else panic("the toy's energy isn't a number")
}

fn Walker.machine(self) -> Machine { Machine(@setup, @stance) }

pub fn Walker.energy(self) -> Energy {
  energies = @machine().energies(@motion, meters(@head_start + @foot))

  // A move is judged by the difference, so that's what is rounded. Rounding each by itself could
  // make an honest move a microjoule too rich, at a moment when it has no speed to give up.
  descent = microjoules(energies.descent)
  Energy { held: descent + microjoules(energies.held - energies.descent), descent }
}

// In meters, from the top of the ramp.
pub fn Walker.hip(self) -> Vector { @machine().hip(@motion.angles) + Vector { x: meters(@foot) } }

pub fn Walker.angle_of(self, leg: Leg) -> F64 {
  if leg == @stance { @motion.angles.stance } else { @motion.angles.swing }
}

// Between these poses the free foot comes down out of the air, ahead of the other foot. A leading
// foot is in the air while its leg slants more than the standing leg, and a lean of 0.01 puts the
// feet 8 mm apart.
pub spec fn foot_comes_down(from: Pair, to: Pair) -> Bool {
  (was_sunk, is_sunk) = ((from.stance + from.swing) / 2.0, (to.stance + to.swing) / 2.0)
  was_sunk < 0.0
    and is_sunk >= 0.0
    and from.stance + (to.stance - from.stance) * (was_sunk / (was_sunk - is_sunk)) > 0.01
}

// What a tick would make of the motion, if there were no clay in the way.
spec fn Walker.unhindered(self) -> Motion {
  Machine(@setup, @stance).advanced(@motion, tick_seconds)
}

pub spec fn Walker.is_about_to_land(self) -> Bool {
  foot_comes_down(@motion.angles, @unhindered().angles)
}

// The walker one tick later.
pub fn Walker.next(self) -> Walker {
  claim result.setup == @setup
  claim if result.stance == @stance { result.foot == @foot } else { result.foot > @foot }
  claim (result.stance != @stance) == @is_about_to_land()
  claim @is_about_to_land() or identical(result.motion, @unhindered())

  machine = @machine()
  swung = machine.advanced(@motion, tick_seconds)
  share = landing_share(@motion.angles, swung.angles) else return Walker { ..self, motion: swung }
  landed = @landing(machine.advanced(@motion, tick_seconds * share))
  rest = tick_seconds * (1.0 - share)
  Walker { ..landed, motion: landed.machine().advanced(landed.motion, rest) }
}

// How far between these poses the leading foot comes down on the clay, if it does. The feet are
// alike, so both touch when the legs mirror each other, which is when the body is level.
fn landing_share(from: Pair, to: Pair) -> F64? {
  if not (from.body() < 0.0 and to.body() >= 0.0) { return none }
  share = from.body() / (from.body() - to.body())
  lean = from.stance + (to.stance - from.stance) * share
  if lean > least_landing_lean { share } else { none }
}

fn Walker.landing(self, touching: Motion) -> Walker {
  claim result.setup == @setup and result.stance != @stance and result.foot > @foot

  lean = touching.angles.stance
  mirrored = Motion { ..touching, angles: Pair { stance: lean, swing: -lean } }

  // The hip is midway between the feet.
  stride = (2000.0 * @machine().hip(mirrored.angles).x).round().to_int()
    else panic("the stride isn't a number")
  if stride <= 0 { panic("a foot landed that wasn't ahead") }
  Walker {
    ..self,
    stance: @stance.other(),
    foot: @foot + stride,
    motion: @machine().landed(mirrored),
  }
}

pub fn Walker.fall(self) -> Fall? {
  angles = @motion.angles
  height = @hip().y
  up = Vector.leaning(-angles.body())
  if height + chin.dot(up) <= 0.0 or angles.stance > flat_on_the_clay { return :on_nose }
  if height + tail_tip.dot(up) <= 0.0 or angles.stance < -flat_on_the_clay { return :on_tail }
  none
}

// How far down the ramp the end that it falls on is, in meters.
pub fn Walker.crash_site(self, fall: Fall) -> F64 {
  end = if fall == :on_nose { chin } else { tail_tip }
  @hip().x + end.dot(Vector.leaning(-@motion.angles.body()).turned())
}

// A positive impulse flicks the tail up. It's in newton meter seconds.
pub fn Walker.flicked(self, impulse: F64) -> Walker {
  claim result.stands_like(self)

  Walker { ..self, motion: @machine().twisted(@motion, impulse) }
}

pub fn Walker.slowed(self, share: F64) -> Walker {
  claim result.stands_like(self)
  claim if share == 1.0 { identical(result, self) }

  if share == 1.0 { return self }
  Walker { ..self, motion: Motion { ..@motion, rates: @motion.rates * share } }
}

// The two differ in nothing but their speed.
pub spec fn Walker.stands_like(self, other: Walker) -> Bool {
  @setup == other.setup
    and @stance == other.stance
    and @foot == other.foot
    and @head_start == other.head_start
    and identical(@motion.angles, other.motion.angles)
}
