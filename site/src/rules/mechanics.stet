// The equations of a passive walker: two stiff legs with rocker feet, on one axle. A linkage keeps
// the body square to the line midway between the legs, so two angles describe the whole toy.
//
// Units are meters, kilograms, seconds and radians. x runs down the ramp, and y rises square to it.
import ./setup { Leg, Setup }
import ./vector { Vector }

pub const leg_length = 0.4

const gravity = 9.81
const body_mass = 0.43
const body_inertia = 0.003
const leg_mass = 0.1
const leg_weight_mass = 0.3
const tail_weight_mass = 0.01
const total_mass = body_mass + tail_weight_mass + 2.0 * (leg_mass + leg_weight_mass)

// The tail's weight balances the head when it's this far behind the hip.
const tail_balance = 0.24

// The axle's drag, in newton meters for each radian a second between the legs.
const axle_friction = 0.001

// A number for the leg that bears the weight, and one for the leg that swings.
pub data Pair { stance: F64 = 0.0, swing: F64 = 0.0 }
pub Pair is vector

// The linkage gives the body the mean of the legs' angles, and of their rates.
pub fn Pair.body(self) -> F64 { (@stance + @swing) / 2.0 }

// A leg's angle is positive when its foot is behind the hip.
pub data Motion { angles: Pair = Pair {}, rates: Pair = Pair {} }
pub Motion is vector

// How a rigid part's mass lies about the hip: the sums of mass × distance and mass × distance².
data MassSpread { moment: F64, inertia: F64 }

// The toy as the equations see it, while it stands on one particular leg.
pub type Machine {
  stance: MassSpread,
  swing: MassSpread,
  body: MassSpread,
  foot_radius: F64,
  pull: Vector,
}

pub fn meters(millimeters: Int) -> F64 { F64(millimeters) / 1000.0 }

pub fn Machine.new(setup: Setup, stance: Leg) -> Machine {
  slope = setup.slope_degrees().to_radians()
  Machine {
    stance: leg_spread(meters(setup.get(stance.weight()))),
    swing: leg_spread(meters(setup.get(stance.other().weight()))),
    body: body_spread(meters(setup.tail_weight)),
    foot_radius: meters(setup.foot_curve),
    pull: Vector { x: slope.sin(), y: -slope.cos() } * gravity,
  }
}

fn leg_spread(weight_at: F64) -> MassSpread {
  MassSpread {
    moment: leg_mass * leg_length / 2.0 + leg_weight_mass * weight_at,
    inertia: leg_mass * leg_length * leg_length / 3.0 + leg_weight_mass * weight_at * weight_at,
  }
}

fn body_spread(weight_at: F64) -> MassSpread {
  MassSpread {
    moment: tail_weight_mass * (tail_balance - weight_at),
    inertia: body_inertia + tail_weight_mass * weight_at * weight_at,
  }
}

// Where the hip is, from the spot on which the middle of the standing foot rolls.
pub fn Machine.hip(self, angles: Pair) -> Vector {
  center_of_sole = Vector { x: angles.stance, y: 1.0 } * @foot_radius
  center_of_sole + Vector.leaning(angles.stance) * (leg_length - @foot_radius)
}

// What the equations need to know about one pose. The last three are the parts' moments.
data Shape { shank: Vector, hip_travel: Vector, stance: Vector, swing: Vector, body: Vector }

fn Machine.shape(self, angles: Pair) -> Shape {
  up_the_leg = Vector.leaning(angles.stance)
  shank = up_the_leg * (leg_length - @foot_radius)
  Shape {
    shank,
    hip_travel: Vector { x: @foot_radius } + shank.turned(),
    stance: up_the_leg * -@stance.moment,
    swing: Vector.leaning(angles.swing) * -@swing.moment,
    body: Vector.leaning(angles.body()).turned() * @body.moment,
  }
}

// The mass matrix, which turns the legs' rates into their momenta.
data Inertia { stance: F64, shared: F64, swing: F64 }

fn Machine.inertia(self, shape: Shape) -> Inertia {
  travel = shape.hip_travel
  body_share = @body.inertia / 4.0
  stance_coupling = travel.dot((shape.stance + shape.body / 2.0).turned())
  Inertia {
    stance: total_mass * travel.dot(travel) + 2.0 * stance_coupling + @stance.inertia + body_share,
    shared: travel.dot((shape.swing + shape.body / 2.0).turned()) + body_share,
    swing: @swing.inertia + body_share,
  }
}

// Gives accelerations for torques, or rates for momenta.
fn Inertia.response(self, push: Pair) -> Pair {
  determinant = @stance * @swing - @shared * @shared
  Pair {
    stance: (@swing * push.stance - @shared * push.swing) / determinant,
    swing: (@stance * push.swing - @shared * push.stance) / determinant,
  }
}

// Lagrange's equations, which give how fast each number of a motion is changing.
fn Machine.change(self, motion: Motion) -> Motion {
  shape = @shape(motion.angles)
  rates = motion.rates
  stance_spin = rates.stance * rates.stance

  // This is gravity as it's felt at the hip, which is being whirled over the foot.
  felt = @pull + shape.shank * stance_spin
  whirl = shape.stance * stance_spin
    + shape.swing * (rates.swing * rates.swing)
    + shape.body * (rates.body() * rates.body())
  on_hip = shape.hip_travel.dot(felt * total_mass + whirl)
  on_body = felt.dot(shape.body.turned())
  drag = axle_friction * (rates.stance - rates.swing)
  torques = Pair {
    stance: on_hip + felt.dot(shape.stance.turned()) + on_body / 2.0 - drag,
    swing: felt.dot(shape.swing.turned()) + on_body / 2.0 + drag,
  }

  Motion { angles: rates, rates: @inertia(shape).response(torques) }
}

// The motion a moment later, by one step of the classic Runge-Kutta method.
pub fn Machine.advanced(self, motion: Motion, seconds: F64) -> Motion {
  first = @change(motion)
  second = @change(motion + first * (seconds / 2.0))
  third = @change(motion + second * (seconds / 2.0))
  fourth = @change(motion + third * seconds)
  motion + (first + (second + third) * 2.0 + fourth) * (seconds / 6.0)
}

// The motion just after the swinging foot sticks in the clay, and the legs trade jobs. The clay
// pushes only on that foot, so the momentum of every way that the toy can still move is kept.
pub fn Machine.landed(self, motion: Motion) -> Motion {
  shape = @shape(motion.angles)
  rates = motion.rates
  velocity = shape.hip_travel * rates.stance
  swirl = shape.stance * rates.stance + shape.swing * rates.swing + shape.body * rates.body()
  momentum = velocity * total_mass + swirl.turned()
  body_spin = velocity.dot(shape.body.turned()) + @body.inertia * rates.body()
  trailing_spin = velocity.dot(shape.stance.turned()) + @stance.inertia * rates.stance
  leading_spin = velocity.dot(shape.swing.turned()) + @swing.inertia * rates.swing

  traded = Machine { ..self, stance: @swing, swing: @stance }
  angles = Pair { stance: motion.angles.swing, swing: motion.angles.stance }
  new_shape = traded.shape(angles)
  kept = Pair {
    stance: new_shape.hip_travel.dot(momentum) + leading_spin + body_spin / 2.0,
    swing: trailing_spin + body_spin / 2.0,
  }

  Motion { angles, rates: traded.inertia(new_shape).response(kept) }
}

// The motion just after a sharp twist of the body. A positive one lifts the tail.
pub fn Machine.twisted(self, motion: Motion, impulse: F64) -> Motion {
  shares = Pair { stance: impulse / 2.0, swing: impulse / 2.0 }
  Motion { ..motion, rates: motion.rates + @inertia(@shape(motion.angles)).response(shares) }
}

// `held` is the toy's energy, from its motion and its height above the clay. `descent` is the work
// that gravity does in drawing it along the ramp from the top. Both are in joules.
pub data Energies { held: F64, descent: F64 }

pub fn Machine.energies(self, motion: Motion, foot_at: F64) -> Energies {
  shape = @shape(motion.angles)
  inertia = @inertia(shape)
  Pair { stance, swing } = motion.rates
  kinetic = (inertia.stance * stance * stance + inertia.swing * swing * swing) / 2.0
    + inertia.shared * stance * swing
  hip = @hip(motion.angles) + Vector { x: foot_at }
  moment = hip * total_mass + shape.stance + shape.swing + shape.body
  Energies { held: kinetic - @pull.y * moment.y, descent: @pull.x * moment.x }
}
