// A leg with its weight and its rocker foot, drawn hanging straight down from the hip.
import ../play
import ../rules/setup { Leg }
import ../rules/vector { Vector }
import ../rules/walker { Walker }
import ./hand { Grip, Halo }
import ./ramp { lane }

const bone_length = 180.0
const hip_to_ankle = 350.0
const ankle_to_sole = 50.0

// How far the sole curves to each side of its middle, in radians.
const sole_arc = 0.7

// A real ramp walker rocks sideways so that its free foot clears the ground. The equations are flat
// and let that foot pass, so the drawing bends its knee to shorten the leg by this much.
fn tuck(walker: Walker, leg: Leg) -> F64 {
  if leg == walker.stance { return 0.0 }
  (angles, rates) = (walker.motion.angles, walker.motion.rates)
  shank = hip_to_ankle + ankle_to_sole - F64(walker.setup.foot_curve)
  depth = shank * (angles.swing.cos() - angles.stance.cos())
  clearance = (3.0 * (rates.stance - rates.swing)).clamp(0.0, 20.0)
  min((max(depth, 0.0) + clearance) / max(angles.swing.cos(), 0.5), 320.0)
}

pub view LegBones(walker: Walker, leg: Leg) {
  live ankle = hip_to_ankle - tuck(walker, leg)
  live bend = (@ankle / 2.0 / bone_length).acos()
  live knee = Vector.leaning(@bend) * bone_length
  live weight_at = walker.setup.get(leg.weight())

  <g
    class="leg {leg.name}"
    transform="translate(0 {lane(leg)}) rotate({walker.angle_of(leg).to_degrees()})"
  >
    <g transform="translate({@knee.x} {@knee.y}) rotate({@bend.to_degrees()}) scale(0.8 1)">
      <LongBone/>
    </g>
    <g transform="rotate({-@bend.to_degrees()})"><LongBone/></g>
    <g class="foot" transform="translate(0 {@ankle + ankle_to_sole})">
      <Grip part={:knob(:foot_curve)}>
        <Halo radius={75.0}/>
        <Foot radius={F64(walker.setup.foot_curve)}/>
      </Grip>
      if play.target_of(:foot_curve) is some(radius) {
        <circle class="target" cy={-radius} r={radius}/>
      }
    </g>
    <circle class="peg" cx={@knee.x} cy={@knee.y} r="8"/>
    <circle class="peg" r="13"/>
    <g class="weight" transform={along_bones(@knee, @weight_at)}><Weight leg={leg}/></g>
    if play.target_of(leg.weight()) is some(target) {
      <rect
        class="target"
        transform={along_bones(@knee, target)}
        x="-34"
        y="-22"
        width="68"
        height="44"
        rx="12"
      />
    }
  </g>
}

view Weight(leg: Leg) {
  <Grip part={:knob(leg.weight())}>
    <Halo radius={58.0}/>
    <rect class="metal" x="-34" y="-22" width="68" height="44" rx="12"/>
    <path class="shine" d="M-20 -10 V10"/>
    <circle class="screw" r="6"/>
  </Grip>
}

// Puts something on the bones, at the place that's this far below the hip when the leg isn't
// tucked.
fn along_bones(knee: Vector, below_hip: Int) -> Text {
  share = F64(below_hip) / hip_to_ankle
  x = knee.x * (1.0 - (2.0 * share - 1.0).abs())
  turn = knee.x.atan2(knee.y).to_degrees() * ((share - 0.5) * 10.0).clamp(-1.0, 1.0)
  "translate({x} {2.0 * knee.y * share}) rotate({turn})"
}

view LongBone() {
  <path d="M-30 0 A30 30 0 0 1 30 0 C30 30 14 40 14 90 S25 160 25 180 A25 22 0 0 1 -25 180 C-25 160 -14 140 -14 90 S-30 30 -30 0 Z"/>
  <path class="slot" d="M0 36 V152"/>
}

// The origin is the bottom of the sole, which is an arc of the true radius.
view Foot(radius: F64) {
  live edge = Vector { x: sole_arc.sin(), y: sole_arc.cos() - 1.0 } * radius

  // Beyond the arc the toes run straight on, so that even a peg looks like a foot.
  live toe = @edge + Vector.leaning(sole_arc).turned() * (56.0 - 0.3 * radius)

  <path
    class="claws"
    transform="translate({@toe.x} {@toe.y})"
    d="M-34 -6 q22 -26 44 -14 l-22 16 Z M-12 -4 q26 -16 42 4 l-44 12 Z"
  />
  <path
    class="sole"
    d={
      "M{-@edge.x} {@edge.y} A{radius} {radius} 0 0 0 {@edge.x} {@edge.y} L{@toe.x} {@toe.y}"
        + " q-6 -14 -24 -10 Q28 -44 22 -58 A23 23 0 0 0 -22 -58 Q-26 -40 {-@edge.x - 12.0} {@edge.y - 14.0} Z"
    }
  />
  <circle class="peg" cy={-ankle_to_sole} r="7"/>
}
