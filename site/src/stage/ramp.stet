// The stretch of ramp that's in view, with its prints. The origin is on the clay, under the hip.
import ../play
import ../rules/setup { Leg }
import ./hand { Grip, Halo }

// A three-toed print that points along x, and is about 100 long.
pub const print_outline = "M-46 0 Q-46 -16 -24 -21 L32 -42 Q18 -20 0 -11 Q30 -13 56 0"
  + " Q30 13 0 11 Q18 20 32 42 L-24 21 Q-46 16 -46 0 Z"

// The clay is seen from a little above, so the right foot, which is nearer, is drawn lower.
pub fn lane(leg: Leg) -> F64 {
  if leg == :right { 22.0 } else { -22.0 }
}

// `travel` is how far down the ramp the hip is.
pub view Ramp(travel: F64) {
  live meter = (travel / 1000.0).floor().to_int_clamped()
  live prints = play.shown.walk.trackway.between((@meter - 2) * 1000, (@meter + 2) * 1000).list()

  <g transform="translate({-travel})">
    for mark in @meter - 1..=@meter + 2 { <Trestle meter={mark}/> }
  </g>
  <rect class="plank" x="-1500" y="76" width="2400" height="62"/>
  <rect class="clay-edge" x="-1500" y="60" width="2400" height="20"/>
  <rect class="clay" x="-1500" y="-60" width="2400" height="122"/>
  <rect class="rail" x="-1500" y="-72" width="2400" height="14"/>
  <g id="ground" transform="translate({-travel})">
    for mark in @meter - 2..=@meter + 1 { <Ruler meter={mark}/> }
    <path class="start-line" d="M0 -56 V60"/>
    for print in @prints {
      <g class="print" transform="translate({print.at} {lane(print.leg)})">
        <path class="lip" transform="translate(1 4) scale(1.25 0.62)" d={print_outline}/>
        <path class="hollow" transform="scale(1.2 0.58)" d={print_outline}/>
      </g>
    }
  </g>
  <Handle/>
}

const handle_place = "translate(-1160 107)"

view Handle() {
  <g class="handle" transform={handle_place}>
    <Grip part={:knob(:slope)}>
      <Halo radius={72.0}/>
      <circle class="knob" r="46"/>
      <path class="arrows" d="M-15 -9 L0 -25 L15 -9 M-15 9 L0 25 L15 9"/>
    </Grip>
  </g>
  if play.target_of(:slope) is some(slope) {
    turn = F64(slope - play.shown.walk.setup().slope) / 10.0
    <circle class="target" transform="rotate({turn}) {handle_place}" r="46"/>
  }
}

// A trestle stands upright, however the ramp is tilted.
view Trestle(meter: Int) {
  live tilt = play.shown.walk.setup().slope_degrees()

  <path
    class="trestle"
    transform="translate({meter * 1000} 110) rotate({-@tilt})"
    d="M-22 0 L-100 420 M22 0 L100 420 M-48 140 H48"
  />
}

// One meter of the plank's side, with its grain and a line every ten centimeters.
view Ruler(meter: Int) {
  <g transform="translate({meter * 1000} 80)">
    <path
      class="grain"
      d="M110 32 q140 -12 300 2 t280 -4 M420 48 q200 -10 500 -2 M760 28 q80 6 190 -2"
    />
    <path
      class="grit"
      d="M70 -120h8M190 -34h12M330 -84h6M480 -126h10M560 -44h6M720 -92h12M880 -32h7M930 -112h6"
    />
    if meter >= 0 {
      <path class="graduations" d="M-2 8 H998"/>
      <text x="10" y="46">"{meter} m"</text>
    }
  </g>
}
