// Everything about the toy that a person can adjust.

// The ramp's slope, in tenths of a degree.
pub type Slope = Int where 0 <= it <= 80

// These three are in millimeters: below the hip, behind the hip, and the radius of the sole.
pub type LegWeight = Int where 100 <= it <= 320
pub type TailWeight = Int where 120 <= it <= 360
pub type FootCurve = Int where 20 <= it <= 180

pub data Setup {
  slope: Slope = 44,
  left_weight: LegWeight = 170,
  right_weight: LegWeight = 170,
  foot_curve: FootCurve = 100,
  tail_weight: TailWeight = 240,
}

pub table Knob | least: Int | most: Int {
  slope        | 0          | 80
  left_weight  | 100        | 320
  right_weight | 100        | 320
  foot_curve   | 20         | 180
  tail_weight  | 120        | 360
}

pub type Leg = left | right

pub fn Leg.other(self) -> Leg {
  if self == :left { :right } else { :left }
}

pub fn Leg.weight(self) -> Knob {
  if self == :left { :left_weight } else { :right_weight }
}

pub fn Setup.get(self, knob: Knob) -> Int {
  match knob {
    :slope => @slope
    :left_weight => @left_weight
    :right_weight => @right_weight
    :foot_curve => @foot_curve
    :tail_weight => @tail_weight
  }
}

// A knob that's pushed too far stops at its end.
pub fn Setup.set(edit self, knob: Knob, wanted: Int) {
  claim @get(knob) == wanted.clamp(knob.least, knob.most)
  claim every other: Knob { other == knob or @get(other) == old @get(other) }

  value = wanted.clamp(knob.least, knob.most)
  match knob {
    :slope => @slope = value
    :left_weight => @left_weight = value
    :right_weight => @right_weight = value
    :foot_curve => @foot_curve = value
    :tail_weight => @tail_weight = value
  }
}

pub fn Setup.slope_degrees(self) -> F64 { F64(@slope) / 10.0 }
