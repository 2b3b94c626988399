// Scenery like a toy theater's, in flats that slide by more slowly the further back they are.

const flat_width = 2400.0

pub view Backdrop(travel: F64) {
  <defs>
    <linearGradient id="dusk" x2="0" y2="1">
      <stop offset="0" stop-color="#12333a"/>
      <stop offset="0.5" stop-color="#2b6363"/>
      <stop offset="0.8" stop-color="#7f9468"/>
    </linearGradient>
  </defs>
  <rect width="2000" height="960" fill="url(#dusk)"/>
  <path
    class="stars"
    d="M760 70h1M930 190h1M1080 60h1M1240 130h1M1420 45h1M1930 260h1M60 300h1M640 270h1M1690 40h1"
  />
  <path class="comet-tail" d="M1898 64 L2010 0 L1910 80 Z"/>
  <circle class="comet" cx="1904" cy="72" r="10"/>
  <Flat shift={travel * 0.06}><Mountains/></Flat>
  <Flat shift={travel * 0.25}><Forest/></Flat>
}

// Two copies side by side make a strip that never ends.
view Flat(shift: F64, children: view()) {
  <g transform="translate({-shift.floor_mod(flat_width)} 60)">
    children()
    <g transform="translate({flat_width - 1.0})">children()</g>
  </g>
}

view Mountains() {
  <g class="smoke">
    <circle cx="735" cy="300" r="26"/>
    <circle cx="775" cy="256" r="38"/>
    <circle cx="850" cy="216" r="52"/>
  </g>
  <path
    class="mountains"
    d={
      "M0 560 L170 450 L260 500 L340 470 L470 560 Q630 470 690 335 L725 348 L765 333 Q840 500 1040 590"
        + " L1260 520 L1400 580 L1640 430 L1720 470 L1790 440 L2020 590 L2220 490 L2400 560 V900 H0 Z"
    }
  />
}

view Forest() {
  <g class="forest">
    <path d="M0 660 Q300 580 600 650 T1200 670 T1800 650 T2400 660 V900 H0 Z"/>
    for (x, size) in [(170, 1.15), (330, 0.7), (980, 0.6), (1830, 1.0), (2010, 0.65)] key x {
      <TreeFern x={x} size={size}/>
    }
  </g>
}

view TreeFern(x: Int, size: F64) {
  <g transform="translate({x} 700) scale({size})">
    <path d="M-16 0 Q-2 -130 -8 -250 H8 Q20 -130 16 0 Z"/>
    for side in [-1, 1] {
      for lift in [-58, -24, 12] {
        <path
          transform="translate(0 -246) scale({side} 1) rotate({lift})"
          d="M0 0 Q80 -56 165 14 L134 2 L132 18 L108 -4 L102 16 L80 -8 L72 14 L54 -8 L44 12 L30 -4 Z"
        />
      }
    }
  </g>
}
