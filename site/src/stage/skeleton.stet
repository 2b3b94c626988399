// The dinosaur, facing right. Each part is drawn with the hip as its origin.
import math { pi }
import ../play
import ../rules/walker { Walker }
import ./hand { Grip, Halo }
import ./legs { LegBones }

const tail_length = 620.0

pub view Skeleton(walker: Walker, has_fallen: Bool) {
  live pitch = walker.motion.angles.body().to_degrees()

  <ellipse class="shadow" cx="0" cy="2" rx="330" ry="34"/>
  <g id="hip" transform="translate(0 {-1000.0 * walker.hip().y})">
    <LegBones walker={walker} leg={:left}/>
    <g id="body" class="wood" transform="rotate({@pitch})">
      <Tail weight_at={walker.setup.tail_weight}/>
      <Chest/>
      <Skull
        gape={if has_fallen { 12.0 } else { (9.0 + @pitch).clamp(2.0, 26.0) }}
        is_dazed={has_fallen}
      />
      <Pelvis/>
    </g>
    <LegBones walker={walker} leg={:right}/>
  </g>
}

// The height of the tail's middle, this far behind the hip.
fn tail_y(behind: F64) -> F64 {
  share = behind / tail_length
  at_rest = -40.0 * (1.0 - share) + 34.0 * (pi * share * share).sin()
  at_rest + hand.tail_pull * hand.longest_pull * share * share
}

fn on_tail(behind: Int) -> Text { "translate({-behind} {tail_y(F64(behind))})" }

view Tail(weight_at: Int) {
  live bones = List.filled_by(14, i => 90.0 + 40.0 * F64(i))
  live spine = "M0 -40 L{@bones.map(x => "{-x} {tail_y(x)}").join(" ")}"

  <g class.quivering={play.quiver.running and not play.is_looking}>
    <Grip part={:tail}>
      <path class="reach" d={@spine}/>
      <g class="tail-tip" transform={on_tail(560)}><Halo radius={90.0}/></g>
      <Dowel path={@spine}/>
      for i, behind in @bones key i {
        <Vertebra x={-behind} y={tail_y(behind)} height={1.25 - behind / tail_length}/>
      }
    </Grip>
    <g class="bead" transform={on_tail(weight_at)}>
      <Grip part={:knob(:tail_weight)}><Halo radius={56.0}/><circle r="23"/></Grip>
    </g>
    if play.target_of(:tail_weight) is some(target) {
      <circle class="target" transform={on_tail(target)} r="26"/>
    }
  </g>
}

view Vertebra(x: F64, y: F64, height: F64, turn: F64 = 0.0) {
  <path
    transform="translate({x} {y}) rotate({turn}) scale(1 {height})"
    d="M-16 -14 L-9 -17 L-19 -46 Q-11 -54 -3 -47 L8 -17 L16 -14 Q12 0 16 14 L6 17 L-10 42 Q-17 44 -18 37 L-9 17 L-16 14 Q-12 0 -16 -14 Z"
  />
}

// A thin bone, made of a pale stroke over a darker and wider one.
view Dowel(path: Str) {
  <path class="dowel-edge" d={path}/>
  <path class="dowel" d={path}/>
}

view Chest() {
  <g class="far-side"><Dowel path="M228 -10 L262 26 L300 10 l22 -8 m-22 8 l20 14"/></g>
  <Dowel path="M0 -40 Q110 -70 190 -62 Q250 -70 268 -160"/>
  <Dowel path="M98 -54 q-22 62 0 116 M134 -58 q-24 80 6 146 M170 -60 q-22 76 8 134 M204 -62 q-16 56 8 100"/>
  for (x, y, turn) in [
    (98, -58, -8), (134, -62, -3), (170, -63, 0), (207, -68, -20), (238, -91, -50),
    (257, -124, -68),
  ]
      key x {
    <Vertebra x={F64(x)} y={F64(y)} height={0.9} turn={F64(turn)}/>
  }
  <Dowel path="M218 4 L244 52 L286 46 l24 -2 m-24 2 l17 19"/>
  <circle class="peg" cx="218" cy="4" r="8"/>
}

view Pelvis() {
  <path d="M10 0 L52 96 L78 104 Q50 126 18 112 L28 98 L-14 20 L-74 84 Q-88 84 -84 70 L-36 0 Z"/>
  <path d="M-84 -44 Q-70 -88 0 -90 Q66 -92 80 -54 Q82 -24 50 -14 Q36 26 0 26 Q-36 26 -46 -16 Q-80 -20 -84 -44 Z"/>
  <path class="grain" d="M-62 -50 Q0 -80 60 -58 M-48 -36 Q0 -58 52 -40"/>
}

const skull_outline = "M252 -175 C250 -215 275 -243 306 -246 C320 -264 352 -262 364 -240"
  + " C400 -232 455 -224 484 -202 C502 -186 502 -152 492 -136 C450 -128 400 -130 350 -136"
  + " C325 -128 300 -118 272 -124 C256 -136 252 -155 252 -175 Z"

const skull_openings = "M370 -208 C392 -208 420 -198 426 -180 C406 -166 382 -164 364 -168"
  + " C372 -180 374 -194 370 -208 Z M454 -196 q22 0 24 18 q-22 4 -24 -18 Z"
  + " M282 -204 q16 24 12 56 q-24 2 -23 -26 q0 -20 11 -30 Z"

view Skull(gape: F64, is_dazed: Bool) {
  <g transform="translate(280 -128) rotate({gape})">
    <path class="teeth" d="M92 8 {"l9 -20 l10 20 ".repeat(5)}Z"/>
    <path d="M-12 -6 C20 -14 50 2 80 6 H190 C204 10 202 32 186 36 C130 42 70 52 30 48 C0 42 -18 20 -12 -6 Z"/>
    <path class="grain" d="M26 30 Q90 30 176 21"/>
  </g>
  <path class="teeth" d="M360 -138 {"l8 32 l13 -32 ".repeat(6)}Z"/>
  <path fill-rule="evenodd" d="{skull_outline} {skull_openings}"/>
  <path class="grain" d="M316 -152 Q400 -146 482 -154 M378 -224 Q420 -218 446 -208"/>
  <circle class="peg" cx="282" cy="-128" r="7"/>
  if is_dazed {
    <path class="dazed" d="M315 -222 l30 30 m0 -30 l-30 30"/>
  } else {
    <circle class="eye" cx="330" cy="-207" r="22"/>
    <circle class="glint" cx="338" cy="-214" r="7"/>
  }
}
