// The trackway seen from above, which can be wound back to the first print.
import ./look_back { LookBack }
import ./play
import ./rhythm { Rhythm }
import ./stage/ramp { lane, print_outline }

// How much of the clay shows behind and ahead of the place that's being looked at, in millimeters.
const behind = 4300
const ahead = 700

// A shorter stride than this has no room for its number.
const label_width = 130

pub view TracksPanel() {
  live place = if play.is_looking {
    F64(play.shown.walk.trackway.length())
  } else {
    play.current.walk.toy.walker.hip().x * 1000.0
  }

  <section class="panel tracks">
    <header>
      <h2>"The trackway"</h2>
      <p class="note tally">
        "{play.print_count.with_noun("print", "prints")} over "
        "{(F64(play.current.walk.trackway.length()) / 1000.0).to_fixed(1)} m"
      </p>
    </header>
    <LookBack/>
    <Slab place={@place}/>
    <Rhythm last_shown={play.looking_at else play.print_count}/>
  </section>
}

view Slab(place: F64) {
  live near = place.to_int_clamped()
  live prints = play.current.walk.trackway.between(@near - behind - 100, @near + 2 * ahead).list()

  <div class="slab">
    <svg
      viewBox="{-behind} -170 {behind + ahead} 420"
      preserveAspectRatio="xMaxYMid slice"
      role="img"
      aria-label="The prints from above, with each stride in millimeters"
    >
      <g transform="translate({-place})">
        <path class="start-line" d="M0 -170 V250"/>
        for print in @prints {
          <g
            class="print {print.leg.name}"
            id="print-{print.number}"
            transform="translate({print.at})"
          >
            <g transform="translate(0 {3.0 * lane(print.leg)}) rotate({lane(print.leg) / 3.0}) scale(1.7)">
              <path class="lip" transform="translate(2 4)" d={print_outline}/>
              <path class="hollow" d={print_outline}/>
            </g>
            if print.stride >= label_width {
              <path class="measure" d="M{12 - print.stride} 226 H-12"/>
              <text x={-print.stride / 2} y="200">"{print.stride}"</text>
            }
          </g>
        }
        if play.shown.walk.crash_site() is some(site) { <Dent at={site * 1000.0}/> }
      </g>
    </svg>
    if not play.current.has_started { <p>"Fresh clay. Every footfall will stamp it."</p> }
  </div>
}

const splat = "M-110 -10 Q-70 -24 -84 -62 Q-44 -44 -24 -84 Q0 -48 44 -86 Q50 -44 112 -46"
  + " Q84 -10 134 16 Q80 26 84 72 Q40 48 10 92 Q-14 52 -66 74 Q-58 30 -110 -10 Z"

// The mark that a chin or a tail leaves.
view Dent(at: F64) {
  <g class="dent" transform="translate({at})">
    <path class="lip" transform="translate(4 9) scale(1.08)" d={splat}/>
    <path class="hollow" d={splat}/>
    <path class="crumbs" d="M150 -76h1M176 40h1M116 112h1M-132 84h1M60 -122h1"/>
  </g>
}
