// A chart of the strides that this skeleton settles into at every tilt. Its line forks where a
// waddle turns into a limp, and forks again for a jig.
import worker
import ./play
import ./rules/forecast { Outcome, best_slope, try_out }
import ./rules/gait { Gait }
import ./rules/setup { Knob, Setup }
import ./words

const slopes_a_batch = 9
const floor_y = 132.0
const ceiling_y = 16.0

var outcomes: List<Outcome> = []
var is_stale = false

live skeleton = Setup { ..play.shown.wanted, slope: 0 }
live is_complete = @outcomes.size > Knob.slope.most and not @is_stale
live longest_stride = @outcomes.flat_map(outcome => outcome.strides).max() else 0
live top_stride = max(@longest_stride.ceil_div(50) * 50, 300)

// The trials take a second or two in all, so they wait for the sliders to rest, and run in a
// worker.
task survey {
  restart on @skeleton

  @is_stale = true
  await sleep(200ms)
  @outcomes = []
  @is_stale = false
  for first in 0..=Knob.slope.most by slopes_a_batch {
    count = min(slopes_a_batch, Knob.slope.most + 1 - first)
    setups = List.filled_by(count, i => Setup { ..@skeleton, slope: first + i })
    batch = await worker.run(() => setups.map(try_out))

    // If the browser won't start a worker, the page does the work itself.
    @outcomes.append(batch else setups.map(try_out))
  }
}

// The ends leave room for the slider's thumb, so that the chart lines up with the slider.
fn x_of(slope: Int) -> F64 { 8.0 + 3.55 * F64(slope) }

fn y_of(stride: Int) -> F64 {
  floor_y - (floor_y - ceiling_y) * F64(stride) / F64(@top_stride)
}

pub view TiltMap() {
  <svg
    class="tilt-map"
    class.stale={@is_stale}
    viewBox="0 0 300 142"
    role="img"
    aria-label="A chart of the strides that this skeleton settles into at each tilt"
  >
    for stride in [@top_stride, @top_stride / 2] {
      <path class="grid" d="M6 {y_of(stride)} H294"/>
      <text x="6" y={y_of(stride) - 4.0}>"{stride} mm"</text>
    }
    <path class="marker" d="M {x_of(play.shown.wanted.slope)} 0 V142"/>
    for outcome in @outcomes { <Column outcome={outcome}/> }
  </svg>
  <div class="shortcuts">
    for gait in [Gait.waddle, Gait.limp, Gait.jig, Gait.scramble] { <Shortcut gait={gait}/> }
  </div>
  <p class="note">
    if @is_complete and @longest_stride == 0 {
      "After a nudge, this skeleton doesn't last {forecast.trial_steps} steps at any tilt. "
      "Try higher weights, or rounder feet."
    } else {
      "This skeleton's strides at each tilt, {forecast.trial_steps} steps after a nudge. "
      "Where there are none, a nudged toy doesn't get that far."
    }
  </p>
}

view Column(outcome: Outcome) {
  gait = outcome.gait else return

  <g id="tilt-{outcome.slope}" data-gait={gait.name} transform="translate({x_of(outcome.slope)})">
    <rect x="-1.9" y={floor_y} width="3.8" height="8"/>
    for stride in outcome.strides { <circle cy={y_of(stride)} r="1.3"/> }
  </g>
}

view Shortcut(gait: Gait) {
  live slope = if @is_complete { best_slope(@outcomes, gait) } else { none }

  <button
    class="small"
    data-gait={gait.name}
    aria-label="Tilt for a {gait.name}"
    disabled={play.is_looking or @slope is none}
    on.click={if @slope is some(slope) { play.tilt_for(gait, slope) }}
  >
    {words.gait_name(gait)}
  </button>
}
