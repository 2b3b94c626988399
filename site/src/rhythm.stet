// A chart of the recent strides, which magnifies the differences that the clay shows at true scale.
import ./play
import ./rules/gait { strides_needed, tolerance }
import ./rules/trackway { Print, latest }

const most_strides = 40
const spacing = 23.5
const right_edge = 930.0
const top = 10.0
const bottom = 100.0

// The shortest and longest strides that the chart has room for.
data Scale { low: Int, high: Int }

// The range is never under 40 mm, so that a steady walk looks steady.
fn scale_for(prints: [Print]) -> Scale {
  strides = prints.map(print => print.stride)
  low = (strides.min() else 300) / 20 * 20
  Scale { low, high: max((strides.max() else 300).ceil_div(20) * 20, low + 40) }
}

fn Scale.y(self, stride: Int) -> F64 {
  bottom - (bottom - top) * F64(stride - @low) / F64(@high - @low)
}

fn x_of(strides_ago: Int) -> F64 { right_edge - spacing * F64(strides_ago) }

// `last_shown` is the number of the print at the right-hand end.
pub view Rhythm(last_shown: Int) {
  live prints = latest(play.current.walk.trackway.prints[..last_shown], most_strides).list()
  live scale = scale_for(@prints)
  live points = @prints.map(print => "{x_of(last_shown - print.number)},{@scale.y(print.stride)}")
  live is_live = not play.is_looking and play.current.is_walking()
  live evidence = if @is_live {
    play.reading.period.map(period => strides_needed(period))
  } else {
    none
  }

  <div class="chart">
    <svg
      class="rhythm"
      viewBox="0 0 1000 110"
      preserveAspectRatio="xMaxYMid slice"
      role="img"
      aria-label="A chart of the recent strides"
      data-gait={play.reading.gait.name}
    >
      for i, stride in [@scale.high, (@scale.low + @scale.high) / 2, @scale.low] key i {
        <path class="grid" d="M0 {@scale.y(stride)} H942"/>
        <text x="1000" y={@scale.y(stride) + 4.0}>"{stride} mm"</text>
      }
      <g class="strides" style.transform-origin="{right_edge}px 0">
        if @evidence is some(count) {
          <rect
            class="evidence"
            x={x_of(count) + spacing / 2.0}
            width={spacing * F64(count)}
            height="110"
            rx="6"
          />
        }
        <polyline points={@points.join(" ")}/>
        for print in @prints {
          <circle
            class={print.leg.name}
            id="stride-{print.number}"
            cx={x_of(last_shown - print.number)}
            cy={@scale.y(print.stride)}
            r="5"
          />
        }
      </g>
    </svg>
  </div>
  <p class="note key">
    <span class="left">"Left foot"</span>
    <span class="right">"Right foot"</span>
    if @evidence is some(count) {
      "The {count} shaded strides repeat to within {tolerance} mm."
    } else {
      "Each dot is a stride, from one print to the next."
    }
  </p>
}
