// The side view, which follows the dinosaur down its ramp. A unit of the drawing is a millimeter.
import ../play
import ./backdrop { Backdrop }
import ./hand
import ./hints { Hints }
import ./ramp { Ramp }
import ./skeleton { Skeleton }
import ./verdict { Verdict }

const width = 2000.0
const height = 960.0

// The spot on the ramp that's under the hip stays here.
const center_x = 1300.0
const center_y = 765.0

pub view Stage() {
  live walker = play.shown.walk.toy.walker
  live travel = @walker.hip().x * 1000.0

  // A finger scrolls the page unless a part is held. That can't be left to each part, since
  // `touch-action` does nothing inside an SVG, and a near miss takes hold without touching it.
  <div
    class="stage"
    id="stage"
    on.touchmove={if hand.held_part is not none { event.prevent_default() }}
  >
    <Verdict/>
    <svg
      viewBox="0 0 {width} {height}"
      preserveAspectRatio="xMaxYMid slice"
      role="img"
      aria-label="A wooden dinosaur skeleton on a ramp of clay"
      on.pointermove={hand.drag(event, height / event.height)}
      on.pointerup={hand.let_go(event)}
      on.pointercancel={hand.cancel()}
    >
      <Backdrop travel={@travel}/>
      <g
        id="tilt"
        transform="translate({center_x} {center_y}) rotate({@walker.setup.slope_degrees()})"
      >
        <Ramp travel={@travel}/>
        <Skeleton walker={@walker} has_fallen={play.shown.walk.fall() is not none}/>
        if not play.current.has_started { <Hints/> }
      </g>
    </svg>
  </div>
}
