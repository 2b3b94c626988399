// Dragging the parts of the toy on the stage.
import ../play
import ../rules/setup { Knob }
import ../rules/vector { Vector }

// The tail can be bent this far.
pub const longest_pull = 150.0

pub type Part = knob(Knob) | tail

// `from` is in the window's pixels, and `moved` is in the stage's millimeters.
data Hold { part: Part, pointer: Int, from: Vector, first_value: Int, moved: Vector = Vector {} }

var hold: Hold? = none

pub live held_part = @hold?.part

// How far the tail is bent, from -1 for all the way up to 1 for all the way down.
pub live tail_pull = if @hold is some(hold) and hold.part == :tail {
  (hold.moved.y / longest_pull).clamp(-1.0, 1.0)
} else {
  0.0
}

fn grab(part: Part, event: PointerEvent) {
  if play.is_looking { return }
  if event.button != 0 or (@hold is some(hold) and hold.pointer != event.id) { return }
  @hold = Hold {
    part,
    pointer: event.id,
    from: Vector { x: event.client_x, y: event.client_y },
    first_value: if part is :knob(knob) { play.current.wanted.get(knob) } else { 0 },
  }
}

pub fn drag(event: PointerEvent, millimeters_a_pixel: F64) {
  held = @hold else return
  if held.pointer != event.id { return }
  moved = (Vector { x: event.client_x, y: event.client_y } - held.from) * millimeters_a_pixel
  if held.part is :knob(knob) {
    play.turn(knob, held.first_value + increments(knob, moved).round().to_int_clamped(-999, 999))
  }

  @hold = Hold { ..held, moved }
}

fn increments(knob: Knob, moved: Vector) -> F64 {
  match knob {
    // The ramp's handle rises 2 mm for each tenth of a degree.
    :slope => -moved.y / 2.0
    :left_weight | :right_weight => moved.y
    :foot_curve => moved.x - moved.y
    :tail_weight => -moved.x
  }
}

// The tail springs back against the pull, and a mere tap flicks it lightly up.
pub fn let_go(event: PointerEvent) {
  if @hold?.pointer != event.id { return }
  if @held_part == :tail {
    strength = max(@tail_pull.abs() * play.hard_flick, play.light_flick)
    play.flick(if @tail_pull < -0.1 { -strength } else { strength })
  }

  @hold = none
}

pub fn cancel() { @hold = none }

// A button that's released in another window is never reported.
task cancel_on_blur {
  loop {
    await Window.wait_for(["blur"])
    cancel()
  }
}

// A second finger, or a key, can look back in the middle of a drag.
task cancel_on_looking {
  run while play.is_looking

  cancel()
}

// Something to take hold of. Its empty handler keeps the pointer's moves coming to the stage.
pub view Grip(part: Part, children: view()) {
  <g
    class="grip"
    class.disabled={play.is_looking}
    class.held={@held_part == part}
    on.pointerdown={grab(part, event)}
    on.pointermove={}
  >
    children()
  </g>
}

// The area round a part that can be pressed, which lights up under the pointer.
pub view Halo(radius: F64) {
  <circle class="halo" r={radius}/>
}
