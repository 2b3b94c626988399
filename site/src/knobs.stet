// The sliders for the ramp and the skeleton.
import ./play
import ./range_input { RangeInput }
import ./rules/setup { Knob, Setup }
import ./tilt_map { TiltMap }
import ./words

table label_of(knob: Knob) -> Str {
  :slope        => "Tilt"
  :left_weight  => "Left leg's weight"
  :right_weight => "Right leg's weight"
  :foot_curve   => "Curve of the feet"
  :tail_weight  => "Tail's bead"
}

fn describe(knob: Knob, value: Int) -> Text {
  match knob {
    :slope => words.degrees(value)
    :left_weight | :right_weight => "{value} mm down"
    :foot_curve => "{value} mm radius"
    :tail_weight => "{value} mm back"
  }
}

pub view RampPanel() {
  <section class="panel">
    <h2>"The ramp"</h2>
    <Slider knob={:slope}/>
    <TiltMap/>
  </section>
}

pub view SkeletonPanel() {
  <section class="panel">
    <header>
      <h2>"The skeleton"</h2>
      <button
        class="link"
        disabled={play.is_looking or play.current.wanted == Setup {}}
        on.click={play.reset_knobs()}
      >
        "Reset all"
      </button>
    </header>
    for knob in Knob.all {
      if knob != :slope { <Slider knob={knob}/> }
    }
  </section>
}

view Slider(knob: Knob) {
  live wanted = play.shown.wanted.get(knob)

  <div class="slider knob-{knob.name}">
    <label for="knob-{knob.name}">{label_of(knob)}</label>
    <span class="note number" aria-hidden="true">{describe(knob, @wanted)}</span>
    <RangeInput
      class="dowel"
      id="knob-{knob.name}"
      min={knob.least}
      max={knob.most}
      position={@wanted}
      aria-valuetext={describe(knob, @wanted)}
      disabled={play.is_looking}
      on.slide={play.turn(knob, value)}
    />
  </div>
}
