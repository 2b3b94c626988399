// The controls for looking at an earlier print, and for going back to it.
import icons { Icon }
import ./play
import ./range_input { RangeInput }
import ./strip { Strip }
import ./words

pub fn go_back() {
  play.go_back()

  // The button is about to be disabled, which would lose the focus.
  Window.focus("look-back")
}

pub view LookBack() {
  live now = play.print_count + 1
  live place = play.looking_at else @now

  <div class="look-back">
    <Strip/>
    <label class="note" for="look-back">"Look back"</label>
    <RangeInput
      class="place"
      id="look-back"
      min="1"
      max={@now}
      position={@place}
      aria-valuetext={
        if play.is_looking { words.print_of(@place, play.print_count) } else { "Now" }
      }
      disabled={play.print_count == 0}
      on.slide={play.look_at(value)}
    />
    <span class="note" aria-hidden="true">"Now"</span>
    <button
      class="small"
      class.primary={play.is_looking}
      disabled={not play.is_looking}
      on.click={go_back()}
    >
      <Icon name={icons.rotate_ccw}/>
      "Go back to here"
    </button>
  </div>
}
