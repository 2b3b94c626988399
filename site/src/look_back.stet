// The controls for looking at an earlier print.
import ./play
import ./words

pub view LookBack() {
  live now = play.print_count + 1
  live place = play.looking_at else @now

  <div class="look-back">
    <label class="note" for="look-back">"Look back"</label>
    <input
      type="range"
      id="look-back"
      min="1"
      max={@now}
      value={@place}
      aria-valuetext={
        if play.is_looking { words.print_of(@place, play.print_count) } else { "Now" }
      }
      disabled={play.print_count == 0}
      on.input={play.look_at(value)}
    />
    <span class="note" aria-hidden="true">"Now"</span>
  </div>
}
