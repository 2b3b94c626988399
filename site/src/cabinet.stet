// The shelves that show the casts, one for each gait.
import ./collection { cast_of }
import ./play
import ./rules/cast { Cast }
import ./rules/gait { Gait }
import ./stage/ramp { print_outline }
import ./words

const shelves: List<(Gait, Text)> = [
  (:waddle, "Nudge it, and keep your hands off."),
  (:limp, "Slide one leg's weight well below the other's."),
  (:jig, "Take a limp, and steepen the ramp with care."),
  (:scramble, "Look just past a jig, and just short of a fall."),
  (:shuffle, "How little slope can it live on?"),
]

fn set_up_again(cast: Cast) {
  play.set_up_again(cast)
  Window.scroll_into_view("stage")
}

pub view Cabinet() {
  live found = shelves.count(((gait, _)) => cast_of(gait) is not none)

  <section class="panel cabinet">
    <header>
      <h2>"Your cabinet of casts"</h2>
      <p class="note">
        "{@found} of {shelves.size} found. Keep a gait going, hands off, to cast it."
      </p>
    </header>
    <ul>
      for (gait, hint) in shelves key gait { <Shelf gait={gait} hint={hint}/> }
    </ul>
  </section>
}

view Shelf(gait: Gait, hint: Str) {
  <li id="shelf-{gait.name}" data-gait={gait.name}>
    if cast_of(gait) is some(cast) {
      <Plaster cast={cast}/>
      <h3>{words.gait_name(gait)}</h3>
      <p class="note">"{stride_range(cast)} at {words.degrees(cast.setup.slope)}."</p>
      <button class="link" aria-label="Set up the {gait.name} again" on.click={set_up_again(cast)}>
        "Set up again"
      </button>
    } else {
      <div class="gap" role="img" aria-label="Not found yet">"?"</div>
      <h3>{words.gait_name(gait)}</h3>
      <p class="note">{hint}</p>
    }
  </li>
}

fn stride_range(cast: Cast) -> Text {
  (shortest, longest) = (cast.strides.min() else 0, cast.strides.max() else 0)
  if shortest == longest {
    "Strides of {longest} mm"
  } else {
    "Strides of {shortest} to {longest} mm"
  }
}

// The prints are spaced in proportion, and fill the cast however long the strides were.
fn print_x(cast: Cast, index: Size) -> F64 {
  900.0 * F64(cast.strides[..index + 1].sum()) / F64(cast.strides.sum())
}

// A line that's scored under the prints rises for a long stride, and dips for a short one.
fn score_y(cast: Cast, index: Size) -> F64 {
  mean = F64(cast.strides.sum()) / F64(cast.strides.size)
  300.0 - (1.7 * (F64(cast.strides[index]) - mean)).clamp(-70.0, 70.0)
}

view Plaster(cast: Cast) {
  live score = List.filled_by(cast.strides.size, i => "{print_x(cast, i)},{score_y(cast, i)}")

  <svg viewBox="0 0 1000 400" role="img" aria-label="A plaster cast of the prints">
    for i in 0..cast.strides.size {
      side = if i % 2 == 0 { -1 } else { 1 }
      <path
        transform="translate({print_x(cast, i)} {120 + 45 * side}) rotate({8 * side})"
        d={print_outline}
      />
    }
    <polyline points={@score.join(" ")}/>
  </svg>
}
