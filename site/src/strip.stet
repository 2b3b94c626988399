// The whole walk in one line, with each print in the color of its name.
import widgets/list_keys
import ./play
import ./rules/story { Stretch, stretches }
import ./tip { Spot, Tip }
import ./words

live all = stretches(play.current)

// Each of these gets a notch.
live touched_steps = play.current.walk.touched_steps

fn label_of(stretch: Stretch) -> Text {
  (first, last) = (stretch.first.with_commas(), stretch.last.with_commas())
  prints = if first == last { "print {first}" } else { "prints {first} to {last}" }
  "{words.story_name(stretch.name)}, {prints}"
}

// A long walk can have scores of stretches, so Tab stops at one, and the arrows go to the others.
fn move_focus(event: KeyEvent, from: Size) {
  move = list_keys.move_for(event.key, :row) else return
  to = list_keys.item_after(move, from, @all.size, :stop, _ => true) else return
  event.prevent_default()
  Window.focus_match(".stretch", to)
}

pub view Strip() {
  live place = play.looking_at else play.print_count

  <div class="strip" role="toolbar" aria-label="The story of the walk">
    for i, stretch in @all {
      (spot, label) = (Spot.stretch(stretch.first), label_of(stretch))
      <button
        class="plain stretch"
        class.tumble={stretch.name == :before_tumble}
        data-gait={stretch.name.tone().name}
        aria-label={label}
        tabindex={if stretch.first <= @place <= stretch.last { 0 } else { -1 }}
        style.flex-grow={stretch.last - stretch.first + 1}
        on.click={play.look_at(stretch.first)}
        on.keydown={move_focus(event, i)}
        on.pointerenter={tip.point_at(spot, event)}
        on.pointerleave={tip.leave(spot)}
        on.focus={tip.focus(spot)}
        on.blur={tip.leave(spot)}
      ></button>
      if tip.labeled == spot { <Tip spot={spot} label={label}/> }
    }
    <div style.--prints={max(play.print_count, 1)}>
      for step in @touched_steps {
        (spot, label) = (Spot.notch(step), "Touched in step {step.with_commas()}")
        <span
          class="notch"
          role="img"
          aria-label={label}
          style.--print={step}
          on.pointerenter={tip.point_at(spot, event)}
          on.pointerleave={tip.leave(spot)}
        ></span>
        if tip.labeled == spot { <Tip spot={spot} label={label}/> }
      }
      if play.looking_at is some(number) { <span class="cursor" style.--print={number}></span> }
    </div>
  </div>
}
