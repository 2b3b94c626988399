// The caption in the stage's corner, which says what the dinosaur is doing.
import ../play
import ../rules/gait { Reading, shortest_full_stride }
import ../rules/session { Session }
import ../rules/story { name_at }
import ../rules/trackway { Print, latest }
import ../words

data Caption { title: Text, detail: Text, tone: Text }

fn title(session: Session, reading: Reading) -> Text {
  if not session.has_started { return "Give it a nudge" }
  match session.walk.ending {
    some(:fell(:on_nose)) => "Nosedive!"
    some(:fell(:on_tail)) => "Sat on its tail!"
    some(:stalled) => "Stalled!"
    none => words.gait_name(reading.gait)
  }
}

fn detail(session: Session, reading: Reading) -> Text {
  if not session.has_started { return "After that, it's all gravity." }
  steps = session.walk.print_count().with_noun("step", "steps")
  match session.walk.ending {
    some(:fell(:on_nose)) => "After {steps}, its free leg wasn't there to catch it."
    some(:fell(:on_tail)) => "After {steps}, it was too slow to get over its foot."
    some(:stalled) => "After {steps}, it came to a dead stop."
    none => gait_detail(session.walk.trackway.prints, reading)
  }
}

fn gait_detail(prints: [Print], reading: Reading) -> Text {
  strides = latest(prints, reading.period else 0).map(print => print.stride).sorted()
  match reading.gait {
    :settling => "Its strides aren't repeating yet."
    :shuffle => "Tiny steps, of less than {shortest_full_stride} mm."
    :waddle => "Steady steps of {strides[0]} mm."
    :limp => "A long step of {strides[1]} mm, then a short one of {strides[0]} mm."
    :jig => "A dance that repeats every {strides.size} steps."
    :scramble => "Uneven steps, which don't repeat."
  }
}

pub view Verdict() {
  live caption = if play.looking_at is some(number) {
    name = name_at(play.current, number)
    Caption {
      title: words.story_name(name),
      detail: "{words.print_of(number, play.print_count)}.",
      tone: name.tone().name,
    }
  } else {
    Caption {
      title: title(play.current, play.reading),
      detail: detail(play.current, play.reading),
      tone: if play.current.is_walking() { play.reading.gait.name } else { "none" },
    }
  }

  <div class="verdict" data-gait={@caption.tone}>
    <h2 aria-live="polite">{@caption.title}</h2>
    <p>{@caption.detail}</p>
  </div>
}
