// The buttons under the stage, and the keys that do the same.
import icons { Icon }
import widgets/shortcuts { Command }
import ./clatter
import ./play { Pace }

type Button = nudge | flick(impulse: F64) | pause

const commands: List<Command<Button>> = [
  Command { id: :nudge, label: "Nudge", keys: "n" },
  Command { id: :flick(play.light_flick), label: "Flick the tail", keys: "f" },
  Command { id: :flick(play.hard_flick), label: "Flick it hard", keys: "shift+f" },
  Command { id: :flick(-play.light_flick), label: "Flick it down", keys: "d" },
  Command { id: :flick(-play.hard_flick), label: "Flick it down hard", keys: "shift+d" },
  Command { id: :pause, label: "Pause", keys: "p" },
]

var listener = shortcuts.Listener()

pub fn hear_key(event: KeyEvent) {
  if event.repeat { return }
  button = @listener.press(event, commands) else return
  match button {
    :nudge => play.nudge()
    :flick(impulse) => play.flick(impulse)
    :pause => play.toggle_pause()
  }
}

pub view Toolbar() {
  live is_walking = play.current.is_walking()

  <div class="row toolbar">
    <button class.primary={not @is_walking} aria-keyshortcuts="N" on.click={play.nudge()}>
      <Icon name={icons.pointer}/>
      if play.current.has_started { "Nudge from the top" } else { "Nudge" }
      <kbd aria-hidden="true">"N"</kbd>
    </button>
    <button
      disabled={play.is_looking or play.current.walk.ending is not none}
      aria-keyshortcuts="F"
      on.click={play.flick(play.light_flick)}
    >
      <Icon name={icons.zap}/>
      "Flick the tail"
      <kbd aria-hidden="true">"F"</kbd>
    </button>
    <button disabled={not @is_walking} aria-keyshortcuts="P" on.click={play.toggle_pause()}>
      <Icon name={if play.is_paused { icons.play } else { icons.pause }}/>
      if play.is_paused { "Resume" } else { "Pause" }
      <kbd aria-hidden="true">"P"</kbd>
    </button>
    <p class="note keys"><kbd>"D"</kbd> " flicks down, " <kbd>"Shift"</kbd> " harder"</p>
    <button
      class="icon end"
      aria-label="Sound"
      aria-pressed={clatter.is_on}
      on.click={clatter.toggle()}
    >
      <Icon name={if clatter.is_on { icons.volume_2 } else { icons.volume_x }}/>
    </button>
    <div class="segmented" role="group" aria-label="Speed">
      for pace in Pace.all {
        <button aria-pressed={play.pace == pace} on.click={play.set_pace(pace)}>
          {pace.label}
        </button>
      }
    </div>
  </div>
}
