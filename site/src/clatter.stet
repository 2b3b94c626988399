// The sound of wood on clay. A shorter stride knocks at a higher pitch, so each gait has a tune.
import browser
import ./play

pub var is_on = false

// A browser allows sound only after a click or a key press, so this is made when it's turned on.
var audio: AudioContext? = none

live last_print = play.current.walk.trackway.prints.last()
live has_fallen = play.current.walk.fall() is not none

pub fn toggle() {
  @is_on = not @is_on
  if @audio is none and window.supports("AudioContext") { @audio = AudioContext() }
  knock(440.0)
}

task sound_footfalls {
  restart on @last_print

  // Going back also changes the last print, but that's no footfall, and leaves the toy paused.
  // A cast that opens under way does so just as a foot lands, so that one is heard.
  if play.is_paused { return }
  print = @last_print else return
  knock(min(440.0 * ((320.0 - F64(print.stride)) / 130.0).exp2(), 1400.0))
}

task sound_tumble {
  run while @has_fallen

  for i, pitch in [180.0, 620.0, 410.0, 760.0, 300.0, 520.0] { knock(pitch, delay: 0.055 * F64(i)) }
}

fn knock(pitch: F64, delay: F64 = 0.0) {
  if not @is_on { return }
  context = @audio else return
  start = context.current_time + delay

  // A wooden bar's first overtone is 2.76 times its note, and dies away sooner.
  for (multiple, loudness, seconds) in [(1.0, 0.28, 0.14), (2.76, 0.12, 0.05)] {
    tone = OscillatorNode(context, frequency: pitch * multiple)
    volume = GainNode(context)
    volume.gain.set_value_at_time(loudness, start)
    volume.gain.exponential_ramp_to_value_at_time(0.001, start + seconds)
    tone.connect(volume)
    volume.connect(context.destination)
    tone.start(start)
    tone.stop(start + seconds)
  }
}
