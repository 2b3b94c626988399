// The toy that's on the page, and the clock that drives it.
import ./rules/session { Session }
import ./rules/setup { Setup }

pub var current = Session(Setup {})

pub fn nudge() { @current = Session.nudged(@current.wanted) }

task keep_time {
  run while @current.is_walking()

  var last_frame = await Window.next_frame()
  loop {
    now = await Window.next_frame()

    // A hidden tab gets no frames, so a long gap counts as a short one.
    @current.pass(min(now - last_frame, 250.0) / 1000.0)
    last_frame = now
  }
}
