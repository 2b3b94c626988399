// The toy that's on the page, and the clock that drives it.
import widgets/toasts
import ./collection
import ./rules/cast { Cast, casts_after }
import ./rules/gait { Gait }
import ./rules/session { Session }
import ./rules/setup { Knob, Setup, Slope }

// A steady walker can usually recover from the light impulse. The hard one is a full pull's.
pub const light_flick = 0.01
pub const hard_flick = 0.035

pub table Pace | label: Str | rate: F64 {
  slow         | "Slow"     | 0.25
  normal       | "Normal"   | 1.0
  fast         | "Fast"     | 3.0
}

pub var current = first_session()
pub var pace = Pace.normal
pub var is_paused = false

// The number of the print that's being looked at. It's none for "Now".
pub var looking_at: Int? = none

pub live is_looking = @looking_at is not none

// What the stage, the sliders and the figures show.
pub live shown = if @looking_at is some(number) { @current.as_at(number) } else { @current }

pub live print_count = @current.walk.print_count()
pub live reading = @current.walk.reading()

// The clock never runs behind a print that's being looked at.
tested claim if @is_looking { @is_paused == @current.is_walking() }

fn first_session() -> Session { Session(Setup {}) }

pub fn nudge() { begin_walk(Session.nudged(@current.wanted)) }

pub fn set_up_again(cast: Cast) {
  begin_walk(Session.set_up_again(cast))

  // The walk may open under way, with prints that the clock never laid.
  collect_casts_after(0)
}

fn begin_walk(take session: Session) {
  proved require session.is_walking()
  claim @current.is_walking() and not @is_paused and @looking_at is none and @pace == old @pace

  @current = session
  note_new_walk()
}

fn note_new_walk() {
  @looking_at = none
  @is_paused = false
}

// Hands the cabinet the casts that were due at the prints after the first `seen`.
fn collect_casts_after(seen: Size) { collection.collect(casts_after(@current.walk, seen)) }

// The place after the last print is "Now".
pub fn look_at(place: Int) {
  claim identical(@current, old @current)
  claim if @looking_at is not none { @is_paused == @current.is_walking() }

  if place > @print_count {
    @looking_at = none
    return
  }

  @looking_at = place
  pause_if_walking()
}

// Makes the print that's being looked at the present.
pub fn go_back() {
  claim if old @looking_at is some(number) {
    identical(@current, (old @current).as_at(number)) and @is_paused == @current.is_walking()
  }

  claim old @looking_at is not none or identical(@current, old @current)
  claim @looking_at is none and @pace == old @pace

  number = @looking_at else return
  @current = @current.as_at(number)
  @looking_at = none
  pause_if_walking()
}

// A toy whose walk has ended has nothing to resume, so it never counts as paused. Its button would
// say "Resume" otherwise.
fn pause_if_walking() { @is_paused = @current.is_walking() }

// Flicking a toy that hasn't set off yet is one more way to nudge it.
pub fn flick(impulse: F64) {
  claim if old @current.walk.print_count() > 0 { nudge never called }
  claim set_up_again never called and tilt_for never called and go_back never called
  claim if old @looking_at is not none {
    identical(@current, old @current) and @is_paused == old @is_paused
  }

  if @is_looking { return }
  if @current.has_started { @current.flick(impulse) } else { nudge() }
  @is_paused = false
  quiver()
}

// The tail quivers for as long as this runs.
pub action quiver() {
  skip if running

  await sleep(450ms)
}

// Where a knob has been put, if the toy hasn't caught up with it yet.
pub fn target_of(knob: Knob) -> Int? {
  wanted = @shown.wanted.get(knob)
  if wanted == @shown.walk.setup().get(knob) { none } else { wanted }
}

pub fn turn(knob: Knob, value: Int) {
  claim @current.walk.trackway == old @current.walk.trackway
  claim if @looking_at is none {
    @current.wanted.get(knob) == value.clamp(knob.least, knob.most)
  } else {
    identical(@current, old @current)
  }

  if not @is_looking { @current.turn(knob, value) }
}

pub fn tilt_for(gait: Gait, slope: Slope) {
  claim old @looking_at is none or identical(@current, old @current)

  if @is_looking { return }
  has_restarted = @current.tilt_for(gait, slope)
  if has_restarted {
    note_new_walk()
    toasts.show("It wouldn't have got there from this walk, so it starts again from the top.")
  }
}

pub fn reset_knobs() {
  for knob in Knob.all { turn(knob, Setup {}.get(knob)) }
}

pub fn set_pace(chosen: Pace) { @pace = chosen }

pub fn toggle_pause() {
  if not @current.is_walking() { return }
  @is_paused = not @is_paused
  @looking_at = none
}

task keep_time {
  run while @current.is_walking() and not @is_paused

  var last_frame = await Window.next_frame()
  loop {
    now = await Window.next_frame()
    seen = @print_count

    // A hidden tab gets no frames, so a long gap counts as a short one.
    @current.pass(min(now - last_frame, 250.0) / 1000.0 * @pace.rate)
    collect_casts_after(seen)
    last_frame = now
  }
}
