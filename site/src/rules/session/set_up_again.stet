// How "Set up again" opens the walk that a cast was taken from.
part of session

// A cast that's set up again may open as late as this print.
const latest_opening = 20

// The walk that lays a cast's strides again, opened at a print where the caption names its waddle,
// limp or jig. The name still has to be read from the prints, so if none has it, the walk opens on
// fresh clay.
pub fn Session.set_up_again(cast: Cast) -> Session {
  spec fresh = Session.at_start_of(cast)
  spec prints = result.walk.trackway.prints
  claim result.is_walking() and prints.size <= 20
  claim result.wanted == cast.setup and result.walk.setup() == cast.setup

  // It opens under way just when one of its first twenty prints has the name, and then it has it.
  spec ahead = fresh.rehearsed()
  spec can_name = cast.start is not none
    and cast.gait is :waddle | :limp | :jig
    and any i in 0..ahead.walk.print_count() { ahead.walks_on_as(cast.gait, i) }
  claim if can_name {
    read_gait(prints, result.walk.touched_at).gait == cast.gait
      and identical(result, ahead.as_at(prints.size))
  } else {
    identical(result, fresh)
  }

  // The cabinet's word is never taken for the strides, and skipping ahead is no touch of the hand.
  claim prints.is_empty() or cast.gait.fits(prints)
  claim result.walk.toy.from_hand == fresh.walk.toy.from_hand
  claim result.walk.touched_at == 0 and result.walk.touched_steps.is_empty()

  start = Session.at_start_of(cast)
  if cast.start is none or cast.gait is not :waddle | :limp | :jig { return start }
  rehearsal = start.rehearsed()
  number = rehearsal.opening_for(cast.gait) else return start
  rehearsal.as_at(number)
}

// That walk before its first step, with the toy just set off over fresh clay.
pub fn Session.at_start_of(cast: Cast) -> Session {
  claim result.is_walking() and result.walk.is_fresh()
  claim result.wanted == cast.setup and result.walk.setup() == cast.setup
  claim if cast.start is some(start) {
    identical(result.walk.toy.walker, Walker {
      setup: cast.setup,
      motion: start.motion,
      head_start: start.at,
    })
  }

  start = cast.start else return Session.nudged(cast.setup)
  walk = Walk(cast.setup, start.motion, head_start: start.at)
  Session { wanted: cast.setup, walk, has_started: true }
}

// A copy that has been walked in private to its twentieth print, if it gets that far.
fn Session.rehearsed(self) -> Session {
  proved require @walk.print_count() == 0
    and @walk.touched_steps.is_empty()
    and @walk.setup() == @wanted
  claim result.walk.print_count() <= 20 and result.is_left_alone_since(self)
  claim result.walk.print_count() == 20
    or not result.is_walking()
    or result.ticks - @ticks == 200 * 120

  var ahead = copy self

  // A saved start could teeter for ever, so the ticks are counted too.
  for ticks in 0..latest_opening * most_ticks_a_step {
    invariant ahead.walk.print_count() <= 20 and ahead.ticks == @ticks + ticks
    invariant ahead.is_left_alone_since(self)

    if not ahead.is_walking() or ahead.walk.print_count() >= latest_opening { break }
    ahead.tick()
  }

  ahead
}

// Now and at every landing, the knobs are where they began, and the hand has done nothing more.
spec fn Session.is_left_alone_since(self, start: Session) -> Bool {
  @wanted == start.wanted
    and @walk.setup() == start.wanted
    and @walk.toy.from_hand == start.walk.toy.from_hand
    and @walk.touched_at == 0
    and @walk.touched_steps.is_empty()
    and (every kept in @knobs_and_gaits { kept.wanted == start.wanted })
    and every landed in @walk.landings {
      landed.touched_at == 0 and landed.toy.from_hand == start.walk.toy.from_hand
    }
}

// Whether the caption gave this name at a landing, which it doesn't if the toy fell there.
fn Session.walks_on_as(self, gait: Gait, index: Size) -> Bool {
  @knobs_and_gaits[index].gait == gait and @walk.landings[index].ending is none
}

// The print that begins the last stretch with this name. A jig of eight steps can pass for one of
// four for a while, so opening at an earlier stretch could bring the wait back.
fn Session.opening_for(self, gait: Gait) -> Int? {
  claim if result is some(number) {
    1 <= number <= @walk.print_count() and @walks_on_as(gait, number - 1)
  } else {
    every i in 0..@walk.print_count() { not @walks_on_as(gait, i) }
  }

  var opening: Int? = none
  for i in 0..@walk.print_count() {
    is_new = i == 0 or not @walks_on_as(gait, i - 1)
    if is_new and @walks_on_as(gait, i) { opening = i + 1 }
  }

  opening
}
