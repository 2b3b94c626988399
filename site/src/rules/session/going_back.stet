// Taking a session back to an earlier print, and the proof that nothing later shows through.
part of session

// The session as it was just after this print.
pub fn Session.as_at(self, number: Int) -> Session {
  require 1 <= number <= @walk.print_count()
  claim result.walk.trackway.prints == @walk.trackway.prints[..number]
  claim identical(result.walk.toy, @walk.landings[number - 1].toy)
  claim read_gait(result.walk.trackway.prints, result.walk.touched_at).gait == @gait_at(number)

  KnobsAndGait { wanted, ticks, .. } = @knobs_and_gaits[number - 1]
  Session {
    wanted,
    walk: @walk.as_at(number),
    has_started: true,
    knobs_and_gaits: @knobs_and_gaits[..number].list(),
    ticks,
  }
}

// Nothing that's recorded up to the earlier session's last print has changed.
pub spec fn Session.continues(self, earlier: Session) -> Bool {
  @walk.continues(earlier.walk)
    and every i, kept in earlier.knobs_and_gaits { @knobs_and_gaits[i] == kept }
}

// Whatever has been done since a landing is forgotten by going back to it.
pub proof fn the_past_is_fixed(later: Session, earlier: Session, number: Int) {
  require later.continues(earlier) and 1 <= number <= earlier.walk.print_count()
  claim identical(later.as_at(number), earlier.as_at(number))
}

// So is having gone back before.
pub proof fn going_back_twice(session: Session, first: Int, second: Int) {
  require 1 <= second <= first <= session.walk.print_count()
  claim identical(session.as_at(first).as_at(second), session.as_at(second))

  prove every number in 1..=first {
    session.as_at(first).walk.touched_steps.filter(step => step <= number)
      == session.walk.touched_steps.filter(step => step <= number)
  } by {
    filters_nest(session.walk.touched_steps, first, number)
  }

  the_past_is_fixed(session, session.as_at(first), second)
}

proof fn filters_nest(steps: [Int], first: Int, second: Int) {
  require second <= first
  claim steps.filter(step => step <= first).filter(step => step <= second)
    == steps.filter(step => step <= second)

  if steps.size > 0 { filters_nest(steps[..steps.size - 1], first, second) }
}
