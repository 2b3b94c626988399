// The story of a walk, told as the name that its gait had at each print.
import ./gait { Gait, looks_scrambled }
import ./session { Session }

const longest_tumble = 12

// A scramble before a tumble isn't a Gait, since it can only be told afterward, and is never cast.
pub type Name = gait(Gait) | before_tumble

// The gait whose color goes with this name.
pub fn Name.tone(self) -> Gait {
  if self is :gait(gait) { gait } else { :scramble }
}

// Neighboring prints with one name, from the number of the first to that of the last.
pub data Stretch { key first: Int, last: Int, name: Name }

// The toy fell after scrambled strides, and this print is one of its last twelve, from which on it
// was only finding its feet or scrambling.
spec fn is_before_tumble(session: Session, number: Int) -> Bool {
  session.walk.ending is some(:fell(_))
    and looks_scrambled(session.walk.trackway.prints)
    and session.walk.print_count() - number < 12
    and every later in number..=session.walk.print_count() {
      session.gait_at(later) is :settling | :scramble
    }
}

// How many of the closing prints are the scramble before a tumble.
fn tumble_length(session: Session) -> Size {
  claim every number in 1..=session.walk.print_count() {
    (session.walk.print_count() - number < result) == is_before_tumble(session, number)
  }

  if session.walk.fall() is none or not looks_scrambled(session.walk.trackway.prints) { return 0 }
  count = session.walk.print_count()
  var length = 0
  while length < min(longest_tumble, count) {
    if session.gait_at(count - length) is not :settling | :scramble { break }
    length += 1
  }

  length
}

pub fn name_at(session: Session, number: Int) -> Name {
  require 1 <= number <= session.walk.print_count()
  claim (result == :before_tumble) == is_before_tumble(session, number)
  claim result == :before_tumble or result == :gait(session.gait_at(number))

  // No print is called repeating unless the strides up to it repeat, and the tumble hides no gait.
  claim result.tone().fits(session.walk.trackway.prints[..number])

  // The count is tested first, so that a long walk's strides aren't read again for every print.
  later = session.walk.print_count() - number
  if later < longest_tumble and later < tumble_length(session) { return :before_tumble }
  :gait(session.gait_at(number))
}

pub fn stretches(session: Session) -> List<Stretch> {
  // They cover the whole walk in order, each print has its own name, and neighbors differ.
  claim (result.first()?.first else 1) == 1
    and (result.last()?.last else 0) == session.walk.print_count()
  claim every i in 1..result.size {
    result[i].first == result[i - 1].last + 1 and result[i].name != result[i - 1].name
  }

  claim every stretch in result {
    1 <= stretch.first <= stretch.last <= session.walk.print_count()
      and every number in stretch.first..=stretch.last { name_at(session, number) == stretch.name }
  }

  var all = List<Stretch>()
  for number in 1..=session.walk.print_count() {
    name = name_at(session, number)
    if all.last()?.name == name {
      all[all.size - 1].last = number
    } else {
      all.push(Stretch { first: number, last: number, name })
    }
  }

  all
}
