// The rule that the dinosaur gains energy only from the slope or a hand. The equations propose each
// move, and a Toy takes it only if the slope has paid for it.
import ./walker { Walker }

// Rounding can leave a move a few microjoules too rich, so these shares of its speed are tried.
const brakes = [1.0, 0.99999, 0.9999, 0.999, 0.99, 0.9, 0.5, 0.0]

// A walker and the account of its energy, in microjoules.
pub type Toy {
  pub readonly walker: Walker,
  pub readonly from_hand: Int,
  pub readonly from_slope: Int = 0,
  pub readonly lost: Int = 0,
}
  claim @walker.energy().held == @from_hand + @from_slope - @lost
  claim @lost >= 0

// A hand stands the toy on the ramp, so all that it has at first is from that hand.
pub fn Toy.new(walker: Walker) -> Toy {
  claim identical(result.walker, walker)
  claim result.from_slope == 0 and result.lost == 0

  Toy { walker, from_hand: walker.energy().held }
}

// Makes a move with no hand on the toy. If the move can't be paid for at any speed, the toy stays
// put and this returns false.
pub fn Toy.coast(edit self, proposed: Walker) -> ignorable Bool {
  claim @walker.energy().held <= old @walker.energy().held + slope_work(old @walker, @walker)
  claim @from_slope == old @from_slope + slope_work(old @walker, @walker)
  claim @from_hand == old @from_hand and @lost >= old @lost
  claim if result { @walker.stands_like(proposed) } else { identical(self, old self) }

  // A move that's paid for is made in full, and one that would be at a standstill isn't refused.
  claim if is_paid_for(old @walker, proposed) { result and identical(@walker, proposed) }
  claim if is_paid_for(old @walker, proposed.slowed(0.0)) { result }

  had = @walker.energy()
  for share in brakes {
    moved = proposed.slowed(share)
    has = moved.energy()
    earned = has.descent - had.descent
    spare = had.held + earned - has.held
    if spare >= 0 {
      @walker = moved
      @from_slope += earned
      @lost += spare
      return true
    }
  }

  false
}

// Makes a move by hand. The hand gives whatever energy that takes, and soaks up any that's left.
pub fn Toy.handle(edit self, moved: Walker) {
  spec gain = moved.energy().held - old @walker.energy().held
  claim identical(@walker, moved)
  claim @from_hand == old @from_hand + max(gain, 0) and @from_slope == old @from_slope

  work = moved.energy().held - @walker.energy().held
  @walker = moved
  if work > 0 { @from_hand += work } else { @lost -= work }
}

pub spec fn slope_work(from: Walker, to: Walker) -> Int {
  to.energy().descent - from.energy().descent
}

// What a hand has to give, to turn one walker into the other.
pub spec fn hand_work(from: Walker, to: Walker) -> Int {
  max(to.energy().held - from.energy().held, 0)
}

pub spec fn is_paid_for(from: Walker, to: Walker) -> Bool {
  to.energy().held <= from.energy().held + slope_work(from, to)
}
