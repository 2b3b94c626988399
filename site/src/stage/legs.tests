import ../rules/helpers { Player, play_at_random }

fn expect_the_drawn_foot_to_stay_out(player: Player, seed: u64) {
  for tick in play_at_random(player, seed) {
    walker = tick.after
    angles = walker.motion.angles
    shank = 400.0 - F64(walker.setup.foot_curve)
    tucked = shank - tuck(walker, walker.stance.other())
    expect tucked * angles.swing.cos() <= shank * angles.stance.cos() + 0.01
    expect tuck(walker, walker.stance) == 0.0
  }
}

test "the knee bends enough to keep the free foot out of the clay" (player: Player, seed: u64) {
  expect_the_drawn_foot_to_stay_out(player, seed)
}

test "it does so even in the deepest nosedive that's been found" {
  expect_the_drawn_foot_to_stay_out(:pest, 41999)
}
