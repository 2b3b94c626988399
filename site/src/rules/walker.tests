fn posed(stance: F64, swing: F64, rates: Pair = Pair {}) -> Walker {
  Walker { setup: Setup {}, foot: 1000, motion: Motion { angles: Pair { stance, swing }, rates } }
}

test "the leading foot lands as it reaches the clay, and the hip carries on smoothly" {
  falling = posed(0.2999, -0.3, rates: Pair { stance: 2.0 })
  landed = falling.next()

  // Each sole rolls 100 × 0.3 mm, and each shank reaches 300 × sin 0.3 mm.
  expect (landed.stance, landed.foot) == (:right, 1000 + 237)
  expect 0.0 < landed.hip().x - falling.hip().x < 0.007
  expect landed.next().foot == landed.foot
}

test "a foot doesn't land while it's in the air, or as it passes the other" {
  expect posed(0.2, -0.3, rates: Pair { stance: 2.0 }).next().stance == :left
  expect posed(-0.001, 0.0, rates: Pair { stance: 2.0 }).next().stance == :left
  expect posed(0.1, -0.099, rates: Pair { stance: 1.0, swing: -3.0 }).next().stance == :left
}

test "it has fallen once its chin or its tail is in the clay" {
  expect posed(0.5, -0.5).fall() is none
  expect posed(0.8, 0.2).fall() is none
  expect posed(1.0, 0.4).fall() == :on_nose
  expect posed(-0.8, -0.4).fall() == :on_tail
}
