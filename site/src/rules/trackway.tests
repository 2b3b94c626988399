import ./helpers { trackway_of }

test "a print knows its number, its foot and its stride" {
  expect trackway_of([250, 300]).prints == [
    Print { number: 1, leg: :right, at: 250, stride: 250 },
    Print { number: 2, leg: :left, at: 550, stride: 300 },
  ]
}

test "a stretch of the ramp has the prints at both of its ends" {
  trackway = trackway_of([100, 100, 100, 100, 100])
  expect trackway.between(200, 400).map(print => print.number) == [2, 3, 4]
  expect trackway.between(501, 900).is_empty()
  expect latest(trackway.prints, 2).map(print => print.number) == [4, 5]
  expect latest(trackway.prints, 9).size == 5
}

test "smooth clay has no prints, and nor has a stretch that ends before it begins" {
  expect trackway_of([]).between(-100, 100).is_empty()
  expect trackway_of([100, 100, 100]).between(300, 100).is_empty()
}
