import ../rules/helpers { play_until_it_stalls }

// No page test can aim the flicks for a stall, so this reads the caption's words directly.
test "a stalled toy's caption says that it stalled" {
  session = play_until_it_stalls()
  reading = session.walk.reading()
  expect title(session, reading) == "Stalled!"
  expect detail(session, reading) == "After 0 steps, it came to a dead stop."
}
