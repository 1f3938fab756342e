test "the newest changeovers are kept, apart from those that had no beats" {
  var book = Logbook {}
  for count in 1..=33 {
    book.start(Setups("A", "B"), Pacing { gap: 1, beat_seconds: 60 }, none, Moment.epoch())
    if count < 33 { book.record(:beat) }
    book.close(Setups("A", "B"))
  }

  expect book.closed.map(record => record.number) == List.filled_by(10, at => 32 - at)
}
