import ./plan

test "the newest changeovers are kept, apart from those that had no beats" {
  blank = Journal {
    plan: plan.Plan { outgoing: "A", incoming: "B", stations: [] },
    pacing: journal.Pacing { gap: 1, beat_seconds: 60 },
  }

  var book = Logbook {}
  for count in 1..=33 {
    book.start(
      Journal { ..blank, entries: if count < 33 { [:beat] } else { [] } },
      2,
      Moment.epoch(),
    )
    book.close()
  }

  expect book.closed.map(record => record.number) == List.filled_by(10, at => 32 - at)
}
