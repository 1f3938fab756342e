import ./helpers { minute_beats }
import ./logbook { Logbook }

// A, B and C have the ids 1 to 3, so the next model to be added has 4.
fn three_models() -> Setups {
  var line = Setups("A", "B")
  _ = line.add_model("C")
  line
}

fn start_a_to_b() -> Record {
  var book = Logbook {}
  book.start(three_models(), minute_beats(1), none, Moment.epoch())
  book.open else panic("it didn't start")
}

// Removes B, and gives its name to the model that has this id, or else to a new one.
fn with_name_taken_by(id: Int?) -> Setups {
  var line = three_models()
  line.choose_incoming(3)
  line.remove_model(2)
  if id is some(taker) { line.rename_model(taker, "B") } else { _ = line.add_model("B") }
  line
}

// Returns the id that each way finds for B, in the order loose, distinct and strict.
fn found_for_b(record: Record, line: Setups) -> List<Int?> {
  noted = NotedModels(record)
  [noted.loose_incoming(line)?.id, noted.distinct_pair(line).1?.id, noted.strict_pair(line).1?.id]
}

test "every way follows a renamed model, even if another has taken its name" {
  var line = three_models()
  line.rename_model(2, "B 2027")
  line.rename_model(each(1, 3), "B")
  expect found_for_b(start_a_to_b(), line) == [2, 2, 2]
}

test "the ways differ in which model may stand in for a removed one" {
  expect found_for_b(start_a_to_b(), with_name_taken_by(none)) == [4, 4, 4]
  expect found_for_b(start_a_to_b(), with_name_taken_by(3)) == [3, 3, none]
  expect found_for_b(start_a_to_b(), with_name_taken_by(1)) == [1, none, none]
}

test "an early record can't tell a third model that was renamed from one that was added" {
  early = Record { ..start_a_to_b(), next_id: 0 }
  expect found_for_b(early, with_name_taken_by(3)) == [3, 3, 3]
  expect found_for_b(early, with_name_taken_by(1)) == [1, none, none]
}
