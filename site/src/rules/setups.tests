fn one_item(outgoing: Str, incoming: Str) -> Setups {
  var setups = Setups("A", "B")
  station = setups.add_station("Drum")
  setups.add_item(station, :setting, "Torque", 10, [
    (setups.outgoing, outgoing),
    (setups.incoming, incoming),
  ])
  setups
}

fn values(setups: Setups) -> List<Text> {
  setups.models().map(model => setups.stations[0].items[0].value(model))
}

expect name_from("  Drum ") == "Drum"
expect name_from(" \u{a0}") is none

test "values lose their stray spaces, and keep their case" {
  expect values(one_item(" 12  mA\u{a0}", "12\u{a0}MA")) == ["12 mA", "12 MA"]
  expect values(one_item("", "\u{feff}")) == ["", ""]
}

test "a new model starts as a copy of the outgoing one, and takes its values when it goes" {
  var setups = one_item("12", "14")
  third = setups.add_model("C")
  expect values(setups) == ["12", "14", "12"]
  setups.remove_model(third.id)
  expect setups.stations == one_item("12", "14").stations
}

test "a model that's part of the changeover isn't removed" {
  var setups = one_item("12", "14")
  setups.remove_model(setups.incoming.id)
  expect setups == one_item("12", "14")
}

type ModelId = Int where 1 <= it <= 4

test "choosing models never loses one, or changes over from one to itself" (
  choices: List<(Bool, ModelId)>,
) {
  var setups = Setups("A", "B")
  _ = setups.add_model("C")
  _ = setups.add_model("D")
  for (is_outgoing, id) in choices {
    (from, to) = (copy setups.outgoing.id, copy setups.incoming.id)
    if is_outgoing { setups.choose_outgoing(id) } else { setups.choose_incoming(id) }
    expected = if id == from or id == to {
      (from, to)
    } else if is_outgoing {
      (id, to)
    } else {
      (from, id)
    }

    expect (setups.outgoing.id, setups.incoming.id) == expected
    expect setups.models().map(model => model.name) == ["A", "B", "C", "D"]
  }
}

test "a line that replaces another keeps each model's values, under the id that its name had" {
  var setups = Setups("B", "Z")
  setups.replace_with(one_item("12", "14"))
  expect setups.models().map(model => (model.id, "{model.name}")) == [(1, "B"), (5, "A")]
  expect values(setups) == ["14", "12"] and setups.outgoing.name == "A"
}

const unseen: List<Text> = [
  "\u{ad}",
  "\u{200b}",
  "\u{200c}",
  "\u{200d}",
  "\u{200e}",
  "\u{202a}",
  "\u{202c}",
  "\u{2060}",
  "\u{fe0f}",
  "\u{feff}",
]

test "what can't be seen never counts, wherever it is in a value or a name" (
  picks: List<(u8, u8)>,
) {
  plain = each("", "TC-52", "540 mm white")
  var pieces = List.filled_by(plain.size, at => "{Char(plain[at])}")
  for (at, pick) in picks {
    pieces.insert(at % (pieces.size + 1), unseen[pick % unseen.size])
  }

  expect values(one_item(plain, pieces.join(""))) == [plain, plain]
  expect name_from(pieces.join("")) == Name.of(plain)
}

test "a character that shapes a Persian word or an emoji is kept" {
  text = each("لباس\u{200c}شویی", "\u{2764}\u{fe0f}\u{200d}\u{1f525}")
  expect values(one_item(text, ""))[0] == text
}
