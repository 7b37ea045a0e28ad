import ../rules/samples { twin_cave }

test "four times the air sounds an octave lower" {
  expect [1, 4, 16].map(air => pitch(air).round()) == [880.0, 440.0, 220.0]
}

test "more air never sounds higher" {
  for air in 1..60 { expect pitch(air + 1) <= pitch(air) }
}

test "a shared chamber has one note, and has two once the sea parts it" {
  expect chord(twin_cave(), :low).size == 1 and chord(twin_cave(), :high).size == 2
}
