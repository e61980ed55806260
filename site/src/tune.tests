import ./game { quarrel }

fn heard(row: Str) -> List<Text> { notes(quarrel(row)).map(note => note.hertz.to_fixed(0)) }

test "a card sings low when it's false, and an octave higher when it's true" {
  expect heard("l") == ["262"] and heard("llll") == ["523"]
}

test "a skip is a thud, and a win runs up the ring" {
  expect heard("").is_empty() and heard("s") == ["98"]
  expect heard("sl") == ["523", "659", "784"]
}
