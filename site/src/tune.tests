import ./game { played_out }

fn heard(row: Str) -> List<Text> { notes(played_out(row)).map(note => note.hertz.to_fixed(0)) }

test "a card sings low when it's false, and an octave higher when it's true" {
  expect heard("o") == ["262"] and heard("oooo") == ["523"]
}

test "a skip is a thud, and a win runs up the ring" {
  expect heard("").is_empty() and heard("-") == ["98"]
  expect heard("-o") == ["523", "659", "784"]
}
