fn said(statement: Statement) -> Text {
  sentence(statement)
    .map(piece => match piece {
      :words(words) => words
      :name(seat) => name_of(seat)
    })
    .join("")
}

expect said(:right(0)) == "Red is right."
expect said(:lying(1)) == "Blue is lying."
expect said(:alike(2, 3)) == "Gold and Green are both right or both lying."
expect said(:either_lying(4, 5)) == "Pink or Teal is lying, or both are."
expect said(:if_then(7, 6)) == "If Violet is right, so is Orange."
expect said(:others_right(1)) == "Exactly one of the others is right."
expect said(:others_right(3)) == "Exactly three of the others are right."
