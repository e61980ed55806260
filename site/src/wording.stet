// The cards' names, and their statements in English.
import ./statement { Seat, Statement }

pub table Color | label: Str {
  red           | "Red"
  blue          | "Blue"
  gold          | "Gold"
  green         | "Green"
  pink          | "Pink"
  teal          | "Teal"
  orange        | "Orange"
  violet        | "Violet"
}

pub fn color_of(seat: Seat) -> Color { Color.all[seat] }

pub fn name_of(seat: Seat) -> Text { color_of(seat).label }

pub fn value_name(value: Bool) -> Str {
  if value { "true" } else { "false" }
}

// A sentence is kept in pieces, so that each name can be drawn in its color.
pub type Piece = words(Text) | name(Seat)

pub fn sentence(statement: Statement) -> List<Piece> {
  match statement {
    :right(seat) => [:name(seat), :words(" is right.")]
    :lying(seat) => [:name(seat), :words(" is lying.")]
    :both_neighbors_right => [:words("Both my neighbors are right.")]
    :both_neighbors_lying => [:words("Both my neighbors are lying.")]
    :one_neighbor_lying => [:words("Exactly one of my neighbors is lying.")]
    :alike(first, second) => pair(first, " and ", second, " are both right or both lying.")
    :either_lying(first, second) => pair(first, " or ", second, " is lying, or both are.")
    :if_then(first, second) => [
      :words("If "),
      :name(first),
      :words(" is right, so is "),
      :name(second),
      :words("."),
    ]
    :most_others_lying => [:words("Most of the others are lying.")]
    :others_right(1) => [:words("Exactly one of the others is right.")]
    :others_right(count) => [:words("Exactly {spelled(count)} of the others are right.")]
  }
}

fn pair(first: Seat, between: Str, second: Seat, after: Str) -> List<Piece> {
  [:name(first), :words(between), :name(second), :words(after)]
}

fn spelled(count: Int) -> Text {
  match count {
    2 => "two"
    3 => "three"
    else => "{count}"
  }
}
