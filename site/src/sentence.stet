import ./wording { Piece, color_of, name_of }

// A sentence, with each card's name in its color.
pub view Sentence(pieces: List<Piece>) {
  for i, piece in pieces key i {
    match piece {
      :words(words) => "{words}"
      :name(seat) => <b class="name color-{color_of(seat).name}">{name_of(seat)}</b>
    }
  }
}
