import ../rules/pieces { Piece }
import ../rules/tape

pub view PieceList(pieces: List<Piece>) {
  <ul>
    for i, piece in pieces key i {
      <li class="piece"><b>{piece.label()}</b> " {tape.in_feet(piece.length)}"</li>
    }
  </ul>
}
