import ../rules/pieces { Piece }
import ../rules/specimen { Specimen }
import ./marked { Marked }

// Draws an address as colored pieces, with a label under the first piece of each part.
pub view Diagram(specimen: Specimen) {
  <div class="diagram" translate="no">
    for at, piece in specimen.pieces key at {
      starts_part = at == 0 or specimen.pieces[at - 1].part != piece.part
      <span
        class="piece part-{piece.part.name}"
        class.starts-part={starts_part}
        data-label={if starts_part { piece.part.label } else { "" }}
      >
        <span class="tissue"><PieceText piece={piece}/></span>
      </span>
    }
  </div>
}

view PieceText(piece: Piece) {
  <Marked text={piece.opening}/>
  <b><Marked text={piece.name}/></b>
  <Marked text={piece.value}/>
  <Marked text={piece.closing}/>
}
