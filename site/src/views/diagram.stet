import ../bench
import ../rules/dissection { Route }
import ../rules/pieces { Piece }
import ../rules/specimen { Specimen }
import ../words/labels { Hint }
import ./marked { Marked }

// Draws an address as colored pieces, with a label under the first piece of each part.
pub view Diagram(specimen: Specimen, route: Route) {
  <div class="diagram" translate="no">
    for at, piece in specimen.pieces key at {
      starts_part = at == 0 or specimen.pieces[at - 1].part != piece.part
      <ColoredPiece piece={piece} route={route + [at]} has_label={starts_part}/>
    }
  </div>
}

view ColoredPiece(piece: Piece, route: Route, has_label: Bool) {
  live peeled = bench.current.peeled(route)
  live hint = Hint.of(piece, @peeled)

  if @hint is not none or piece.is_parameter() {
    <button
      id="piece-{bench.id_of(route)}"
      class="plain piece part-{piece.part.name}"
      on.click={bench.peel(route)}
    >
      <PieceBody piece={piece} has_label={has_label} hint={@hint}/>
    </button>
  } else {
    <span class="piece part-{piece.part.name}">
      <PieceBody piece={piece} has_label={has_label} hint={none}/>
    </span>
  }
}

view PieceBody(piece: Piece, has_label: Bool, hint: Hint?) {
  <span class="tissue verbatim">
    <Marked text={piece.opening}/>
    <b><Marked text={piece.name}/></b>
    <Marked text={piece.value}/>
    <Marked text={piece.closing}/>
  </span>
  <span class="tags">
    if has_label { <span class="label" data-text={piece.part.label}></span> }
    if hint is some(shown) {
      <span class="hint" class.inviting={shown == :address_inside} data-text={shown.text()}></span>
    }
  </span>
}
