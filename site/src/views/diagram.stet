import ../bench
import ../notes/note { Note }
import ../rules/dissection { Route }
import ../rules/pieces { Piece, is_peelable }
import ../rules/specimen { Specimen }
import ../words/labels { Hint }
import ./marked { Marked }

data Pin { key number: Int, is_warning: Bool, is_lit: Bool }

fn pins_by_piece(piece_count: Size, notes: [Note], lit_note: Int?) -> List<List<Pin>> {
  var pins = List.filled(piece_count, List<Pin>())
  for at, note in notes {
    pin = Pin { number: at + 1, is_warning: note.is_warning, is_lit: lit_note == at }
    for place in note.places { pins[place].push(pin) }
  }

  pins
}

// Draws an address as colored pieces, with a label under the first piece of each part. `before` and
// `after` are the text that it was picked out of.
pub view Diagram(
  specimen: Specimen,
  route: Route,
  notes: [Note],
  lit_note: Int?,
  before: Str,
  after: Str,
) {
  live pins = pins_by_piece(specimen.pieces.size, notes, lit_note)

  <div class="diagram" translate="no">
    <Ignored text={before}/>
    for at, piece in specimen.pieces key at {
      starts_part = at == 0 or specimen.pieces[at - 1].part != piece.part
      <ColoredPiece piece={piece} route={route + [at]} has_label={starts_part} pins={@pins[at]}/>
    }
    <Ignored text={after}/>
  </div>
}

view Ignored(text: Str) {
  if not text.is_empty() {
    <span class="piece part-margin">
      <PieceBody
        piece={Piece { part: :margin, value: text }}
        has_label={true}
        hint={none}
        pins={[]}
      />
    </span>
  }
}

view ColoredPiece(piece: Piece, route: Route, has_label: Bool, pins: [Pin]) {
  live clicks = bench.current.clicks(route)
  live hint = Hint.of(piece, @clicks)

  if @hint is not none or (piece.is_parameter() and is_peelable(piece)) {
    <button
      id="piece-{bench.id_of(route)}"
      class="plain piece part-{piece.part.name}"
      on.click={bench.peel(route)}
    >
      <PieceBody piece={piece} has_label={has_label} hint={@hint} pins={pins}/>
    </button>
  } else {
    <span class="piece part-{piece.part.name}">
      <PieceBody piece={piece} has_label={has_label} hint={none} pins={pins}/>
    </span>
  }
}

view PieceBody(piece: Piece, has_label: Bool, hint: Hint?, pins: [Pin]) {
  <span class="tissue verbatim" class.lit={pins.any(pin => pin.is_lit)}>
    <Marked text={piece.opening}/>
    <b><Marked text={piece.name}/></b>
    <Marked text={piece.value}/>
    <Marked text={piece.closing}/>
  </span>
  <span class="tags">
    if has_label { <span class="label" data-text={piece.part.label}></span> }
    for pin in pins {
      <span class="pin" class.alarming={pin.is_warning} data-text="{pin.number}"></span>
    }
    if hint is some(shown) {
      <span class="hint" class.inviting={shown == :address_inside} data-text={shown.text()}></span>
    }
  </span>
}
