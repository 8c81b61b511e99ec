import ../rules/pieces { Piece }
import ../rules/specimen { Specimen }

// `body` is prose, and `places` are the positions of the pieces that the note is about.
pub data Note { title: Text, body: Text, places: List<Int> = [], is_warning: Bool = false }

pub fn places_where(specimen: Specimen, is_wanted: fn(Piece) -> Bool) -> List<Int> {
  var places = List<Int>()
  for at, piece in specimen.pieces {
    if is_wanted(piece) { places.push(at) }
  }

  places
}
