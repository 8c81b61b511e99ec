import ../rules/pieces { Piece }
import ../rules/repeats { Key, places_by_key }
import ../rules/scheme { without_breaks }
import ../rules/specimen { Specimen }
import ../words/prose { quote, series }
import ./note { Note, places_where }

pub fn repeat_notes(specimen: Specimen) -> List<Note> {
  var notes = List<Note>()
  for key, places in places_by_key(specimen.pieces.map(piece => Key.of(piece))) {
    if places.size < 2 { continue }

    values = places.map(place => quoted_value(specimen.pieces[place]))
    body = "{quote(key.name.utf8_lossy())} is given {places.size} times, in this order: "
      + "{series(values)}. Some programs take the first, some the last and some all, so a filter "
      + "may check one value while the site uses another."
    notes.push(Note { title: "A parameter is repeated", body, places })
  }

  notes
}

fn quoted_value(piece: Piece) -> Text {
  value = without_breaks(piece.value)
  if piece.name.is_empty() or value.is_empty() { "no value" } else { quote(value) }
}

pub fn html_note(specimen: Specimen) -> Note? {
  places =
    places_where(specimen, piece => piece.opening == "&" and sent_name(piece).starts_with("amp;"))
  name = sent_name(specimen.pieces[try places.first()])
  body = "HTML writes {quote("&")} as {quote("&amp;")}. As the link stands here, it has a "
    + "parameter called {quote(name)}."
  Note { title: "This may have been copied from HTML", body, places }
}

fn sent_name(piece: Piece) -> Text { without_breaks(piece.name).trim_suffix("=") }
