// A nested address is cut off where its piece ends, but a site may read on. In
// "?https://bank.example&x@a.example" it would come to an at sign, and find another host.
// The address could have any scheme, so a backslash isn't trusted to end its host section.
import ./base64
import ./percent { without_escapes }
import ./pieces { Piece, differ_only_in_marks, marks_change_no_color, rejoined, written }
import ./scheme { without_breaks }
import ./section { section_ends }

// The risk that a host section which is open at the end of a piece goes on to an at sign. It's
// `slight` if the piece is a named parameter and the at sign is in the value of another, as in
// "?next=https://a.example&email=ann@b.example", since nearly every site cuts those apart.
pub type Risk = absent | slight | serious

// Text that's still encoded under this many layers is taken to hold an at sign.
const max_layers = 8

// So is Base64 that still spells a host section after this many more segments.
const max_segments = 8

spec fn has_no_section_end(text: [u8]) -> Bool {
  every c in text { c is not ('/' | '?' | '#') }
}

spec fn comes_to_at_sign(text: [u8]) -> Bool {
  any at, c in text { c == '@' and has_no_section_end(text[..at]) }
}

// A piece is at risk if the text after it comes to an at sign, and seriously so if it has no name.
pub spec fn are_risks_marked(pieces: [Piece]) -> Bool {
  opaque
  every at, piece in pieces {
    if comes_to_at_sign(rejoined(pieces[at + 1..])) { is_marked(piece) }
  }
}

spec fn is_marked(piece: Piece) -> Bool {
  piece.overrun == :serious or (piece.overrun == :slight and not piece.name.is_empty())
}

// Sets each piece's `overrun`. `at_end` is the risk at the end of the whole address, which a nested
// one takes over from the piece that it was in.
pub fn with_overruns(take pieces: List<Piece>, at_end: Risk) -> List<Piece> {
  claim differ_only_in_marks(result, pieces)
  claim every at, piece in result {
    piece.wrapper == pieces[at].wrapper and piece.is_sealed == pieces[at].is_sealed
  }

  claim are_risks_marked(result)
  claim if result.last() is some(last) { last.overrun == at_end }

  spec given = pieces
  var if_named = at_end, if_nameless = at_end
  for at in reverse 0..pieces.size {
    invariant if at == pieces.size {
      if_named == at_end and if_nameless == at_end
    } else {
      pieces[pieces.size - 1].overrun == at_end
    }

    invariant if comes_to_at_sign(rejoined(given[at..])) {
      if_named != :absent and if_nameless == :serious
    }

    invariant every done in at..pieces.size {
      if comes_to_at_sign(rejoined(given[done + 1..])) { is_marked(pieces[done]) }
    }

    prove given[at..] == [given[at]] + given[at + 1..]
    pieces[at].overrun = if pieces[at].name.is_empty() { if_nameless } else { if_named }
    if spells_at_sign(pieces[at], pieces[at + 1..]) { pieces[at].overrun = :serious }
    if_named = risk_before(pieces[at], if_named, is_named: true)
    if_nameless = risk_before(pieces[at], if_nameless, is_named: false)
  }

  prove every at in 0..pieces.size { rejoined(pieces[at + 1..]) == rejoined(given[at + 1..]) } by {
    marks_change_no_color(pieces[at + 1..], given[at + 1..])
  }

  pieces
}

// Returns the risk for an address that runs on into `piece`, given the risk beyond it. `is_named`
// says whether that address is the value of a named parameter.
fn risk_before(piece: Piece, beyond: Risk, is_named: Bool) -> Risk {
  claim if comes_to_at_sign(written(piece)) {
    result == :serious
      or (result == :slight and is_named and not piece.name.is_empty() and not piece.name.has('@'))
  }

  claim if has_no_section_end(written(piece)) { Int(result) >= Int(beyond) }

  text = piece.text()
  end = text.bytes.find_in_or_end(section_ends)
  farther: Risk = if end == text.size { beyond } else { :absent }
  if farther == :serious or not may_hold_at_sign(text[..end]) { return farther }

  is_in_value = not piece.name.is_empty() and not may_hold_at_sign(piece.name)
  if is_named and is_in_value { :slight } else { :serious }
}

// A slash is a digit of Base64, so a site may read a link in one segment on into the later ones.
fn spells_at_sign(piece: Piece, later: [Piece]) -> Bool {
  claim if result { later.size > 0 }

  if piece.part != :path or later.is_empty() { return false }

  token = without_escapes(without_breaks(piece.value))
  if base64.peel(token) is none { return false }

  near = base64.read_on(token, path_text(later, max_segments)) else return false
  (section, beyond) = near.cut_in(section_ends)
  may_hold_at_sign(section)
    or (beyond is none and base64.read_on(token, path_text(later, 2 * max_segments)) != near)
}

fn path_text(pieces: [Piece], count: Size) -> List<u8> {
  segments = pieces[..min(count, pieces.size)].filter(piece => piece.part == :path)
  without_escapes(without_breaks(segments.map(segment => segment.text()).join("")))
}

fn may_hold_at_sign(text: Str) -> Bool {
  claim if text.has('@') { result }

  var layer = without_breaks(text).into_bytes()
  for _ in 0..max_layers {
    if layer.has('@') { return true }
    next = layer.percent_decode_lenient()
    if next.size == layer.size { return false }
    layer = next
  }

  true
}
