// Finds the pieces in which Proofpoint's mail filter has wrapped a link.
import ./address { Address, slashes_and_breaks }
import ./base64
import ./destination { Destination }
import ./dots { Removals, as_read, removed_after, share_of }
import ./pieces { Piece, differ_only_in_marks, either_slash }
import ./scheme { unbroken, without_breaks }
import ./wrapper { Wrapper }

const v2_path = "/v2/url"
const v3_opening = "/v3/__"
const v3_closing = "__;"

// A dot at the end of a name leads to the same host.
pub spec fn is_proofpoint(destination: Destination) -> Bool {
  destination.named_machine() is some(:named(name))
    and name.ascii is "urldefense.com" | "urldefense.com." | "urldefense.us" | "urldefense.us."
      | "urldefense.proofpoint.com" | "urldefense.proofpoint.com."
}

fn has_proofpoint_host(address: Address) -> Bool {
  claim result == is_proofpoint(Destination.of(address))

  some(:named(name)) = Destination.of(address).named_machine() else return false
  host = name.ascii.strip_suffix(".") else name.ascii
  host is "urldefense.com" | "urldefense.us" | "urldefense.proofpoint.com"
}

// Every address is asked, however long its path is, so most are ruled out by one letter.
fn may_name_version(path: [u8]) -> Bool { path.get(path.skip(0, slashes_and_breaks)) == 'v' }

// Returns where in the path the piece that opens a version 3 wrapper begins.
pub fn v3_start(address: Address) -> Int? {
  claim result is none or is_proofpoint(Destination.of(address))

  if not may_name_version(address.path) { return none }
  if not as_read(address, address.path).starts_with(v3_opening) { return none }
  if not has_proofpoint_host(address) { return none }
  1 + address.path.bytes[1..].find_in_or_end(either_slash)
}

// The query of a version 3 link is sealed, whether or not its wrapper is damaged. Nothing else is.
pub spec fn are_seals_of(pieces: [Piece], address: Address) -> Bool {
  every piece in pieces {
    piece.is_sealed == (piece.part == :query and v3_start(address) is not none)
  }
}

// Sets `wrapper` and `is_sealed` in each of an address's pieces. `removals` is about the whole
// address.
pub fn with_wrappers(
  take pieces: List<Piece>,
  address: Address,
  removals: Removals,
) -> List<Piece> {
  claim differ_only_in_marks(result, pieces)
  claim every piece in result {
    piece.wrapper is none or is_proofpoint(Destination.of(address))
  }

  claim are_seals_of(result, address)

  is_v3 = v3_start(address) is not none
  is_v2 = may_name_version(address.path)
    and as_read(address, address.path) == v2_path
    and has_proofpoint_host(address)
  for at in 0..pieces.size {
    pieces[at].wrapper = if is_v2 { v2_wrapper(pieces[at]) } else { none }
    pieces[at].is_sealed = is_v3 and pieces[at].part == :query
  }

  if is_v3 {
    last = pieces.find_last_where(piece => piece.part == :path) else panic("the path has no piece")
    pieces[last].wrapper = v3_wrapper(address, removals)
  }

  pieces
}

fn v2_wrapper(piece: Piece) -> Wrapper? {
  claim if result is some(wrapper) {
    wrapper.encoding == :proofpoint_v2 and wrapper.written == unbroken(piece.value)
  }

  if piece.part != :query or without_breaks(piece.name) != "u=" or piece.value.has('%') {
    return none
  }

  // With no escape in it, there's no layer to take off.
  wrapper = Wrapper.v2(without_breaks(piece.value), piece.removed)
  if wrapper.respelled.has('%') { wrapper } else { none }
}

// The fragment is left out, since Proofpoint is never sent it.
fn v3_wrapper(address: Address, removals: Removals) -> Wrapper {
  sent = without_breaks(address.path + address.query)
  rest = sent[v3_opening.size..]
  read_v3(rest, removed_after(address, v3_opening, removals)) else Wrapper.damaged(rest)
}

fn read_v3(text: Str, removed: Removals) -> Wrapper? {
  // The wrapped text runs up to the only closing.
  claim if result is some(wrapper) {
    text.bytes.find_bytes("__;") == wrapper.written.size
      and not text.bytes[wrapper.written.size + 3..].contains("__;")
  }

  (wrapped, some(tail)) = text.cut_text(v3_closing) else return none
  if tail.contains(v3_closing) { return none }

  (digits, some(_)) = tail.cut('!') else return none
  start = wrapped.size + v3_closing.size
  loses_bytes = share_of(removed, start, digits.size).has(true)
  lost = if loses_bytes { with_starred_segments(wrapped, removed) } else { removed }
  Wrapper.v3(wrapped, try base64.read(digits), lost)
}

// A segment counts as removed if the bytes for its stars are.
fn with_starred_segments(wrapped: Str, removed: Removals) -> Removals {
  var lost: Removals = []
  for at, segment in wrapped.split('/') {
    for _ in 0..segment.size + (if at == 0 { 0 } else { "/".size }) {
      lost.push(segment.has('*') or removed.get(lost.size) == true)
    }
  }

  lost
}
