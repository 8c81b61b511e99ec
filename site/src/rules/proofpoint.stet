// Finds the pieces in which Proofpoint's mail filter has wrapped a link.
import ./address { Address }
import ./destination { Destination }
import ./dots { as_read }
import ./pieces { Piece, differ_only_in_marks }
import ./scheme { without_breaks }
import ./wrapper { Wrapper }

// A dot at the end of a name leads to the same host.
pub spec fn is_proofpoint(destination: Destination) -> Bool {
  destination.named_machine() is some(:named(name))
    and name.ascii is "urldefense.com" | "urldefense.com." | "urldefense.us" | "urldefense.us."
      | "urldefense.proofpoint.com" | "urldefense.proofpoint.com."
}

fn has_proofpoint_host(address: Address) -> Bool {
  claim result == is_proofpoint(Destination.of(address))

  some(:named(name)) = Destination.of(address).named_machine() else return false
  host = name.ascii.strip_suffix(".") else name.ascii
  host is "urldefense.com" | "urldefense.us" | "urldefense.proofpoint.com"
}

// Sets the `wrapper` of each of an address's pieces.
pub fn with_wrappers(take pieces: List<Piece>, address: Address) -> List<Piece> {
  claim differ_only_in_marks(result, pieces)
  claim every piece in result {
    piece.wrapper is none or is_proofpoint(Destination.of(address))
  }

  is_v2 = as_read(address, address.path) == "/v2/url" and has_proofpoint_host(address)
  for at in 0..pieces.size {
    pieces[at].wrapper = if is_v2 { v2_wrapper(pieces[at]) } else { none }
  }

  pieces
}

fn v2_wrapper(piece: Piece) -> Wrapper? {
  if piece.part != :query or without_breaks(piece.name) != "u=" or piece.value.has('%') {
    return none
  }

  // With no escape in it, there's no layer to take off.
  wrapper = Wrapper.v2(without_breaks(piece.value), piece.removed)
  if wrapper.respelled.has('%') { wrapper } else { none }
}
