// Finds the layers in which some sites would find one host, and some another. In each, what looks
// like the host may be only the start of a user name.
import ./address { split }
import ./onion { Onion, look_ahead }
import ./overrun { Risk, with_overruns }
import ./percent { decode_repeatedly, decoded }
import ./pieces { Piece, is_peelable, pieces_of }
import ./proofpoint { v3_start }
import ./scheme { without_breaks }
import ./section { web_section_ends }
import ./specimen { Specimen }

// If several apply, the first of these wins.
pub type Cause = lost_user_name | disturbed_inner_host | later_at_sign

pub spec fn stays_in_section(text: [u8]) -> Bool {
  every c in text { c is not ('/' | '\\' | '?' | '#') }
}

// Peeling hasn't ended the host section inside an earlier layer's user name, if that layer has a
// scheme or slashes, or the exposed address goes without them too.
pub spec fn keeps_user_name(onion: Onion, depth: Size) -> Bool {
  opaque

  require depth < onion.peeled()

  text = onion.layers[depth].value.utf8_lossy()
  if not onion.layers[depth].value.has('@') { return true }
  if text.size > Size.max_items() { return true }  // Only a proof's text can be so long.

  earlier = split(text)
  stays_in_section(decoded(earlier.user, onion.peeled() - depth))
    or (earlier.is_bare() and not exposes_bare_address(onion))
}

// `exposed` is the onion's last layer. Returns none if that has just one reading.
pub fn Cause.of(onion: Onion, exposed: Specimen) -> Cause? {
  if loses_user_name(onion) { return :lost_user_name }
  if disturbs_inner_host(onion, exposed) { return :disturbed_inner_host }
  if onion.overrun == :serious and is_open_ended(onion) { :later_at_sign } else { none }
}

// If "//bank.example%2F@a.example" is written just so, its host depends on whether it's decoded
// before it's followed.
fn loses_user_name(onion: Onion) -> Bool {
  claim result or every depth in 0..onion.peeled() { keeps_user_name(onion, depth) }
  claim if result {
    any depth in 0..onion.peeled() { onion.layers[depth].value.has('@') }
  }

  for depth in 0..onion.peeled() {
    if loses_user_name_of(onion, depth) { return true }
  }

  false
}

// Says whether peeling has put the end of a host section into the user name of an earlier layer.
fn loses_user_name_of(onion: Onion, depth: Size) -> Bool {
  require depth < onion.peeled()
  claim result or keeps_user_name(onion, depth)
  claim if result { onion.layers[depth].value.has('@') }

  if not onion.layers[depth].value.has('@') { return false }

  // Text can put an exposed address in doubt, but is no address to doubt by itself.
  earlier = onion.specimen_at(depth)
  if earlier.has_punctuation_in_bare_host()
      and not onion.specimen_at(onion.peeled()).resembles_address() {
    return false
  }

  user = decode_repeatedly(earlier.address.user, onion.peeled() - depth)
  user.any(c => web_section_ends.has(c)) and is_rival(onion, earlier)
}

// A layer comes off all the addresses inside this one too. If that could move the host of one, its
// own layers would no longer show it, so the doubt has to be raised here.
fn disturbs_inner_host(onion: Onion, exposed: Specimen) -> Bool {
  claim if result {
    onion.overrun == :serious
      or any depth in 0..onion.peeled() { onion.layers[depth].value.has('@') }
  }

  if not (onion.overrun == :serious
      or onion.layers[..onion.peeled()].any(layer => layer.value.has('@'))) {
    return false
  }

  if not exposed.is_clearly_address() { return false }

  for depth in 0..onion.peeled() {
    value = onion.layers[depth].value
    if value == onion.exposed().value { break }
    if holds_host_at_stake(value.utf8_lossy(), onion.overrun, onion.peeled() - depth) {
      return true
    }
  }

  false
}

// An at sign that's nested too deep to look at is taken to put a host at stake.
fn holds_host_at_stake(text: Str, overrun: Risk, peeled: Size) -> Bool {
  var pieces = pieces_near_at_signs(text, overrun)
  for _ in 0..look_ahead {
    if pieces.any(piece => is_host_at_stake(piece, peeled)) { return true }
    pieces = pieces.flat_map(piece => pieces_near_at_signs(piece.value, piece.overrun))
  }

  not pieces.is_empty()
}

// A path such as ".a@b" is its own only piece, and is left out.
fn pieces_near_at_signs(text: Str, overrun: Risk) -> List<Piece> {
  address = split(text)
  var pieces = pieces_of(address)
  if v3_start(address) is not none {
    // The wrapped address begins after the underscores.
    for edit piece in pieces {
      if piece.part == :path { piece.value = without_breaks(piece.value).trim_prefix("__") }
    }
  }

  with_overruns(pieces, overrun)
    .filter(piece => is_peelable(piece) and piece.value != text)
    .filter(piece => piece.value.has('@') or piece.overrun == :serious)
}

// An ampersand ends the host section here too, since it will be decoded before the pieces are cut.
fn is_host_at_stake(piece: Piece, peeled: Size) -> Bool {
  ahead = Onion(piece, peeled + look_ahead)
  if risk_to_host(ahead) == :serious { return true }

  written = ahead.specimen_at(0)
  user = decode_repeatedly(written.address.user, peeled)
  if not user.any(c => web_section_ends.has(c) or c == '&') { return false }

  // What's left before an ampersand may look like an address, though the whole piece doesn't.
  stump = Piece { part: piece.part, value: ahead.exposed().value.cut('&').0.utf8_lossy() }
  is_rival(ahead, written) or exposes_bare_address(Onion(stump, 0))
}

// Returns the risk that what looks like the host is only the start of a user name, whose at sign is
// in a later piece.
pub fn risk_to_host(onion: Onion) -> Risk {
  if onion.overrun != :absent and is_open_ended(onion) { onion.overrun } else { :absent }
}

// Says whether some layer is an address whose host section lasts to the end of the piece.
fn is_open_ended(onion: Onion) -> Bool {
  claim if onion.specimen_at(onion.peeled()) returns exposed {
    if exposed.address.has_host_in_open_section() and exposed.resembles_address() { result }
  }

  addresses = onion.layers.map(layer => split(layer.value.utf8_lossy()))
  if addresses.any(it => it.has_host_in_open_section() and not it.is_bare()) { return true }
  addresses.any(it => it.has_host_in_open_section()) and exposes_bare_address(onion)
}

// Says whether an earlier layer could be taken for an address as readily as the exposed one. That
// isn't so of "https%3A%2F%2Fa.example%2F@ann", whose scheme shows only once it's decoded.
fn is_rival(onion: Onion, earlier: Specimen) -> Bool {
  not earlier.address.is_bare() or earlier.resembles_address() or exposes_bare_address(onion)
}

pub fn exposes_bare_address(onion: Onion) -> Bool {
  exposed = onion.specimen_at(onion.peeled())
  exposed.address.is_bare() and not exposed.address.host.is_empty() and exposed.resembles_address()
}
