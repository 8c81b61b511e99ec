// Decides whether a peeled layer is an address whose host can be named, and if not, why not.
import url
import ./address { host_start, planted_text_is_not_the_host, split }
import ./base64
import ./dots { keeps_host, removes_host }
import ./onion { Onion, first_value, is_peeled_from, look_ahead }
import ./percent { decoded, has_escape }
import ./pieces { Piece }
import ./scheme { unbroken, without_breaks }
import ./specimen { Specimen }
import ./two_readings {
  Cause, exposes_bare_address, keeps_user_name, risk_to_host, stays_in_section,
}

part proofs/planted_text

// Why no host is named for a layer. If several apply, the first of these wins.
pub type Doubt = damaged_wrapper | removed_host | two_readings(Cause)

// What an onion's exposed layer is taken for. Only an `address` is laid out and has its host named.
pub type Exposure = text | doubted(Doubt) | address(Specimen)

// A server decodes a value once before it uses it, so even one that looks like an address as it's
// written is only text until its piece is opened.
pub fn Exposure.of(onion: Onion) -> Exposure {
  // It's read from the exposed layer, and isn't decoded any further.
  claim if result is :address(specimen) {
    onion.layers.size > 1
      and specimen.text == onion.layers[onion.layers.size - 1].value.utf8_lossy()
  }

  // No earlier layer's user name has been lost on the way to it.
  claim if result is :address(_) {
    every depth in 0..onion.peeled() { keeps_user_name(onion, depth) }
  }

  claim if result is :address(specimen) and specimen.address.is_bare() {
    specimen.address.host.is_empty() or exposes_bare_address(onion)
  }

  // With no scheme or slashes to mark it, a host is only a name, and no link's scheme ends it.
  claim if result is :address(specimen) and specimen.address.is_bare() {
    (every c in specimen.address.host {
      c <= ' ' or c >= 0x7f or c is 'a'..='z' | 'A'..='Z' | '0'..='9' | '.' | '-' | '_'
    }) and not unbroken(specimen.address.port + specimen.address.path).starts_with("://")
  }

  // If a site may well read on to an at sign in a later piece, the host section has ended by then.
  claim if result is :address(specimen) and onion.overrun == :serious {
    address = specimen.address
    address.host.is_empty() or (address.path + address.query + address.fragment).size > 0
  }

  // Dot segments remove none of its host.
  claim if result is :address(specimen) {
    keeps_host(specimen.address, onion.removed_at(onion.peeled()))
  }

  // A wrapper that's cut short or damaged names no host.
  claim if onion.is_damaged() { result is not :address(_) }
  claim (result == :doubted(:damaged_wrapper)) == (onion.is_open and onion.is_damaged())

  // Any other valid web address is given, unless an at sign or a dot segment puts its host in
  // doubt.
  claim if result is not :address(_)
      and not onion.is_damaged()
      and onion.peeled() > 0
      and onion.specimen_at(onion.peeled()) returns exposed {
    if exposed.address.kind() is :http | :https and exposed.destination is :web(_, _) {
      onion.overrun == :serious
        or not keeps_host(exposed.address, onion.removed_at(onion.peeled()))
        or any depth in 0..onion.peeled() { onion.layers[depth].value.has('@') }
    }
  }

  if not onion.is_open { return :text }
  if onion.is_damaged() { return :doubted(:damaged_wrapper) }

  exposed = possible_address(onion) else return :text
  if loses_host(onion, exposed) { return :doubted(:removed_host) }
  if Cause.of(onion, exposed) is some(cause) { return :doubted(:two_readings(cause)) }
  if exposed.is_clearly_address() { :address(exposed) } else { :text }
}

// This is what a plate says. It differs from `Exposure.of` in one way: if dot segments remove the
// host of an address that's still under more layers, it says so from the first click.
pub fn Exposure.foreseen(onion: Onion) -> Exposure {
  claim result.specimen() == address_in(onion)

  exposure = Exposure.of(onion)
  if exposure is :text | :doubted(:two_readings(_)) and will_lose_host(onion) {
    return :doubted(:removed_host)
  }

  exposure
}

pub fn Exposure.specimen(self) -> read Specimen? {
  if self is :address(specimen) { specimen } else { none }
}

pub fn address_in(onion: Onion) -> Specimen? {
  if take Exposure.of(onion) is :address(specimen) { specimen } else { none }
}

// A `slight` risk is no doubt, since it keeps no host from being named. It only earns a remark.
pub fn has_slight_risk(onion: Onion) -> Bool {
  risk_to_host(onion) == :slight and possible_address(onion) is not none
}

// Returns the exposed layer, unless it's only text, which has no host to name or to doubt.
fn possible_address(onion: Onion) -> Specimen? {
  exposed = onion.specimen_at(onion.peeled())
  if exposed.has_punctuation_in_bare_host() { none } else { exposed }
}

// No site is ever given a host that dot segments remove.
fn loses_host(onion: Onion, exposed: Specimen) -> Bool {
  claim if result
      and exposed.address.kind() is :http | :https
      and exposed.destination is :web(_, _) {
    not keeps_host(exposed.address, onion.removed_at(onion.peeled()))
  }

  onion.removed.has(true)
    and removes_host(exposed.address, onion.removed_at(onion.peeled()))
    and exposed.resembles_address()
}

// Says whether more clicks would come to a removed host. They would stop at an address.
fn will_lose_host(onion: Onion) -> Bool {
  if not onion.removed.has(true) { return false }

  var ahead = copy onion
  for _ in 1..look_ahead {
    if not ahead.has_layer_left() { break }
    ahead.peel()
    match Exposure.of(ahead) {
      :doubted(:removed_host) => return true
      :address(_) => break
      else => {}
    }
  }

  false
}

// Peeling stops at an address, whose own pieces are then peeled. Decoding all of it again would
// move its cuts, and could turn the user name in "//bank.example%2F@a.example" into the host.
pub fn can_peel(onion: Onion) -> Bool {
  spec value = onion.layers[onion.layers.size - 1].value
  claim if address_in(onion) is not none { not result }
  claim if not onion.is_open and onion.wrapper is not none { result }
  claim if address_in(onion) is none and not onion.is_damaged() {
    if url.percent_decode_spec(value) != value or base64.peel(onion.exposed().value) is not none {
      result
    }
  }

  if onion.has_layer_left() {
    address_in(onion) is none
  } else {
    not onion.is_open and hides_address(onion)
  }
}

// Says whether more clicks would come to an address, even one that's in doubt.
pub fn hides_address(onion: Onion) -> Bool {
  claim if onion.is_damaged() { result }

  var ahead = copy onion
  for clicks in 0..look_ahead {
    invariant if onion.is_damaged() { clicks == 0 and ahead.is_damaged() }

    ahead.peel()
    if ahead.exposed().under == :base64 { return true }  // It's a layer only if it hides one.
    if Exposure.of(ahead) is not :text { return true }

    value = ahead.exposed().value
    if not has_escape(value) and base64.peel(value) is none { break }
  }

  false
}
