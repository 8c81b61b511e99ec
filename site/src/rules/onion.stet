// Peels the encodings off a piece, one layer at a time.
import url
import ./address { host_start, planted_text_is_not_the_host, split }
import ./base64 { is_base64_of }
import ./dots { Removals, keeps_host, removes_host }
import ./encoding { Encoding }
import ./overrun { Risk, with_overruns }
import ./percent { decode, decode_repeatedly, decoded, has_escape }
import ./pieces { Piece, is_peelable, pieces_of }
import ./proofpoint { v3_start }
import ./scheme { unbroken, without_breaks }
import ./section { web_section_ends }
import ./specimen { Specimen }
import ./wrapper { Wrapper }

part proofs/onion

// These are bytes, since an escape such as %FF doesn't decode to text. `under` is what came off to
// expose them. Nothing did for the first layer, or if a click only opened an address.
pub data Layer { name: List<u8>, value: List<u8>, under: Encoding? = none }

// The first layer is the piece as a browser sends it, without any line breaks, or else its
// wrapper's respelled text. `removed` is about that layer's value. An onion `is_open` once it's
// been clicked, and then has a plate.
pub type Onion {
  pub readonly layers: List<Layer>,
  pub readonly is_open: Bool = false,
  pub readonly overrun: Risk,
  removed: Removals,
  wrapper: Wrapper?,
}
  claim @layers.size >= 1
  // Nothing comes off a damaged wrapper, even when it's open.
  claim (@layers.size > 1) == (@is_open and not is_damage(@wrapper))
  claim every at in 1..@layers.size { is_next_layer(@layers[at - 1], @layers[at]) }
  // Only a wrapper is peeled as Proofpoint's, and only once.
  claim every at, layer in @layers {
    layer.under is none | some(:percent | :base64) or (at == 1 and @wrapper is not none)
  }
  claim if @wrapper is some(wrapper) and @layers.size > 1 { @layers[1].under == wrapper.encoding }

// This bounds the work of looking ahead. People can peel as deep as they like.
const look_ahead = 8

// The standard library's definition decodes each escape once, so "%2541" gives "%41" and not "A".
pub spec fn is_next_layer(outer: Layer, inner: Layer) -> Bool {
  if inner.under == :base64 {
    return inner.name == outer.name
      and is_base64_of(outer.value, inner.value)
      and not outer.value.has('%')
      and not outer.value.has('@')
  }

  inner.name == url.percent_decode_spec(outer.name)
    and inner.value == url.percent_decode_spec(outer.value)
}

spec fn is_damage(wrapper: Wrapper?) -> Bool { wrapper is some(found) and found.encoding is none }

// Each click takes off one layer, unless the piece is a damaged wrapper.
pub spec fn is_peeled_from(onion: Onion, piece: Piece, clicks: Int) -> Bool {
  onion.layers.size == (if is_damage(piece.wrapper) { 1 } else { clicks + 1 })
    and onion.is_open == (clicks > 0)
    and onion.overrun == piece.overrun
    and onion.wrapper == piece.wrapper
    and onion.layers[0].name == unbroken(piece.name)
    and onion.layers[0].value == first_value(piece)
    and onion.removed
      == if piece.wrapper is some(wrapper) { wrapper.removed } else { piece.removed }
}

spec fn first_value(piece: Piece) -> [u8] {
  if piece.wrapper is some(wrapper) { wrapper.respelled } else { unbroken(piece.value) }
}

spec fn stays_in_section(text: [u8]) -> Bool {
  every c in text { c is not ('/' | '\\' | '?' | '#') }
}

pub fn Onion.new(piece: Piece, clicks: Size) -> Onion {
  claim result.layers.size == if result.is_damaged() { 1 } else { clicks + 1 }
  claim is_peeled_from(result, piece, clicks)

  (value, removed) = match piece.wrapper {
    some(wrapper) => (wrapper.respelled, wrapper.removed)
    none => (without_breaks(piece.value), piece.removed)
  }

  sent = Layer { name: without_breaks(piece.name).bytes, value: value.into_bytes() }
  var onion = Onion { layers: [sent], overrun: piece.overrun, removed, wrapper: piece.wrapper }
  for _ in 0..clicks { onion.peel() }
  onion
}

// A damaged wrapper only opens, so that its plate can say what's wrong.
fn Onion.peel(edit self) {
  if not @is_damaged() { @layers.push(@next_layer()) }
  @is_open = true
}

fn Onion.next_layer(self) -> Layer {
  outer = @exposed()
  under = @escaping()
  if under is none and base64.peel(outer.value) is some(value) {
    return Layer { name: outer.name, value, under: :base64 }
  }

  Layer { name: decode(outer.name), value: decode(outer.value), under }
}

// Returns the kind of the exposed layer's escapes, which come off before any Base64.
fn Onion.escaping(self) -> Encoding? {
  if @peeled() == 0 and @wrapper is some(wrapper) { return wrapper.encoding }
  if has_escape(@exposed().name) or has_escape(@exposed().value) { :percent } else { none }
}

pub fn Onion.peeled(self) -> Size { @layers.size - 1 }

pub fn Onion.exposed(self) -> read Layer { @layers[@peeled()] }

pub fn Onion.is_damaged(self) -> Bool { @wrapper is some(wrapper) and wrapper.encoding is none }

// Returns the kinds of layer that have come off, in order.
pub fn Onion.encodings(self) -> List<Encoding> { @layers.filter_map(layer => layer.under) }

// Returns what the page lists for a layer. A name is left out if peeling wouldn't change it.
pub fn Onion.listing(self, depth: Size) -> List<u8> {
  if depth == 0 and @wrapper is some(wrapper) { return wrapper.written.bytes }

  layer = @layers[depth]
  if has_escape(@layers[0].name) { layer.name + layer.value } else { layer.value }
}

// Peeling hasn't ended the host section inside an earlier layer's user name, if that layer has a
// scheme or slashes, or the exposed address goes without them too.
spec fn keeps_user_name(onion: Onion, depth: Size) -> Bool {
  opaque

  require depth < onion.peeled()

  text = onion.layers[depth].value.utf8_lossy()
  if not onion.layers[depth].value.has('@') { return true }
  if text.size > Size.max_items() { return true }  // Only a proof's text can be so long.

  earlier = split(text)
  stays_in_section(decoded(earlier.user, onion.peeled() - depth))
    or (earlier.is_bare() and not onion.exposes_bare_address())
}

// Why no host is named for a layer. If several apply, the first of these wins.
pub type Doubt = damaged_wrapper | removed_host | two_readings(Cause)

// Why some sites would find one host in a layer, and some another. Here too the first wins.
pub type Cause = lost_user_name | disturbed_inner_host | later_at_sign

// What an onion's exposed layer is taken for. Only an `address` is laid out and has its host named.
pub type Exposure = text | doubted(Doubt) | address(Specimen)

// A server decodes a value once before it uses it, so even one that looks like an address as it's
// written is only text until its piece is opened.
pub fn Exposure.of(onion: Onion) -> Exposure {
  // It's read from the exposed layer, and isn't decoded any further.
  claim if result is :address(specimen) {
    onion.layers.size > 1
      and specimen.text == onion.layers[onion.layers.size - 1].value.utf8_lossy()
  }

  // No earlier layer's user name has been lost on the way to it.
  claim if result is :address(_) {
    every depth in 0..onion.peeled() { keeps_user_name(onion, depth) }
  }

  claim if result is :address(specimen) and specimen.address.is_bare() {
    specimen.address.host.is_empty() or onion.exposes_bare_address()
  }

  // With no scheme or slashes to mark it, a host is only a name, and no link's scheme ends it.
  claim if result is :address(specimen) and specimen.address.is_bare() {
    (every c in specimen.address.host {
      c <= ' ' or c >= 0x7f or c is 'a'..='z' | 'A'..='Z' | '0'..='9' | '.' | '-' | '_'
    }) and not unbroken(specimen.address.port + specimen.address.path).starts_with("://")
  }

  // If a site may well read on to an at sign in a later piece, the host section has ended by then.
  claim if result is :address(specimen) and onion.overrun == :serious {
    address = specimen.address
    address.host.is_empty() or (address.path + address.query + address.fragment).size > 0
  }

  // Dot segments remove none of its host.
  claim if result is :address(specimen) {
    keeps_host(specimen.address, onion.removed_at(onion.peeled()))
  }

  // A wrapper that's cut short or damaged names no host.
  claim if onion.is_damaged() { result is not :address(_) }

  // Any other valid web address is given, unless an at sign or a dot segment puts its host in
  // doubt.
  claim if result is not :address(_)
      and not onion.is_damaged()
      and onion.peeled() > 0
      and onion.specimen_at(onion.peeled()) returns exposed {
    if exposed.address.kind() is :http | :https and exposed.destination is :web(_, _) {
      onion.overrun == :serious
        or not keeps_host(exposed.address, onion.removed_at(onion.peeled()))
        or any depth in 0..onion.peeled() { onion.layers[depth].value.has('@') }
    }
  }

  if not onion.is_open { return :text }
  if onion.is_damaged() { return :doubted(:damaged_wrapper) }

  exposed = onion.possible_address() else return :text
  if onion.loses_host(exposed) { return :doubted(:removed_host) }
  if onion.two_readings(exposed) is some(cause) { return :doubted(:two_readings(cause)) }
  if exposed.is_clearly_address() { :address(exposed) } else { :text }
}

// This is what a plate says. It differs from `Exposure.of` in one way: if dot segments remove the
// host of an address that's still under more layers, it says so from the first click.
pub fn Exposure.foreseen(onion: Onion) -> Exposure {
  claim result.specimen() == onion.address()

  exposure = Exposure.of(onion)
  if exposure is :text | :doubted(:two_readings(_)) and onion.will_lose_host() {
    return :doubted(:removed_host)
  }

  exposure
}

pub fn Exposure.specimen(self) -> read Specimen? {
  if self is :address(specimen) { specimen } else { none }
}

pub fn Onion.address(self) -> Specimen? {
  if take Exposure.of(self) is :address(specimen) { specimen } else { none }
}

// A `slight` risk is no doubt, since it keeps no host from being named. It only earns a remark.
pub fn Onion.has_slight_risk(self) -> Bool {
  @risk_to_host() == :slight and @possible_address() is not none
}

// Returns the exposed layer, unless it's only text, which has no host to name or to doubt.
fn Onion.possible_address(self) -> Specimen? {
  exposed = @specimen_at(@peeled())
  if exposed.has_punctuation_in_bare_host() { none } else { exposed }
}

// No site is ever given a host that dot segments remove.
fn Onion.loses_host(self, exposed: Specimen) -> Bool {
  @removed.has(true)
    and removes_host(exposed.address, @removed_at(@peeled()))
    and exposed.resembles_address()
}

// Says whether more clicks would come to a removed host. They would stop at an address.
fn Onion.will_lose_host(self) -> Bool {
  if not @removed.has(true) { return false }

  var ahead = copy self
  for _ in 1..look_ahead {
    if not ahead.has_layer_left() { break }
    ahead.peel()
    match Exposure.of(ahead) {
      :doubted(:removed_host) => return true
      :address(_) => break
      else => {}
    }
  }

  false
}

// Naming either of two rival hosts could mislead.
fn Onion.two_readings(self, exposed: Specimen) -> Cause? {
  if @loses_user_name() { return :lost_user_name }
  if @disturbs_inner_host(exposed) { return :disturbed_inner_host }
  if @overrun == :serious and @is_open_ended() { :later_at_sign } else { none }
}

// Whatever is planted between a piece's "https://" and an at sign, and however many layers come
// off, the host of the address that's given begins after that at sign.
pub proof fn peeling_makes_no_host_of_planted_text(
  onion: Onion,
  piece: Piece,
  count: Size,
  start: [u8],
  planted: [u8],
  rest: [u8],
) {
  require start == "https://" or start == "http://"
  require first_value(piece) == start + planted + "@" + rest and stays_in_section(planted)
  require planted.size > 0 and planted[0] > ' '
  require is_peeled_from(onion, piece, count) and is_utf8(decoded(first_value(piece), count))
  claim if onion.address() is some(specimen) and onion.specimen_at(0) returns _ {
    host_start(specimen.address) > start.size + decoded(planted, count).size
  }

  if onion.address() is some(specimen) and onion.specimen_at(0) returns written {
    sent = if piece.wrapper is some(wrapper) {
      wrapper.respelled
    } else {
      without_breaks(piece.value)
    }

    prove onion.layers[0].value == sent
    prove written.text == sent
    prove onion.layers[0].value[start.size + planted.size] == '@'
    at_sign_rules_out_base64(onion, start + planted, rest, count)
    user_begins_with_planted(written, start, planted, rest)
    user = written.address.user
    prove user == planted + "@" + user[planted.size + 1..]
    prove not written.address.is_bare()
    prove keeps_user_name(onion, 0)
    prove stays_in_section(decoded(user, count))
    peeling_keeps_at_sign(planted, user[planted.size + 1..], count)

    // So the planted text is still inside the host section once it's decoded.
    prove stays_in_section(decoded(planted, count))
    peeling_keeps_at_sign(start + planted, rest, count)
    peeling_keeps_plain_start(start, planted, count)
    host_follows_planted(specimen, start, decoded(planted, count), decoded(rest, count))
  }
}

// Follows the removed text into a layer. It begins and ends at slashes, so no escape or character
// is partly removed, and each stretch can be decoded by itself.
fn Onion.removed_at(self, depth: Size) -> Removals {
  if not @removed.has(true) { return [] }

  // Base64 that loses any of its text is taken to be all removed.
  if @layers[..=depth].any(layer => layer.under == :base64) {
    return List.filled(without_breaks(@layers[depth].value.utf8_lossy()).size, true)
  }

  var removals: Removals = [], start = 0
  for at, is_removed in @removed {
    if @removed.get(at + 1) == is_removed { continue }
    stretch = decode_repeatedly(@layers[0].value[start..=at], depth)
    removals.grow_by(without_breaks(stretch.utf8_lossy()).size, is_removed)
    start = at + 1
  }

  removals
}

// If "//bank.example%2F@a.example" is written just so, its host depends on whether it's decoded
// before it's followed.
fn Onion.loses_user_name(self) -> Bool {
  claim result or every depth in 0..@peeled() { keeps_user_name(self, depth) }
  claim if result {
    any depth in 0..@peeled() { @layers[depth].value.has('@') }
  }

  for depth in 0..@peeled() {
    if @loses_user_name_of(depth) { return true }
  }

  false
}

// Says whether peeling has put the end of a host section into the user name of an earlier layer.
fn Onion.loses_user_name_of(self, depth: Size) -> Bool {
  require depth < @peeled()
  claim result or keeps_user_name(self, depth)
  claim if result { @layers[depth].value.has('@') }

  if not @layers[depth].value.has('@') { return false }

  // Text can put an exposed address in doubt, but is no address to doubt by itself.
  earlier = @specimen_at(depth)
  if earlier.has_punctuation_in_bare_host() and not @specimen_at(@peeled()).resembles_address() {
    return false
  }

  user = decode_repeatedly(earlier.address.user, @peeled() - depth)
  user.any(c => web_section_ends.has(c)) and @is_rival(earlier)
}

// A layer comes off all the addresses inside this one too. If that could move the host of one, its
// own layers would no longer show it, so the doubt has to be raised here.
fn Onion.disturbs_inner_host(self, exposed: Specimen) -> Bool {
  claim if result {
    @overrun == :serious or any depth in 0..@peeled() { @layers[depth].value.has('@') }
  }

  if not (@overrun == :serious or @layers[..@peeled()].any(layer => layer.value.has('@'))) {
    return false
  }

  if not exposed.is_clearly_address() { return false }

  for depth in 0..@peeled() {
    value = @layers[depth].value
    if value == @exposed().value { break }
    if holds_host_at_stake(value.utf8_lossy(), @overrun, @peeled() - depth) { return true }
  }

  false
}

// An at sign that's nested too deep to look at is taken to put a host at stake.
fn holds_host_at_stake(text: Str, overrun: Risk, peeled: Size) -> Bool {
  var pieces = pieces_near_at_signs(text, overrun)
  for _ in 0..look_ahead {
    if pieces.any(piece => is_host_at_stake(piece, peeled)) { return true }
    pieces = pieces.flat_map(piece => pieces_near_at_signs(piece.value, piece.overrun))
  }

  not pieces.is_empty()
}

// A path such as ".a@b" is its own only piece, and is left out.
fn pieces_near_at_signs(text: Str, overrun: Risk) -> List<Piece> {
  address = split(text)
  var pieces = pieces_of(address)
  if v3_start(address) is not none {
    // The wrapped address begins after the underscores.
    for edit piece in pieces {
      if piece.part == :path { piece.value = without_breaks(piece.value).trim_prefix("__") }
    }
  }

  with_overruns(pieces, overrun)
    .filter(piece => is_peelable(piece) and piece.value != text)
    .filter(piece => piece.value.has('@') or piece.overrun == :serious)
}

// An ampersand ends the host section here too, since it will be decoded before the pieces are cut.
fn is_host_at_stake(piece: Piece, peeled: Size) -> Bool {
  ahead = Onion(piece, peeled + look_ahead)
  if ahead.risk_to_host() == :serious { return true }

  written = ahead.specimen_at(0)
  user = decode_repeatedly(written.address.user, peeled)
  if not user.any(c => web_section_ends.has(c) or c == '&') { return false }

  // What's left before an ampersand may look like an address, though the whole piece doesn't.
  stump = Piece { part: piece.part, value: ahead.exposed().value.cut('&').0.utf8_lossy() }
  ahead.is_rival(written) or Onion(stump, 0).exposes_bare_address()
}

// Returns the risk that what looks like the host is only the start of a user name, whose at sign is
// in a later piece.
fn Onion.risk_to_host(self) -> Risk {
  if @overrun != :absent and @is_open_ended() { @overrun } else { :absent }
}

// Says whether some layer is an address whose host section lasts to the end of the piece.
fn Onion.is_open_ended(self) -> Bool {
  claim if @specimen_at(@peeled()) returns exposed {
    if exposed.address.has_host_in_open_section() and exposed.resembles_address() { result }
  }

  addresses = @layers.map(layer => split(layer.value.utf8_lossy()))
  if addresses.any(it => it.has_host_in_open_section() and not it.is_bare()) { return true }
  addresses.any(it => it.has_host_in_open_section()) and @exposes_bare_address()
}

// Reads a layer as if it had been pasted, whether or not it looks like an address.
fn Onion.specimen_at(self, depth: Size) -> Specimen {
  require depth < @layers.size
  claim result.text == @layers[depth].value.utf8_lossy()
  claim result.address == split(@layers[depth].value.utf8_lossy())

  Specimen(@layers[depth].value.utf8_lossy(), overrun: @overrun, removed: @removed_at(depth))
}

// Says whether an earlier layer could be taken for an address as readily as the exposed one. That
// isn't so of "https%3A%2F%2Fa.example%2F@ann", whose scheme shows only once it's decoded.
fn Onion.is_rival(self, earlier: Specimen) -> Bool {
  not earlier.address.is_bare() or earlier.resembles_address() or @exposes_bare_address()
}

fn Onion.exposes_bare_address(self) -> Bool {
  exposed = @specimen_at(@peeled())
  exposed.address.is_bare() and not exposed.address.host.is_empty() and exposed.resembles_address()
}

// Peeling stops at an address, whose own pieces are then peeled. Decoding all of it again would
// move its cuts, and could turn the user name in "//bank.example%2F@a.example" into the host.
pub fn Onion.can_peel(self) -> Bool {
  spec value = @layers[@layers.size - 1].value
  claim if @address() is not none { not result }
  claim if not @is_open and @wrapper is not none { result }
  claim if @address() is none and not @is_damaged() {
    if url.percent_decode_spec(value) != value or base64.peel(@exposed().value) is not none {
      result
    }
  }

  if @has_layer_left() { @address() is none } else { not @is_open and @hides_address() }
}

fn Onion.has_layer_left(self) -> Bool {
  not @is_damaged() and (@escaping() is not none or base64.peel(@exposed().value) is not none)
}

// Says whether more clicks would come to an address, even one that's in doubt.
pub fn Onion.hides_address(self) -> Bool {
  var ahead = copy self
  for _ in 0..look_ahead {
    ahead.peel()
    if ahead.exposed().under == :base64 { return true }  // It's a layer only if it hides one.
    if Exposure.of(ahead) is not :text { return true }

    value = ahead.exposed().value
    if not has_escape(value) and base64.peel(value) is none { break }
  }

  false
}
