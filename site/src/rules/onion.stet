// Peels the encodings off a piece, one layer at a time. exposure.stet decides what the result is.
import url
import ./address { split }
import ./base64 { is_base64_of }
import ./dots { Removals }
import ./encoding { Encoding }
import ./overrun { Risk }
import ./percent { decode, decode_repeatedly, has_escape }
import ./pieces { Piece }
import ./scheme { unbroken, without_breaks }
import ./specimen { Specimen }
import ./wrapper { Wrapper }

// These are bytes, since an escape such as %FF doesn't decode to text. `under` is what came off to
// expose them. Nothing did for the first layer, or if a click only opened an address.
pub data Layer { name: List<u8>, value: List<u8>, under: Encoding? = none }

// The first layer is the piece as a browser sends it, without any line breaks, or else its
// wrapper's respelled text. `removed` is about that layer's value. An onion `is_open` once it's
// been clicked, and then has a plate.
pub type Onion {
  pub readonly layers: List<Layer>,
  pub readonly is_open: Bool = false,
  pub readonly overrun: Risk,
  pub readonly removed: Removals,
  pub readonly wrapper: Wrapper?,
}
  claim @layers.size >= 1
  // Nothing comes off a damaged wrapper, even when it's open.
  claim (@layers.size > 1) == (@is_open and not is_damage(@wrapper))
  claim every at in 1..@layers.size { is_next_layer(@layers[at - 1], @layers[at]) }
  // Only a wrapper is peeled as Proofpoint's, and only once.
  claim every at, layer in @layers {
    layer.under is none | some(:percent | :base64) or (at == 1 and @wrapper is not none)
  }
  claim if @wrapper is some(wrapper) and @layers.size > 1 { @layers[1].under == wrapper.encoding }

// This bounds the work of looking ahead. People can peel as deep as they like.
pub const look_ahead = 8

// The standard library's definition decodes each escape once, so "%2541" gives "%41" and not "A".
pub spec fn is_next_layer(outer: Layer, inner: Layer) -> Bool {
  if inner.under == :base64 {
    return inner.name == outer.name
      and is_base64_of(outer.value, inner.value)
      and not outer.value.has('%')
      and not outer.value.has('@')
  }

  inner.name == url.percent_decode_spec(outer.name)
    and inner.value == url.percent_decode_spec(outer.value)
}

spec fn is_damage(wrapper: Wrapper?) -> Bool { wrapper is some(found) and found.encoding is none }

// Each click takes off one layer, unless the piece is a damaged wrapper.
pub spec fn is_peeled_from(onion: Onion, piece: Piece, clicks: Int) -> Bool {
  onion.layers.size == (if is_damage(piece.wrapper) { 1 } else { clicks + 1 })
    and onion.is_open == (clicks > 0)
    and onion.overrun == piece.overrun
    and onion.wrapper == piece.wrapper
    and onion.layers[0].name == unbroken(piece.name)
    and onion.layers[0].value == first_value(piece)
    and onion.removed
      == if piece.wrapper is some(wrapper) { wrapper.removed } else { piece.removed }
}

pub spec fn first_value(piece: Piece) -> [u8] {
  if piece.wrapper is some(wrapper) { wrapper.respelled } else { unbroken(piece.value) }
}

pub fn Onion.new(piece: Piece, clicks: Size) -> Onion {
  claim result.layers.size == if result.is_damaged() { 1 } else { clicks + 1 }
  claim is_peeled_from(result, piece, clicks)

  (value, removed) = match piece.wrapper {
    some(wrapper) => (wrapper.respelled, wrapper.removed)
    none => (without_breaks(piece.value), piece.removed)
  }

  sent = Layer { name: without_breaks(piece.name).bytes, value: value.into_bytes() }
  var onion = Onion { layers: [sent], overrun: piece.overrun, removed, wrapper: piece.wrapper }
  for _ in 0..clicks { onion.peel() }
  onion
}

// A damaged wrapper only opens, so that its plate can say what's wrong.
pub fn Onion.peel(edit self) {
  if not @is_damaged() { @layers.push(@next_layer()) }
  @is_open = true
}

fn Onion.next_layer(self) -> Layer {
  outer = @exposed()
  under = @escaping()
  if under is none and base64.peel(outer.value) is some(value) {
    return Layer { name: outer.name, value, under: :base64 }
  }

  Layer { name: decode(outer.name), value: decode(outer.value), under }
}

// Returns the kind of the exposed layer's escapes, which come off before any Base64.
fn Onion.escaping(self) -> Encoding? {
  if @peeled() == 0 and @wrapper is some(wrapper) { return wrapper.encoding }
  if has_escape(@exposed().name) or has_escape(@exposed().value) { :percent } else { none }
}

pub fn Onion.has_layer_left(self) -> Bool {
  not @is_damaged() and (@escaping() is not none or base64.peel(@exposed().value) is not none)
}

pub fn Onion.peeled(self) -> Size { @layers.size - 1 }

pub fn Onion.exposed(self) -> read Layer { @layers[@peeled()] }

pub fn Onion.is_damaged(self) -> Bool { @wrapper is some(wrapper) and wrapper.encoding is none }

// Returns the kinds of layer that have come off, in order.
pub fn Onion.encodings(self) -> List<Encoding> { @layers.filter_map(layer => layer.under) }

// Returns what the page lists for a layer. A name is left out if peeling wouldn't change it.
pub fn Onion.listing(self, depth: Size) -> List<u8> {
  if depth == 0 and @wrapper is some(wrapper) { return wrapper.written.bytes }

  layer = @layers[depth]
  if has_escape(@layers[0].name) { layer.name + layer.value } else { layer.value }
}

// Follows the removed text into a layer. It begins and ends at slashes, so no escape or character
// is partly removed, and each stretch can be decoded by itself.
pub fn Onion.removed_at(self, depth: Size) -> Removals {
  if not @removed.has(true) { return [] }

  // Base64 that loses any of its text is taken to be all removed.
  if @layers[..=depth].any(layer => layer.under == :base64) {
    return List.filled(without_breaks(@layers[depth].value.utf8_lossy()).size, true)
  }

  var removals: Removals = [], start = 0
  for at, is_removed in @removed {
    if @removed.get(at + 1) == is_removed { continue }
    stretch = decode_repeatedly(@layers[0].value[start..=at], depth)
    removals.grow_by(without_breaks(stretch.utf8_lossy()).size, is_removed)
    start = at + 1
  }

  removals
}

// Splits a layer as if it had been pasted, whether or not it resembles an address.
pub fn Onion.specimen_at(self, depth: Size) -> Specimen {
  require depth < @layers.size
  claim result.text == @layers[depth].value.utf8_lossy()
  claim result.address == split(@layers[depth].value.utf8_lossy())

  Specimen(@layers[depth].value.utf8_lossy(), overrun: @overrun, removed: @removed_at(depth))
}
