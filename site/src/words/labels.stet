// Short labels for pieces and their layers.
import ../rules/dissection { Peeling }
import ../rules/exposure { Doubt, can_peel, has_slight_risk, hides_address }
import ../rules/onion { Onion }
import ../rules/pieces { Part, Piece, is_peelable }
import ./prose { quote }

pub type Hint = address_inside | encoded | more_to_peel | peeled(Size) | damaged

// Returns none if a click has nothing to peel or to show.
pub fn Hint.of(piece: Piece, clicks: Size) -> Hint? {
  if not is_peelable(piece) { return none }

  onion = Onion(piece, clicks)
  if onion.is_open {
    if onion.is_damaged() { return :damaged }
    return if can_peel(onion) { :more_to_peel } else { :peeled(onion.peeled()) }
  }

  if not can_peel(onion) { return none }
  if hides_address(onion) { :address_inside } else { :encoded }
}

pub fn Hint.text(self) -> Text {
  match self {
    :address_inside => "Address inside · click to peel"
    :encoded => "Peel a layer"
    :more_to_peel => "Peel another"
    :peeled(peeled) => "{layers_off(peeled)} ↓"
    :damaged => "Cut short or damaged ↓"
  }
}

pub fn layers_off(count: Int) -> Text {
  if count == 0 { "As written" } else { "{count.with_noun("layer", "layers")} off" }
}

// Names the kinds of layer that have come off, in order, if any has.
pub fn kinds_off(onion: Onion) -> Text? {
  labels = onion.encodings().map(encoding => encoding.label)
  if labels.is_empty() { none } else { labels.join(", then ") }
}

pub fn source_of(peeling: Peeling) -> Text { name_of(peeling.piece.part, peeling.onion) }

// Names a piece in prose, as in "the parameter `next`" or "the path".
pub fn name_of(part: Part, onion: Onion) -> Text {
  name = onion.exposed().name.utf8_lossy()
  if name.size > 1 { "the parameter {quote(name.trim_suffix("="))}" } else { "the {part.label}" }
}

fn explain(doubt: Doubt) -> Text {
  two_ways = "This address can be read in two ways, so no host is named."
  match doubt {
    :damaged_wrapper => "This Proofpoint wrapper is cut short or damaged, so no host is named. Ask "
      + "for the whole link, since what’s missing could change the host."
    :removed_host => "No host is named for this address, or for any inside it. Dot segments cancel "
      + "the segment that holds its host, so the browser removes that text before it sends the "
      + "request."
    :two_readings(:lost_user_name) => "{two_ways} Decoding it ends its host section before the @, "
      + "and there’s no telling whether the site decodes it. Don’t trust it."
    :two_readings(:disturbed_inner_host) => "{two_ways} There’s another address inside it, where "
      + "decoding may make a host of what comes before an @. Don’t trust it."
    :two_readings(:later_at_sign) =>
      "{two_ways} An @ comes after this piece, and if the site reads "
        + "on to it, what looks like the host is only a user name. Don’t trust it."
  }
}

// Says what the page has taken for granted about a layer that isn't in doubt.
pub fn caveat_on(onion: Onion) -> Text? {
  if not has_slight_risk(onion) { return none }

  "This takes the address to end at the next &, as nearly every site does. One that read on to the "
    + "@ in a later parameter could find another host."
}

// Says what the exposed layer doesn't show by itself.
pub fn remarks_on(peeling: Peeling) -> List<Text> {
  var remarks = List<Text>()
  if peeling.exposure is :doubted(doubt) {
    remarks.push(explain(doubt))
    if doubt == :damaged_wrapper { return remarks }  // The rest are about what came off.
  } else if caveat_on(peeling.onion) is some(caveat) {
    remarks.push(caveat)
  }

  if peeling.onion.encodings().is_empty() {
    remarks.push("This address wasn’t encoded, so peeling changed nothing.")
  }

  if peeling.onion.listing(peeling.onion.peeled()).utf8() is none {
    remarks.push("Some of these bytes aren’t UTF-8 text, and are shown as \u{fffd}.")
  }

  // In Base64, a plus sign is a digit.
  is_base64 = peeling.onion.encodings().has(:base64)
  if peeling.piece.is_parameter() and peeling.piece.value.has('+') and not is_base64 {
    remarks.push("Plus signs are left as they are. Most servers read an unencoded one as a space.")
  }

  remarks
}
