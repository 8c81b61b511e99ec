// Proofpoint's escapes are percent escapes in another spelling. A wrapper respells them, so that
// the rules on at signs and dot segments, which follow percent escapes, hold for its layer too.
import url
import ./dots { Removals }
import ./encoding { Encoding }

// `removed` is about the respelled text.
pub type Wrapper {
  pub readonly encoding: Encoding,
  pub readonly written: Text,
  pub readonly respelled: List<u8>,
  pub readonly removed: Removals,
}
  // One round of percent decoding takes off the wrapper's layer, and decodes nothing else.
  claim @encoding == :proofpoint_v2 and url.percent_decode_spec(@respelled) == v2_decoded(@written)

// A byte of the unwrapped text. `source` is where the written text has it, or its escape.
data Unit { byte: u8, source: Size, is_escaped: Bool }

const hex_digits = "0123456789ABCDEF"

spec fn v2_decoded(text: [u8]) -> [u8] {
  decreases text.size

  first = text.first() else return []
  if first == '-' and text.size >= 3 and hex_byte(text[1], text[2]) is some(byte) {
    return [byte] + v2_decoded(text[3..])
  }

  [if first == '_' { '/' } else { first }] + v2_decoded(text[1..])
}

// `removed` is about the written text.
pub fn Wrapper.v2(written: Str, removed: Removals) -> Wrapper {
  units = v2_units(written)
  Wrapper {
    encoding: :proofpoint_v2,
    written,
    respelled: respell(units),
    removed: respell_removals(units, removed),
  }
}

fn v2_units(text: [u8]) -> List<Unit> {
  claim result.map(unit => unit.byte) == v2_decoded(text)

  var units = List<Unit>(), at = 0
  while at < text.size {
    if text[at..] is ['-', high, low, ..] and hex_byte(high, low) is some(byte) {
      units.push(Unit { byte, source: at, is_escaped: true })
      at += 3
    } else {
      is_slash = text[at] == '_'
      units.push(Unit {
        byte: if is_slash { '/' } else { text[at] },
        source: at,
        is_escaped: is_slash,
      })

      at += 1
    }
  }

  units
}

fn hex_byte(high: u8, low: u8) -> u8? { u8(16 * (try high.to_digit(16)) + (try low.to_digit(16))) }

// A percent sign is escaped even if it stands for itself, since it belongs to a later layer.
fn Unit.needs_escape(self) -> Bool { @is_escaped or @byte == '%' }

fn respell(units: [Unit]) -> List<u8> {
  claim url.percent_decode_spec(result) == units.map(unit => unit.byte)

  var text = List<u8>()
  for unit in units {
    if unit.needs_escape() {
      text.extend(['%', hex_digits[unit.byte / 16], hex_digits[unit.byte % 16]])
    } else {
      text.push(unit.byte)
    }
  }

  text
}

fn respell_removals(units: [Unit], removed: Removals) -> Removals {
  if not removed.has(true) { return [] }

  var respelled: Removals = []
  for unit in units {
    respelled.grow_by(if unit.needs_escape() { 3 } else { 1 }, removed.get(unit.source) == true)
  }

  respelled
}
